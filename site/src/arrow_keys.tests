// On the workbench, the arrow keys go wherever a drag would.
import test_tabs { BrowserTab, css }
import ./plane { Vector, xy }
import ./reading { drawn_at, drawn_shape, open_page }

const no_way = "The wire can't go there. There's no room for it that way."

fn press(tab: BrowserTab, key: Str, times: Int) {
  for _ in 0..times { tab.press(key) }
}

fn put_ring_at(tab: BrowserTab, pages: Int) {
  tab.press("home")
  press(tab, "pageup", pages)
}

test "after two long runs of keys, the loop still moves every way, and the lift says no"
    with test_tabs {
  set_time_limit(120s)
  tab = open_page()
  tab.click("Bend")
  put_ring_at(tab, 3)
  press(tab, "down", 30)
  put_ring_at(tab, 5)
  press(tab, "shift+right", 20)
  (bent, middle) = (drawn_shape(tab), drawn_at(tab, ".loop-number"))
  for (key, way) in [
    ("up", xy(0.0, -1.0)), ("down", xy(0.0, 1.0)),
    ("shift+left", xy(-1.0, 0.0)), ("shift+right", xy(1.0, 0.0)),
  ] {
    put_ring_at(tab, 8)
    press(tab, key, 4)
    expect 30.0 <= (drawn_at(tab, ".loop-number") - middle).dot(way) <= 50.0
    expect not tab.is_visible(no_way)
    tab.press("ctrl+z")
    expect drawn_shape(tab) == bent
  }

  tab.press("home")
  press(tab, "up", 4)
  expect drawn_shape(tab) == bent and tab.is_visible(no_way)
  tab.press("right")
  expect not tab.is_visible(no_way)
}
