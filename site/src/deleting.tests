// Deleting a track disturbs the game only if that track is marked as chosen.
import test_tabs { BrowserTab, wait }
import ./library { save_as }
import ./moved_posts { nudge }
import ./plane { distance, xy }
import ./reading { chosen, drawn_at, drawn_shape, open_page, snapshot }

with test_tabs

fn delete(tab: BrowserTab, name: Str) {
  tab.click("Delete {name}")
  tab.click("Yes, delete it")
}

test "deleting what another tab has put in place of the running track leaves the game alone" {
  set_time_limit(120s)
  (tab, other) = (open_page(), open_page())
  (big_dipper, knob) = (drawn_shape(tab), drawn_at(tab, "[aria-label='Post 2']"))
  nudge(tab, 2, "down", 3)
  save_as(tab, "A")
  nudge(other, 3, "up", 4)
  save_as(other, "a")
  other.click("Yes, replace it")
  wait(1s)
  before = snapshot(tab)
  delete(tab, "a")
  expect snapshot(tab) == before and chosen(tab) == []
  tab.click("Start over")
  expect distance(drawn_at(tab, "[aria-label='Post 2']"), knob + xy(0.0, 30.0)) < 0.5
  save_as(tab, "B")
  delete(tab, "B")
  expect chosen(tab) == ["Big Dipper"] and drawn_shape(tab) == big_dipper
}
