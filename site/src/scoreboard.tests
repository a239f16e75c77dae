import test_tabs { BrowserTab, becomes_true, css, wait }
import ./reading { drawn_at, marble_at, open_page }

with test_tabs

fn figures(tab: BrowserTab) -> Text { tab.texts(css(".figures div")).join(", ") }

test "the figures follow a game, and Start over clears them and any marbles on order" {
  set_time_limit(120s)
  tab = open_page()
  wait(5500ms)
  expect figures(tab) == "Out 4, In the tray 8, Loops 4, Best toss 0, Bells 0"
  tab.click("Pluck")
  tab.click("Send a marble")
  wait(1500ms)
  expect figures(tab) == "Out 5, In the tray 7, Loops 4, Best toss 4, Bells 0"
  expect tab.texts(css(".feats small")) == ["0 of 1", "4 of 6", "4 of 50", "4 of 12"]
  for _ in 0..4 { tab.click("Send a marble") }
  tab.click("Start over")
  wait(1s)
  expect figures(tab) == "Out 4, In the tray 8, Loops 0, Best toss 0, Bells 0"
}

test "pumping whenever the arrow lights rings the bell, as the advice says" {
  set_time_limit(5m)
  tab = open_page()
  wait(5500ms)
  for _ in 0..25 {
    if tab.count(css(".ringing")) == 1 { break }
    _ = becomes_true(5s, () => tab.count(css(".cue.lit")) == 1)
    tab.click("Pump")
    wait(700ms)
  }

  expect tab.texts(css(".done h2")).has("Ring the bell 1 of 1")
  expect not figures(tab).ends_with("Bells 0")
}

test "the dashed line stays near the height that the marbles fell from, as they speed up" {
  tab = open_page()
  wait(2800ms)
  expect marble_at(tab, 0).y > 300.0
  expect 90.0 < drawn_at(tab, ".reach").y < 150.0
}
