import test_tabs { BrowserTab, becomes_true, css, wait }
import ./testing/landmarks { front_of_tray, valley }
import ./testing/reading { across_caption, distance_to_wire, drawn_at, figures, marble_at, stage }
import ./testing/visitor { open_page }

with test_tabs

fn crowd(tab: BrowserTab) -> Text { tab.texts(css(".feats small"))[3] }

test "the figures follow a game, and Start over clears them and any marbles on order" {
  set_time_limit(120s)
  tab = open_page()
  wait(5500ms)
  expect figures(tab) == "Out 4, In the tray 8, Loops 4, Best toss 0, Bells 0"
  tab.click("Pluck")
  tab.click("Send a marble")
  wait(1500ms)
  expect figures(tab) == "Out 5, In the tray 7, Loops 4, Best toss 4, Bells 0"
  expect tab.texts(css(".feats small")) == ["0 of 1", "4 of 6", "4 of 50", "4 of 12"]
  for _ in 0..4 { tab.click("Send a marble") }
  tab.click("Start over")
  wait(1s)
  expect figures(tab) == "Out 4, In the tray 8, Loops 0, Best toss 0, Bells 0"
}

test "pumping whenever the arrow lights rings the bell, as the advice says" {
  set_time_limit(5m)
  tab = open_page()
  wait(5500ms)
  for _ in 0..25 {
    if tab.count(css(".ringing")) == 1 { break }
    _ = becomes_true(5s, () => tab.count(css(".cue.lit")) == 1)
    tab.click("Pump")
    wait(700ms)
  }

  expect tab.texts(css(".done h2")).has("Ring the bell 1 of 1")
  expect not figures(tab).ends_with("Bells 0")
}

test "the dashed line stays near the height that the marbles fell from, as they speed up" {
  tab = open_page()
  wait(2800ms)
  expect marble_at(tab, 0).y > 300.0
  expect 90.0 < drawn_at(tab, ".reach").y < 150.0
}

test "sending all twelve does the feat, though they end in a heap, until the game starts over" {
  set_time_limit(10m)
  tab = open_page()
  if each(false, true) { tab.click("Camelback") }
  for _ in 0..8 { tab.click("Send a marble") }
  wait(60s)
  expect figures(tab).starts_with("Out 12, In the tray 0,")
  expect crowd(tab) == "12 of 12"
  expect tab.texts(css(".done h2")).has("Put all twelve on 12 of 12")
  expect across_caption(tab) == []
  expect not tab.has_text(stage, "Drag a marble")
  tab.click("Pluck")
  expect not becomes_true(2s, () => crowd(tab) != "12 of 12")
  tab.click("Start over")
  wait(1s)
  expect crowd(tab) == "4 of 12"
  expect tab.has_text(stage, "Drag a marble")
}

test "a marble that's held against the wire isn't on until it's let go" {
  set_time_limit(120s)
  tab = open_page()
  wait(1s)
  tab.finger_down(stage, front_of_tray.x, front_of_tray.y)
  tab.finger_move(stage, valley.x, valley.y)
  wait(5s)
  expect distance_to_wire(tab, marble_at(tab, 4)) < 20.0
  expect crowd(tab) == "4 of 12"
  tab.finger_up()
  expect becomes_true(2s, () => crowd(tab) == "5 of 12")
}

test "a marble that's dropped under the wire is never on, all the way back to the tray" {
  set_time_limit(120s)
  tab = open_page()
  wait(1s)
  tab.finger_down(stage, front_of_tray.x, front_of_tray.y)
  tab.finger_move(stage, valley.x, 600.0)
  tab.finger_up()
  expect figures(tab).starts_with("Out 5,")
  expect not becomes_true(4s, () => crowd(tab) != "4 of 12")
  expect figures(tab).starts_with("Out 4, In the tray 8,")
}
