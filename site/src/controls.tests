import test_tabs { becomes_true, css, role, wait }
import ./plane { distance, xy }
import ./testing/extremes { Extreme }
import ./testing/landmarks { front_of_tray, valley }
import ./testing/reading { distance_to_wire, drawn_at, marble_at }
import ./testing/visitor { link_to, open_page, press_on_post, press_times }

with test_tabs

test "the cue lights as the steel marble passes over it, and Pump lifts the wire there" {
  set_time_limit(120s)
  tab = open_page()
  wait(5500ms)
  expect tab.count(css(".cue.lit")) == 0
  expect becomes_true(3s, () => tab.count(css(".cue.lit")) == 1)
  expect distance(drawn_at(tab, ".cue"), valley + xy(0.0, 42.0)) < 10.0
  expect marble_at(tab, 0).x.is_near(valley.x, 110.0)
  if each(true, false) { tab.click("Pump") } else { tab.press("a") }
  wait(500ms)
  expect distance(drawn_at(tab, ".pinch"), valley - xy(0.0, 37.0)) < 10.0
  wait(600ms)
  expect tab.count(css(".pinch")) == 0
}

test "Pluck throws the steel marble clear of the wire, even if it's pressed twice" {
  set_time_limit(120s)
  tab = open_page()
  wait(5500ms)
  tab.click("Pluck")
  tab.press("s")
  expect tab.count(css(".pinch")) == 1
  expect becomes_true(4s, () => distance_to_wire(tab, marble_at(tab, 0)) > 70.0)
}

test "Play itself sends out half the marbles, and pumps until it's turned off" {
  tab = open_page()
  tab.click("Play itself")
  expect becomes_true(5s, () => tab.count(css(".pinch")) == 1)
  wait(2s)
  expect tab.texts(css(".figures div")).has("In the tray 6")
  tab.click("Play itself")
  tab.click("Start over")
  expect not becomes_true(5s, () => tab.count(css(".pinch")) == 1)
}

test "quick presses send one marble each, in the tray's order, until it's empty" {
  tab = open_page()
  for _ in 0..2 { tab.click("Send a marble") }
  wait(1s)
  expect marble_at(tab, 4).y < marble_at(tab, 5).y < 650.0
  wait(2s)
  expect distance_to_wire(tab, marble_at(tab, 4)) < 40.0
  expect marble_at(tab, 6) == front_of_tray
  press_times(tab, "d", 5)
  expect tab.is_enabled("Send a marble")
  tab.press("d")
  expect tab.is_disabled("Send a marble")
}

test "working the sculpture ends a pause, and a setting or a new game doesn't" {
  (control, ends_pause) = each(
    ("Pump", true),
    ("Pluck", true),
    ("Send a marble", true),
    ("Play itself", true),
    ("Slow", false),
    ("Start over", false),
    ("Camelback", false),
  )
  tab = open_page()
  tab.click("Pause")
  tab.click(control)
  expect tab.is_visible("Pause") == ends_pause
    and tab.is_visible(role(:button, "Play")) != ends_pause
}

test "an arrow key on a post ends a pause" {
  tab = open_page()
  tab.click("Pause")
  expect tab.is_visible("Play")
  press_on_post(tab, 2, "up", 1)
  expect tab.is_visible("Pause")
}

test "sound is off until it's asked for, and the sculpture runs with it on" {
  tab = open_page()
  expect tab.attribute("Sound", "aria-pressed") == "false"
  tab.click("Sound")
  expect tab.attribute("Sound", "aria-pressed") == "true"
  wait(5s)
  expect marble_at(tab, 0).x > 1100.0
}

test "Play itself doesn't give up on marbles that are heaped against the bell" {
  set_time_limit(5m)
  tab = open_page()
  tab.visit(link_to(Extreme.chute.sound()))
  tab.click("Play itself")
  wait(15s)
  for _ in 0..2 {
    expect becomes_true(10s, () => tab.count(css(".pinch")) == 1)
    wait(2s)
  }
}
