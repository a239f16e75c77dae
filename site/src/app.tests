import test_tabs { css, open_blank_tab, open_tab, wait }
import ./plane { distance, xy }
import ./testing/landmarks { front_of_tray }
import ./testing/reading { distance_to_wire, marble_at }

with test_tabs

test "four marbles set off by themselves, drawn on the wire, and eight wait in the tray" {
  tab = open_tab("/")
  wait(1s)
  expect tab.count(css(".marble")) == 12
  expect marble_at(tab, 0).x > 200.0

  // The wire's middle is a radius away, and half its own thickness.
  expect distance_to_wire(tab, marble_at(tab, 0)).is_near(20.5, 0.6)
  expect distance_to_wire(tab, marble_at(tab, 3)).is_near(15.0, 0.6)
  expect marble_at(tab, 4) == front_of_tray
  expect marble_at(tab, 8) == xy(149.5, 688.0)
}

test "Pause holds the marbles, Play lets them go on, and Start over puts them back" {
  tab = open_tab("/")
  wait(1s)
  tab.click("Pause")
  held = marble_at(tab, 0)
  wait(1m)
  expect marble_at(tab, 0) == held
  tab.click("Play")
  wait(200ms)
  expect 10.0 < distance(marble_at(tab, 0), held) < 80.0
  tab.click("Start over")
  expect marble_at(tab, 0).x < 170.0
}

test "in slow motion, a second's travel takes nearly three" {
  tab = open_tab("/")
  wait(1050ms)
  reached = marble_at(tab, 0)
  tab.click("Slow")
  tab.click("Start over")
  wait(3s)
  expect distance(marble_at(tab, 0), reached) < 15.0
}

test "it waits to be started for someone who prefers less motion" {
  tab = open_blank_tab()
  tab.set_reduced_motion(true)
  tab.visit("/")
  start = marble_at(tab, 0)
  wait(500ms)
  expect marble_at(tab, 0) == start and tab.is_visible("Play")
}

test "the sculpture and the Pump button fit on one screen" {
  (width, height) = each((390, 750), (844, 390), (1280, 800))
  tab = open_tab("/")
  tab.resize(width, height)
  expect not tab.overflows_horizontally(css("html"))
  button = tab.bounding_box("Pump")
  expect button.y + button.height <= F64(height)
}
