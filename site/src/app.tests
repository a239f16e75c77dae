import test_tabs { css, open_blank_tab, open_tab, wait }
import ./plane { distance, xy }
import ./testing/landmarks { front_of_tray, valley }
import ./testing/reading {
  built_ins, chosen, distance_to_wire, drawn_at, drawn_shape, knob_at, marble_at, stage,
}
import ./testing/visitor { open_page, press_times }

with test_tabs

test "four marbles set off by themselves, drawn on the wire, and eight wait in the tray" {
  tab = open_tab("/")
  wait(1s)
  expect tab.count(css(".marble")) == 12
  expect marble_at(tab, 0).x > 200.0

  // The wire's middle is a radius away, and half its own thickness.
  expect distance_to_wire(tab, marble_at(tab, 0)).is_near(20.5, 0.6)
  expect distance_to_wire(tab, marble_at(tab, 3)).is_near(15.0, 0.6)
  expect marble_at(tab, 4) == front_of_tray
  expect marble_at(tab, 8) == xy(149.5, 688.0)
}

test "Pause holds the marbles, Play lets them go on, and Start over puts them back" {
  tab = open_tab("/")
  wait(1s)
  tab.click("Pause")
  held = marble_at(tab, 0)
  wait(1m)
  expect marble_at(tab, 0) == held
  tab.click("Play")
  wait(200ms)
  expect 10.0 < distance(marble_at(tab, 0), held) < 80.0
  tab.click("Start over")
  expect marble_at(tab, 0).x < 170.0
}

test "in slow motion, a second's travel takes nearly three" {
  tab = open_tab("/")
  wait(1050ms)
  reached = marble_at(tab, 0)
  tab.click("Slow")
  tab.click("Start over")
  wait(3s)
  expect distance(marble_at(tab, 0), reached) < 15.0
}

test "it waits to be started for someone who prefers less motion" {
  tab = open_blank_tab()
  tab.set_reduced_motion(true)
  tab.visit("/")
  start = marble_at(tab, 0)
  wait(500ms)
  expect marble_at(tab, 0) == start and tab.is_visible("Play")
}

test "the sculpture and the Pump button fit on one screen" {
  (width, height) = each((390, 750), (844, 390), (1280, 800))
  tab = open_tab("/")
  tab.resize(width, height)
  expect not tab.overflows_horizontally(css("html"))
  button = tab.bounding_box("Pump")
  expect button.y + button.height <= F64(height)
}

test "with the keyboard alone, a track can be bent, run and saved" {
  tab = open_page()
  tab.press_in("Bend", "enter")
  press_times(tab, "up", 4)
  press_times(tab, "tab", 4)
  expect tab.is_focused("Remove loop 1")
  tab.press("enter")
  bent = drawn_shape(tab)
  for key in ["shift+tab", "left", "left"] { tab.press(key) }
  expect drawn_shape(tab) != bent
  for key in ["tab", "tab", "tab", "enter", "tab", "tab", "enter"] { tab.press(key) }
  expect chosen(tab) == ["Unsaved"] and drawn_shape(tab) == bent
  for key in ["tab", "enter", "a", "s", "d", "enter"] { tab.press(key) }
  expect chosen(tab) == ["asd"] and tab.count(css(".pinch")) == 0
}

test "by touch on a phone, a track can be bent, run and saved, and eight long names fit" {
  set_time_limit(120s)
  tab = open_blank_tab()
  tab.add_touch_screen()
  tab.resize(390, 800)
  tab.visit("/")
  tab.tap("Bend")
  tab.finger_down(stage, valley.x, valley.y)
  tab.finger_move(stage, valley.x, valley.y - 60.0)
  tab.finger_up()
  expect drawn_at(tab, ".ring").y.is_near(valley.y - 60.0, 8.0)
  tab.tap("Remove loop 1")
  (bent, home) = (drawn_shape(tab), knob_at(tab, 1))
  tab.finger_down(stage, home.x, home.y)
  tab.finger_move(stage, home.x - 150.0, home.y)
  tab.finger_up()
  expect knob_at(tab, 1).x.is_near(home.x - 150.0, 10.0)
  expect not tab.overflows_horizontally(css("html"))
  tab.tap("Undo")
  tab.tap("Run")
  expect drawn_shape(tab) == bent
  names = List.filled_by(8, i => "W".repeat(24 - i) + "M".repeat(i))
  for name in names {
    tab.tap("Save")
    tab.type("Name", name)
    tab.tap("Save track")
  }

  for name in built_ins + names {
    tab.tap(name)
    box = tab.bounding_box(name)
    expect chosen(tab) == [name] and box.x >= 0.0 and box.x + box.width <= 390.0
  }

  expect not tab.overflows_horizontally(css("html"))
}
