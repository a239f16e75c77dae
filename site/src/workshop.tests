import test_tabs { becomes_true, css, wait }
import ./cabinet
import ./plane { distance, xy }
import ./testing/extremes { Extreme }
import ./testing/landmarks { valley }
import ./testing/reading {
  built_ins, chosen, distance_to_wire, drawn_at, drawn_shape, figures, knob, knob_at, listed,
  marble_at, snapshot, stage, wire_points,
}
import ./testing/visitor {
  drag, link_to, open_page, press_on_post, press_times, visit_another_window,
}

with test_tabs

test "Cancel returns to the game just as it was, and it goes on from there" {
  set_time_limit(120s)
  tab = open_page()
  wait(10s)
  before = snapshot(tab)
  tab.click("Bend")
  expect tab.count(css(".marble")) == 0
  drag(tab, valley, valley - xy(0.0, 60.0))
  for key in ["a", "s", "d"] { tab.press(key) }
  wait(10s)
  expect distance_to_wire(tab, valley - xy(0.0, 60.0)) < 5.0
  tab.click("Cancel")
  expect snapshot(tab) == before and listed(tab) == built_ins
  wait(200ms)
  expect 0.0 < distance(marble_at(tab, 0), before.1[0]) < 120.0
  expect tab.count(css(".pinch.closed")) == 0 and figures(tab).starts_with("Out 4,")
}

test "a track with no loop counts none, and one that's added in its valley is run by itself" {
  set_time_limit(5m)
  tab = open_page()
  tab.click("Bend")
  tab.click("Remove loop 1")
  tab.click("Run")
  expect chosen(tab) == ["Unsaved"] and figures(tab).starts_with("Out 4, In the tray 8,")
  tab.click("Play itself")
  expect not becomes_true(60s, () => {
    counts = tab.texts(css(".figures dd")).map(count => count.to_int() else panic("not a number"))
    counts[0] + counts[1] != 12 or counts[2] != 0
  })

  if each(false, true) { tab.click("Play itself") }
  tab.click("Bend")
  tab.click("Add a loop")
  tab.click("Run")
  expect becomes_true(10s, () => not figures(tab).contains("Loops 0,"))
}

test "a fourth loop is refused, and Undo goes back to exactly Twin Loops" {
  tab = open_page()
  tab.click("Twin Loops")
  twins = drawn_shape(tab)
  tab.click("Bend")
  expect tab.is_disabled("Undo")
  tab.click("Add a loop")
  expect tab.is_visible(Refusal.no_room.words) and tab.is_disabled("Undo")
  drag(tab, xy(1190.0, 296.0), xy(1190.0, 340.0))
  expect tab.is_focused(css(".ring"))
  tab.click("Add a loop")
  expect tab.texts(css(".loop-number")) == ["1", "2", "3"] and tab.count(css(".refusal p")) == 0
  tab.click("Make loop 3 larger")
  tab.click("Make loop 1 smaller")
  three = drawn_shape(tab)
  drag(tab, xy(210.0, 269.0), xy(210.0, 269.0))
  tab.click("Add a loop")
  expect tab.is_visible("A track can have three loops at most. Remove one first.")
  expect drawn_shape(tab) == three
  for _ in 0..4 { tab.click("Undo") }
  expect drawn_shape(tab) == twins and tab.is_disabled("Undo")
}

const too_small = "That loop can't be made any smaller."

test "Big Dipper's loop shrinks three times and grows nine, and a refused press is no change" {
  set_time_limit(120s)
  tab = open_page()
  tab.click("Bend")
  for _ in 0..3 { tab.click("Make loop 1 smaller") }
  expect not tab.is_visible(too_small)
  tab.click("Make loop 1 smaller")
  expect tab.is_visible(too_small)
  for _ in 0..3 {
    expect tab.is_enabled("Undo")
    tab.click("Undo")
    expect not tab.is_visible(too_small)
  }

  expect tab.is_disabled("Undo")
  for _ in 0..9 { tab.click("Make loop 1 larger") }
  expect tab.count(css(".refusal p")) == 0
  tab.click("Make loop 1 larger")
  expect tab.is_visible("There's no room to make that loop larger.")
}

type Sequel = ring_key | wire_key | post_key | pointer | reopening | hover | other_window | focus

test "a refusal stays until the next press, whatever else happens" {
  set_time_limit(120s)
  tab = open_page()
  tab.click("Bend")
  for _ in 0..4 { tab.click("Make loop 1 smaller") }
  sequel = each(Sequel.all)
  match sequel {
    :ring_key => tab.press_in(css(".ring"), "right")
    :wire_key => tab.press_in(css(".ring"), "up")
    :post_key => press_on_post(tab, 1, "right", 1)
    :pointer => tab.finger_down(stage, valley.x, valley.y)
    :reopening => for button in ["Cancel", "Bend"] { tab.click(button) }
    :hover => tab.point_at(stage, valley.x, valley.y)
    :other_window => visit_another_window(tab)
    :focus => tab.press_in(css(".ring"), "shift+tab")
  }

  expect tab.is_visible(too_small) == (sequel is :hover | :other_window | :focus)
}

test "going to another window ends a drag where it has got to" {
  tab = open_page()
  big_dipper = drawn_shape(tab)
  tab.click("Bend")
  tab.point_at(stage, valley.x, valley.y)
  tab.pointer_down()
  tab.point_at(stage, valley.x, valley.y - 40.0)
  raised = drawn_shape(tab)
  visit_another_window(tab)
  tab.point_at(stage, valley.x, valley.y - 80.0)
  expect drawn_shape(tab) == raised and raised != big_dipper
  tab.pointer_up()
  tab.click("Undo")
  expect drawn_shape(tab) == big_dipper and tab.is_disabled("Undo")
}

test "drags stop short of the floor, the edge, the loop and the next post" {
  set_time_limit(120s)
  tab = open_page()
  tab.click("Bend")
  drag(tab, valley, xy(valley.x, 725.0))
  expect wire_points(tab).all(at => at.y < cabinet.floor_at(at.x))
  expect wire_points(tab).any(at => at.y > 600.0)
  drag(tab, drawn_at(tab, ".bell"), xy(1458.0, 180.0))
  expect 1395.0 < drawn_at(tab, ".bell").x < cabinet.width - 33.0
  drag(tab, xy(1240.0, 325.0), xy(700.0, 385.0))
  expect 951.0 < drawn_at(tab, ".ring").x < 1230.0
  drag(tab, knob_at(tab, 1), xy(760.0, 560.0))
  first = knob_at(tab, 1)
  expect 550.0 < first.x < knob_at(tab, 2).x
  bent = drawn_shape(tab)
  tab.click("Run")
  expect drawn_shape(tab) == bent
}

test "a finger that's on the wire when Bend is pressed lets go of it" {
  tab = open_page()
  tab.finger_down(stage, valley.x, valley.y)
  expect tab.count(css(".pinch.closed")) == 1
  tab.press_in("Bend", "enter")
  tab.finger_up()
  tab.press_in("Cancel", "enter")
  expect tab.count(css(".pinch.closed")) == 0
}

test "the keys move the ring, bend the wire every way and slide a post, a run of them at a time" {
  tab = open_page()
  start = drawn_shape(tab)
  tab.press_in("Bend", "enter")
  expect tab.is_focused(css(".ring"))
  press_times(tab, "up", 6)
  press_times(tab, "shift+right", 2)
  tab.press("down")
  expect distance_to_wire(tab, valley + xy(20.0, -50.0)) < 5.0
  raised = drawn_shape(tab)
  tab.press("end")
  press_times(tab, "shift+left", 3)
  expect distance(drawn_at(tab, ".bell"), xy(1357.0, 182.0)) < 3.0
  tab.press("ctrl+z")
  expect drawn_shape(tab) == raised
  tab.press("shift+tab")
  expect tab.is_focused(knob(4))
  home = knob_at(tab, 4)
  press_times(tab, "right", 3)
  expect knob_at(tab, 4).x > home.x + 30.0
  tab.press_in("Undo", "enter")
  expect drawn_shape(tab) == raised and tab.is_focused("Undo")
  tab.press("enter")
  expect drawn_shape(tab) == start and tab.is_focused(css(".ring"))
  tab.press("home")
  for key in ["pageup", "pageup", "pageup", "pageup", "right", "right", "left"] { tab.press(key) }
  expect tab.attribute(css(".ring"), "aria-valuenow") == "42" and tab.is_disabled("Undo")
  tab.press_in("Add a loop", "enter")
  expect distance(drawn_at(tab, ".loop-number:first-of-type"), drawn_at(tab, ".ring")) < 140.0
  tab.press_in("Cancel", "enter")
  expect tab.is_focused("Bend")
}

test "the bell doesn't ring again on Cancel, but does in the next game" {
  set_time_limit(120s)
  tab = open_page()
  tab.visit(link_to(Extreme.stub.sound()))
  expect becomes_true(2s, () => tab.count(css(".ringing")) == 1)
  tab.click("Bend")
  tab.click("Cancel")
  expect tab.count(css(".ringing")) == 0
  tab.click("Start over")
  expect becomes_true(2s, () => tab.count(css(".ringing")) == 1)
}

test "no run of clicks, keys and reloads makes the page panic" {
  set_time_limit(120s)
  tab = open_page()
  if each(false, true) { tab.click("Bend") }
  tab.run_random_steps(40)
  expect tab.count(css(".wire")) == 1
}
