import test_tabs { BrowserTab, becomes_true, css, wait }
import ./plane { distance }
import ./testing/landmarks { front_of_tray, valley }
import ./testing/reading { distance_to_wire, drawn_at, knob, knob_at, marble_at, stage }
import ./testing/visitor { open_page, press_on_post, visit_another_window }

with test_tabs

test "the wire follows a drag, and springs back when it's let go" {
  tab = open_page()
  expect distance_to_wire(tab, valley) < 5.0
  tab.point_at(stage, valley.x, valley.y)
  expect tab.count(css(".pinch")) == 1
  tab.pointer_down()
  tab.point_at(stage, valley.x, valley.y - 50.0)
  wait(500ms)

  // A grip is a stiff spring, which gives by about 3 here.
  expect distance_to_wire(tab, valley - xy(0.0, 47.0)) < 5.0
  tab.pointer_up()
  wait(1500ms)
  expect distance_to_wire(tab, valley) < 5.0
}

test "a drag that goes far out of the picture pulls only so far" {
  tab = open_page()
  tab.point_at(stage, valley.x, valley.y)
  tab.pointer_down()
  tab.point_at(stage, valley.x, -60.0)
  wait(1s)
  expect distance(drawn_at(tab, ".pinch"), valley - xy(0.0, 95.0)) < 12.0
}

test "a tap flicks the wire" {
  tab = open_page()
  tab.point_at(stage, valley.x, valley.y)
  tab.pointer_down()
  tab.pointer_up()
  wait(160ms)
  expect distance_to_wire(tab, valley) > 20.0
}

// Whether the wire is flicked by a finger that slides this many of the screen's pixels as it taps.
fn is_flicked(width: Int, height: Int, pixels: F64) -> Bool {
  tab = open_page()
  tab.resize(width, height)
  slide = pixels * cabinet.width / tab.bounding_box(stage).width
  tab.finger_down(stage, valley.x, valley.y)
  tab.finger_move(stage, valley.x + slide, valley.y)
  tab.finger_up()
  wait(100ms)
  tab.count(css(".pinch.closed")) == 1
}

test "on a phone, a tap flicks the wire though the finger slides a little" {
  expect is_flicked(390, 750, 3.0)
}

test "a tap is told from a drag by how far the finger slides, whatever the screen's size" {
  set_time_limit(120s)
  (width, height) = each((390, 750), (844, 390), (1920, 1080))
  pixels = each(7.0, 10.0)
  expect is_flicked(width, height, pixels) == (pixels < 8.0)
}

test "two fingers squeeze the loop, and an interrupted touch lets it go" {
  (left, right) = (xy(828.0, 385.0), xy(951.0, 385.0))
  tab = open_page()
  tab.finger_down(stage, left.x, left.y)
  tab.finger_down(stage, right.x, right.y, finger: 2)
  tab.finger_move(stage, left.x + 30.0, left.y)
  tab.finger_move(stage, right.x - 30.0, right.y, finger: 2)
  wait(500ms)
  expect distance_to_wire(tab, left) > 20.0 and distance_to_wire(tab, right) > 20.0
  expect tab.count(css(".pinch.closed")) == 2
  tab.cancel_touch()
  wait(1500ms)
  expect tab.count(css(".pinch")) == 0
  expect distance_to_wire(tab, left) < 8.0 and distance_to_wire(tab, right) < 8.0
}

test "only three fingers take hold at once" {
  fourth = xy(1240.0, 325.0)
  tab = open_page()
  for i, at in [xy(828.0, 385.0), xy(951.0, 385.0), valley, fourth] {
    tab.finger_down(stage, at.x, at.y, finger: i + 1)
    expect tab.count(css(".pinch.closed")) == min(i + 1, 3)
  }

  tab.cancel_touch()
  tab.finger_down(stage, fourth.x, fourth.y)
  expect tab.count(css(".pinch.closed")) == 1
}

test "a press on nothing takes nothing, and a press on the wire ends a pause" {
  tab = open_page()
  tab.click("Pause")
  tab.point_at(stage, 900.0, 100.0)
  tab.pointer_down()
  tab.point_at(stage, valley.x, valley.y)
  expect tab.count(css(".pinch.closed")) == 0 and tab.is_visible("Play")
  tab.pointer_up()
  tab.pointer_down()
  expect tab.count(css(".pinch.closed")) == 1 and tab.is_visible("Pause")
}

test "a post moves by a drag or by the arrow keys, and the wire goes with it" {
  tab = open_page()
  home = knob_at(tab, 4)
  tab.point_at(stage, home.x + 5.0, home.y)
  tab.pointer_down()
  tab.point_at(stage, home.x - 15.0, home.y + 40.0)
  tab.pointer_up()
  tab.press_in(knob(4), "up")
  wait(2s)
  expect distance(knob_at(tab, 4), home + xy(-20.0, 30.0)) < 1.5
  expect tab.attribute(knob(4), "aria-valuenow") == "-30"
  expect distance_to_wire(tab, home + xy(-20.0, 30.0 - 72.0)) < 5.0
}

test "a marble from the tray that's let go on the wire, even a little low, rests on it" {
  tab = open_page()
  tab.point_at(stage, marble_at(tab, 8).x, marble_at(tab, 8).y)
  tab.pointer_down()
  tab.point_at(stage, valley.x, valley.y + 10.0)
  tab.pointer_up()
  wait(2s)
  expect distance(marble_at(tab, 8), valley) < 25.0

  // The next marble has rolled into its place.
  expect marble_at(tab, 9) == xy(144.0, 693.5)
}

test "a marble that's dropped under the wire, or by an interrupted touch, rolls back to the tray" {
  tab = open_page()
  tab.finger_down(stage, front_of_tray.x, front_of_tray.y)
  tab.finger_move(stage, 420.0, 560.0)
  if each(true, false) { tab.finger_up() } else { tab.cancel_touch() }
  wait(3s)
  expect marble_at(tab, 4) == xy(230.0, 693.5)
}

test "choosing a shorter track in the middle of a drag lets go of the old one" {
  tab = open_page()
  tab.click("Twin Loops")
  expect distance_to_wire(tab, valley) > 30.0
  near_end = knob_at(tab, 4) - xy(0.0, 72.0)
  tab.point_at(stage, near_end.x, near_end.y)
  tab.pointer_down()
  expect tab.count(css(".pinch.closed")) == 1
  tab.press_in("Big Dipper", "enter")
  tab.point_at(stage, near_end.x, near_end.y + 50.0)
  wait(200ms)
  expect tab.count(css(".pinch.closed")) == 0
  tab.pointer_up()
  expect distance_to_wire(tab, valley) < 5.0
}

test "going to another window lets go of the wire" {
  tab = open_page()
  tab.point_at(stage, valley.x, valley.y)
  tab.pointer_down()
  expect tab.count(css(".pinch.closed")) == 1
  visit_another_window(tab)
  expect tab.count(css(".pinch.closed")) == 0
}

const tray_hint = "← Drag a marble out of the tray, and drop it anywhere"

fn is_tray_empty(tab: BrowserTab) -> Bool { tab.texts(css(".figures div")).has("In the tray 0") }

test "the tray's hint goes with its last marble, and Start over brings it back" {
  set_time_limit(120s)
  tab = open_page()
  for _ in 0..8 { tab.click("Send a marble") }
  wait(4s)
  expect is_tray_empty(tab) and not tab.is_visible(tray_hint)
  tab.click("Start over")
  wait(1s)
  expect tab.is_visible(tray_hint)
}

type Exit = sent | held | put_back | dropped_on_floor | dropped_on_wire

test "however the last marble comes and goes, the hint shows just while it's in the tray" {
  set_time_limit(120s)
  tab = open_page()
  for _ in 0..7 { tab.click("Send a marble") }
  wait(3s)
  expect tab.is_visible(tray_hint)
  exit = each(Exit.all)
  if exit == :sent {
    tab.click("Send a marble")
  } else {
    tab.finger_down(stage, front_of_tray.x, front_of_tray.y)
  }

  if exit == :dropped_on_floor { tab.finger_move(stage, 420.0, 560.0) }
  if exit == :dropped_on_wire { tab.finger_move(stage, valley.x, valley.y) }
  if exit is not :sent | :held { tab.finger_up() }
  expect not becomes_true(2s, () => tab.is_visible(tray_hint) == is_tray_empty(tab))
  expect tab.is_visible(tray_hint) == (exit is :put_back | :dropped_on_floor)
}

test "a knob that's dragged down as far as it goes stays above the floor" {
  tab = open_page()
  tab.click("Twin Loops")
  press_on_post(tab, 2, "down", 8)
  wait(1s)
  at = knob_at(tab, 2)
  expect 600.0 < at.y < cabinet.floor_at(at.x) - 14.0
}
