// Save, Copy link and Bend each keep the posts where they were moved to.
import test_tabs { BrowserTab, open_blank_tab, role, wait }
import ./link
import ./plane { Vector, distance, xy }
import ./shelf { NotSaved }
import ./testing/inspector { widest_gap }
import ./testing/reading {
  built_ins, chosen, drawn_shape, knob_at, knobs, listed, snapshot, wire_points,
}
import ./testing/visitor {
  copied_link, open_page, press_on_post, press_times, run_raised, run_slid, save_as, shape_of,
}

with test_tabs

const tipped_over =
  "The posts have tipped the wire over backward. Move a post back a little, and try again."

// How much lower each knob is than usual, to the nearest unit. None may have gone sideways.
fn drops(tab: BrowserTab, usual: [Vector]) -> List<Int> {
  now = knobs(tab)
  for i in 0..4 { expect now[i].x.is_near(usual[i].x, 0.5) }
  List.filled_by(4, i => (now[i].y - usual[i].y).round().to_int_clamped())
}

// Big Dipper's last two posts can tip the climb between them past upright.
fn tip_over(tab: BrowserTab) {
  for (post, key) in [(3, "right"), (3, "down"), (4, "left"), (4, "up")] {
    press_on_post(tab, post, key, 6)
  }

  wait(1s)
}

fn save_tuned(tab: BrowserTab) {
  press_on_post(tab, 2, "down", 3)
  press_on_post(tab, 3, "up", 3)
  wait(2s)
  save_as(tab, "Tuned")
}

test "Save keeps the moved posts for Start over and a reload, and leaves Big Dipper alone" {
  tab = open_page()
  (big_dipper, usual) = (drawn_shape(tab), knobs(tab))
  save_tuned(tab)
  expect chosen(tab) == ["Tuned"] and tab.count(role(:dialog)) == 0
  tab.click("Start over")
  tuned = drawn_shape(tab)
  expect drops(tab, usual) == [0, 30, -30, 0] and chosen(tab) == ["Tuned"]
  expect shape_of(tab, "Big Dipper") == big_dipper
  tab.reload()
  expect chosen(tab) == ["Big Dipper"] and drawn_shape(tab) == big_dipper
  expect shape_of(tab, "Tuned") == tuned
}

test "after Save, the game goes on exactly as one does that wasn't saved" {
  set_time_limit(120s)
  (tab, other) = (open_page(), open_page())
  for one in [tab, other] {
    press_on_post(one, 2, "down", 3)
    press_on_post(one, 3, "up", 3)
  }

  wait(each(0s, 2s))
  save_as(tab, "Tuned")
  wait(3s)
  expect snapshot(tab) == snapshot(other) and chosen(tab) == ["Tuned"]
}

test "a saved track's posts are put back by Start over, until it's replaced" {
  tab = open_page()
  usual = knobs(tab)
  save_tuned(tab)

  // The game that was saved may still be going on.
  if each(false, true) { tab.click("Tuned") }
  press_on_post(tab, 3, "down", 3)
  wait(1s)
  expect drops(tab, usual) == [0, 30, 0, 0]
  tab.click("Start over")
  expect drops(tab, usual) == [0, 30, -30, 0]
  press_on_post(tab, 3, "down", 3)
  save_as(tab, "tuned")
  tab.click("Yes, replace it")
  tab.reload()
  tab.click("tuned")
  expect drops(tab, usual) == [0, 30, 0, 0]
}

test "a second save in the same game counts each move once, and leaves the first alone" {
  tab = open_page()
  (big_dipper, usual) = (drawn_shape(tab), knobs(tab))
  save_tuned(tab)
  save_as(tab, "Again")
  press_on_post(tab, 2, "up", 3)
  save_as(tab, "Half")
  press_on_post(tab, 3, "down", 3)
  save_as(tab, "Back")
  expect chosen(tab) == ["Back"] and shape_of(tab, "Back") == big_dipper
  expect shape_of(tab, "Again") == shape_of(tab, "Tuned") and drops(tab, usual) == [0, 30, -30, 0]
  tab.click("Half")
  expect drops(tab, usual) == [0, 0, -30, 0]
}

test "a saved track's wire is as the posts had shaped it" {
  tab = open_page()
  (unmoved, usual) = (wire_points(tab), knobs(tab))
  press_on_post(tab, 1, "down", 3)
  press_on_post(tab, 3, "up", 6)
  save_as(tab, "Steep")
  wait(2s)
  shaped = wire_points(tab, line: ".relaxed")
  tab.reload()
  tab.click("Steep")
  expect drops(tab, usual) == [30, 0, -60, 0]
  expect widest_gap(wire_points(tab), shaped) < 2.0 and widest_gap(unmoved, shaped) > 20.0
}

test "sag and a pluck are no part of what's saved" {
  set_time_limit(120s)
  tab = open_page()
  big_dipper = drawn_shape(tab)
  for _ in 0..8 { tab.click("Send a marble") }
  wait(30s)
  tab.click("Pluck")
  wait(each(0s, 200ms))
  expect drawn_shape(tab) != big_dipper
  save_as(tab, "Plain")
  tab.reload()
  expect shape_of(tab, "Plain") == big_dipper
}

test "an unsaved track that's saved with a post moved is no longer listed as Unsaved" {
  tab = open_page()
  run_raised(tab, 4)
  usual = knobs(tab)
  press_on_post(tab, 1, "down", 2)
  save_as(tab, "Alps")
  expect listed(tab) == built_ins + ["Alps"] and chosen(tab) == ["Alps"]
  tab.click("Start over")
  expect drops(tab, usual) == [20, 0, 0, 0]
}

test "after a save that's declined or that the browser refuses, Start over puts the posts back" {
  tab = open_page()
  big_dipper = drawn_shape(tab)
  save_as(tab, "Alps")
  press_on_post(tab, 2, "down", 3)
  tab.set_storage_full(true)
  save_as(tab, "Alps")
  answer = each("No", "Yes, replace it")
  tab.click(answer)
  expect tab.is_visible(NotSaved.browser_refused.words) == (answer != "No")
  tab.click("Cancel")
  tab.click("Start over")
  expect drawn_shape(tab) == big_dipper and chosen(tab) == ["Alps"]
}

test "Save says why it can't keep an unsound shape, and nothing changes" {
  tab = open_page()
  big_dipper = drawn_shape(tab)
  save_as(tab, "Alps")
  alps = tab.stored(:unsent, "marble-track/alps")
  tip_over(tab)
  before = snapshot(tab)
  save_as(tab, each("Alps", "Andes"))
  expect tab.is_visible(tipped_over)
  tab.click("Cancel")
  expect snapshot(tab) == before and listed(tab) == built_ins + ["Alps"] and chosen(tab) == ["Alps"]
  expect tab.stored(:unsent, "marble-track/alps") == alps
  tab.click("Start over")
  expect drawn_shape(tab) == big_dipper
}

test "a link has a sliding post where it's heading, and the game it came from is left alone" {
  tab = open_page()
  (twins, usual) = (shape_of(tab, "Twin Loops"), knobs(tab))
  press_on_post(tab, 3, "up", 3)
  wait(100ms)
  sliding = snapshot(tab)
  expect -25 < drops(tab, usual)[2] < -5
  address = copied_link(tab)
  expect snapshot(tab) == sliding

  friend = open_blank_tab(browser: "friend")
  friend.visit(address)
  expect chosen(friend) == ["Unsaved"] and drops(friend, usual) == [0, 0, -30, 0]
  expect chosen(tab) == ["Twin Loops"] and listed(tab) == built_ins
  tab.click("Start over")
  expect drawn_shape(tab) == twins
}

test "Copy link says why it can't share an unsound shape, and nothing changes" {
  tab = open_page()
  tip_over(tab)
  before = snapshot(tab)
  tab.click("Copy link")
  expect tab.is_visible("Couldn't copy a link. {tipped_over}") and tab.copied() is none
  expect snapshot(tab) == before and chosen(tab) == ["Big Dipper"]
  press_on_post(tab, 3, "left", 4)
  expect link.read(copied_link(tab)[2..]) is not none
}

test "Bend opens the track as it stands, which Cancel leaves alone and Run starts as Unsaved" {
  tab = open_page()
  (camelback, usual) = (shape_of(tab, "Camelback"), knobs(tab))
  press_on_post(tab, 3, "down", 2)
  wait(each(0s, 2s))
  before = snapshot(tab)
  tab.click("Bend")
  expect drops(tab, usual) == [0, 0, 20, 0] and tab.is_disabled("Undo")
  tab.click("Cancel")
  expect snapshot(tab) == before and chosen(tab) == ["Camelback"]
  wait(1s)
  expect drops(tab, usual) == [0, 0, 20, 0]
  for button in ["Bend", "Run"] { tab.click(button) }
  expect chosen(tab) == ["Unsaved"] and drops(tab, usual) == [0, 0, 20, 0]
  expect shape_of(tab, "Camelback") == camelback
}

test "the workbench opens with a post where it was moved, and Cancel keeps a pause and that post" {
  tab = open_page()
  unmoved = knob_at(tab, 2)
  press_on_post(tab, 2, "up", 3)
  wait(1s)
  tab.click("Pause")
  moved = snapshot(tab)
  tab.click("Bend")
  expect distance(knob_at(tab, 2), unmoved - xy(0.0, 30.0)) < 0.2
  tab.click("Cancel")
  wait(1s)
  expect snapshot(tab) == moved and tab.is_visible("Play")
}

test "Start over puts the posts back after Bend and Cancel, and Undo goes back to the moved ones" {
  tab = open_page()
  big_dipper = drawn_shape(tab)
  press_on_post(tab, 3, "up", 6)
  tab.click("Bend")
  steep = drawn_shape(tab)
  press_times(tab, "up", 3)
  expect drawn_shape(tab) != steep
  tab.click("Undo")
  expect drawn_shape(tab) == steep and steep != big_dipper and tab.is_disabled("Undo")
  for button in ["Cancel", "Start over"] { tab.click(button) }
  expect drawn_shape(tab) == big_dipper
}

test "Bend says why it can't open an unsound shape, and the game goes on" {
  tab = open_page()
  tip_over(tab)
  before = snapshot(tab)
  tab.click("Bend")
  expect tab.is_visible("Couldn't open the workbench. {tipped_over}") and snapshot(tab) == before
  wait(200ms)
  expect snapshot(tab).1 != before.1 and chosen(tab) == ["Big Dipper"]
}

test "a post near the lift still moves, and a link has it where it stopped" {
  tab = open_page()
  run_slid(tab, 16)
  usual = knobs(tab)
  press_on_post(tab, 1, "down", 6)
  wait(1s)
  expect drops(tab, usual)[0] >= 30
  friend = open_blank_tab(browser: "friend")
  friend.visit(copied_link(tab))
  expect chosen(friend) == ["Unsaved"] and distance(knobs(friend)[0], knobs(tab)[0]) <= 8.0
}

test "Camelback's first post can be raised and saved three times over" {
  tab = open_page()
  tab.click("Camelback")
  usual = knobs(tab)
  for name in ["A", "B", "C"] {
    press_on_post(tab, 1, "up", 6)
    save_as(tab, name)
    expect chosen(tab) == [name] and tab.count(role(:dialog)) == 0
    tab.click("Start over")
  }

  rises = ["A", "B", "C"].map(name => {
    tab.click(name)
    -drops(tab, usual)[0]
  })

  expect rises[..2] == [60, 120] and rises[2] >= 160
}
