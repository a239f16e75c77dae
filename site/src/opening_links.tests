// Opening a link, which costs none of the work in a tab unless the answer is yes.
import test_tabs { BrowserTab, css, open_blank_tab, open_tab, wait }
import ./plane { xy }
import ./soundness { built_in }
import ./svg
import ./testing/forger { circling, forged_link, straight }
import ./testing/reading { built_ins, chosen, drawn_shape, knobs, listed, snapshot }
import ./testing/visitor {
  copied_link, link_to, open_page, press_on_post, press_times, run_raised, save_as, shape_of,
}

with test_tabs

const question = "Open the track in that link?"
const yes = "Yes, open it"
const unreadable = "Couldn't open the track in that link."

test "a link that's written out letter for letter opens, and Copy link gives the same letters" {
  address = "/#track=AAwAAwAFAAcACYAAgACsl6gmrJaoJqyXqCasl6glrJeoJqyWqCasl6gmrJeoJqyWqCasl6glrJeoJg"
  tab = open_blank_tab()
  tab.visit(address)
  expect chosen(tab) == ["Unsaved"]
  expect knobs(tab) == [xy(91.4, 150.1), xy(113.7, 170.2), xy(136.0, 190.3), xy(158.3, 210.3)]
  expect copied_link(tab) == address
}

test "a link opens the same shape as Unsaved in another browser, and leaves its saved track alone" {
  set_time_limit(120s)
  tab = open_page()
  for button in ["Twin Loops", "Bend"] { tab.click(button) }
  for key in ["end", "pagedown", "pagedown"] { tab.press(key) }
  for button in ["Add a loop", "Run"] { tab.click(button) }
  three_loops = drawn_shape(tab)
  address = copied_link(tab)

  friend = open_tab("/", browser: "friend")
  run_raised(friend, 3)
  save_as(friend, "Alps")
  alps = drawn_shape(friend)
  visitor = if each(false, true) { friend } else { open_blank_tab(browser: "friend") }
  visitor.visit(address)
  expect chosen(visitor) == ["Unsaved"] and listed(visitor) == built_ins + ["Unsaved", "Alps"]
  visitor.click("Bend")
  expect drawn_shape(visitor) == three_loops and visitor.count(css(".loop-number")) == 3
  visitor.reload()
  expect chosen(visitor) == ["Big Dipper"] and shape_of(visitor, "Alps") == alps
}

test "a link that's cut short, or goes below the floor, says so and starts Big Dipper" {
  tab = open_page()
  big_dipper = knobs(tab)
  tab.click("Camelback")
  save_as(tab, "Alps")
  whole = copied_link(tab)
  bad = each(whole[..whole.size / 2], "/#" + forged_link(straight(70)), "/#track=")
  visitor = if each(false, true) { tab } else { open_blank_tab() }
  visitor.visit(bad)
  expect visitor.is_visible("Couldn't open the track in that link, so here is Big Dipper.")
  expect chosen(visitor) == ["Big Dipper"] and knobs(visitor) == big_dipper
  expect listed(visitor) == built_ins + ["Alps"]
}

test "a link whose wire goes round and round is refused" {
  tab = open_blank_tab()
  tab.visit("/#" + forged_link(circling(each(32_000, 65_535))))
  expect tab.is_visible("Couldn't open the track in that link, so here is Big Dipper.")
  expect chosen(tab) == ["Big Dipper"]
}

fn raise_valley(tab: BrowserTab) {
  for _ in 0..6 { tab.press_in(css(".ring"), "up") }
}

test "a link asks before it drops the workbench's changes, and a bad one leaves them" {
  tab = open_page()
  tab.click("Camelback")
  whole = copied_link(tab)
  big_dipper = shape_of(tab, "Big Dipper")
  tab.click("Bend")
  raise_valley(tab)
  raised = drawn_shape(tab)
  tab.visit(whole)
  expect tab.is_visible(question)
  tab.press("ctrl+z")
  tab.click("No")
  expect drawn_shape(tab) == raised and raised != big_dipper and tab.is_focused(css(".ring"))
  tab.click("Undo")
  expect drawn_shape(tab) == big_dipper and tab.is_disabled("Undo")
  raise_valley(tab)
  tab.visit(whole[..whole.size / 2])
  expect tab.is_visible(unreadable) and drawn_shape(tab) == raised and tab.is_enabled("Undo")
}

test "a link asks before it replaces an Unsaved track of another shape" {
  set_time_limit(120s)
  (tab, undisturbed) = (open_page(), open_page())
  camelback = shape_of(tab, "Camelback")
  whole = copied_link(tab)
  for one in [tab, undisturbed] { run_raised(one, 6) }
  wait(1s)
  tab.visit(whole)
  expect tab.is_visible(question)
  tab.click("No")
  wait(1s)
  expect chosen(tab) == ["Unsaved"] and snapshot(tab) == snapshot(undisturbed)
  tab.visit(whole)
  tab.click(yes)
  expect chosen(tab) == ["Unsaved"] and drawn_shape(tab) == camelback
  for visitor in [tab, open_blank_tab()] {
    visitor.visit(whole)
    expect visitor.count(css("dialog")) == 0
    expect chosen(visitor) == ["Unsaved"] and drawn_shape(visitor) == camelback
  }
}

test "a link's question says just what would be lost" {
  tab = open_page()
  tab.click("Camelback")
  address = copied_link(tab)
  for button in ["Big Dipper", "Bend"] { tab.click(button) }
  press_times(tab, "up", 2)
  tab.visit(address)
  expect tab.is_visible("Your changes on the workbench will be lost.")
  for button in ["No", "Run"] { tab.click(button) }
  tab.visit(address)
  expect tab.is_visible("Your “Unsaved” track will be lost.")
  for button in ["No", "Bend"] { tab.click(button) }
  press_times(tab, "up", 2)
  tab.visit(address)
  expect tab.is_visible("Your changes on the workbench and your “Unsaved” track will be lost.")
}

test "a link that opens while Save is asking counts as a no, and keeps its own track" {
  tab = open_page()
  usual = knobs(tab)
  twins = shape_of(tab, "Twin Loops")
  tab.click("Big Dipper")
  save_as(tab, "Tuned")
  press_on_post(tab, 2, "down", 3)
  press_on_post(tab, 3, "up", 3)
  wait(2s)
  save_as(tab, "Tuned")
  tab.visit(link_to(built_in(:twins)))
  tab.click("Cancel")
  tab.click("Start over")
  expect drawn_shape(tab) == twins and chosen(tab) == ["Unsaved"]
  tab.click("Tuned")
  expect knobs(tab) == usual
}

type UnsavedTrack = absent | as_linked | playing | set_aside
type Workbench = closed | untouched | mid_keys | changed | undone

fn start_game(tab: BrowserTab, unsaved: UnsavedTrack) {
  if unsaved == :as_linked {
    for button in ["Camelback", "Bend", "Run"] { tab.click(button) }
  }

  if unsaved is :playing | :set_aside { run_raised(tab, 2) }
  if unsaved is :absent | :set_aside { tab.click("Twin Loops") }
}

fn start_work(tab: BrowserTab, bench: Workbench) {
  if bench != :closed { tab.click("Bend") }
  if bench == :mid_keys { tab.press("up") }
  if bench is :changed | :undone { tab.click("Make loop 1 smaller") }
  if bench == :undone { tab.click("Undo") }
}

// Everything that a link could cost. Finding that out takes the page apart.
fn work_in(tab: BrowserTab) -> Text {
  var work = ""
  if tab.is_visible("Run") {
    work += "{svg.points(drawn_shape(tab))} on the workbench, "
    while tab.is_enabled("Undo") {
      tab.click("Undo")
      work += "undone to {svg.points(drawn_shape(tab))}, "
    }

    tab.click("Cancel")
  }

  (shape, marbles, figures) = snapshot(tab)
  work += "{svg.points(shape + marbles)} with {figures} on {chosen(tab).join("")}, "
  if listed(tab).has("Unsaved") { work += "{svg.points(shape_of(tab, "Unsaved"))} unsaved" }
  work
}

fn is_at_stake(unsaved: UnsavedTrack, bench: Workbench) -> Bool {
  unsaved is :playing | :set_aside or bench is :mid_keys | :changed
}

fn open_link(tab: BrowserTab, address: Str, asks: Bool) {
  tab.visit(address)
  expect tab.is_visible(question) == asks and not tab.address().contains("#")
}

fn camelback_link() -> Text { link_to(built_in(:camelback)) }

test "whatever the page holds, a good link opens, and asks first just if there's work to lose" {
  set_time_limit(120s)
  (tab, unsaved, bench) = (open_page(), each(UnsavedTrack.all), each(Workbench.all))
  camelback = shape_of(tab, "Camelback")
  start_game(tab, unsaved)
  start_work(tab, bench)
  open_link(tab, camelback_link(), is_at_stake(unsaved, bench))
  if is_at_stake(unsaved, bench) { tab.click(yes) }
  expect chosen(tab) == ["Unsaved"] and drawn_shape(tab) == camelback
}

test "whatever the page holds, no way of saying no costs any work, and nor does a bad link" {
  set_time_limit(120s)
  (unsaved, bench) = (each(UnsavedTrack.all), each(Workbench.all))

  // The model is a second tab, which is never given a link.
  (tab, model) = (open_page(), open_page())
  for one in [tab, model] { start_game(one, unsaved) }
  wait(100ms)
  for one in [tab, model] { start_work(one, bench) }
  if is_at_stake(unsaved, bench) {
    open_link(tab, camelback_link(), true)
    tab.click("No")
    open_link(tab, camelback_link(), true)
    tab.press("escape")
    open_link(tab, camelback_link(), true)
    tab.back()
    expect not tab.is_visible(question)
    if bench == :closed {
      expect snapshot(tab) == snapshot(model) and chosen(tab) == chosen(model)
    }

    // This one is still asking when the bad one comes.
    open_link(tab, camelback_link(), true)
  }

  open_link(tab, camelback_link()[..100], false)
  expect tab.is_visible(unreadable) == (bench != :closed)
  if bench == :closed { model.click("Big Dipper") }
  expect work_in(tab) == work_in(model)
}
