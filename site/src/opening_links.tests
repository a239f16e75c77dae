// A link that's opened in a tab costs none of the work there, unless the answer is yes.
import test_tabs { BrowserTab, css, open_blank_tab, role, wait }
import ./library { copied_link, run_raised, shape_of }
import ./reading { chosen, drawn_shape, open_page, snapshot }

with test_tabs

const question = "Open the track in that link?"
const yes = "Yes, open it"
const unreadable = "Couldn't open the track in that link."

fn raise_valley(tab: BrowserTab) {
  for _ in 0..6 { tab.press_in(css(".ring"), "up") }
}

test "a link asks before it drops the workbench's changes, and a bad one leaves them" {
  tab = open_page()
  tab.click("Camelback")
  whole = copied_link(tab)
  big_dipper = shape_of(tab, "Big Dipper")
  tab.click("Bend")
  raise_valley(tab)
  raised = drawn_shape(tab)
  tab.visit(whole)
  expect tab.is_visible(question)
  tab.press("ctrl+z")
  tab.click("No")
  expect drawn_shape(tab) == raised and raised != big_dipper and tab.is_focused(css(".ring"))
  tab.click("Undo")
  expect drawn_shape(tab) == big_dipper and tab.is_disabled("Undo")
  raise_valley(tab)
  tab.visit(whole[..whole.size / 2])
  expect tab.is_visible(unreadable) and drawn_shape(tab) == raised and tab.is_enabled("Undo")
}

test "a link asks before it replaces an Unsaved track of another shape" {
  set_time_limit(120s)
  (tab, undisturbed) = (open_page(), open_page())
  camelback = shape_of(tab, "Camelback")
  whole = copied_link(tab)
  for one in [tab, undisturbed] { run_raised(one, 6) }
  wait(1s)
  tab.visit(whole)
  expect tab.is_visible(question)
  tab.click("No")
  wait(1s)
  expect chosen(tab) == ["Unsaved"] and snapshot(tab) == snapshot(undisturbed)
  tab.visit(whole)
  tab.click(yes)
  expect chosen(tab) == ["Unsaved"] and drawn_shape(tab) == camelback
  for visitor in [tab, open_blank_tab()] {
    visitor.visit(whole)
    expect visitor.count(css("dialog")) == 0
    expect chosen(visitor) == ["Unsaved"] and drawn_shape(visitor) == camelback
  }
}
