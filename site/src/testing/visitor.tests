// What a person does on the page. reading.tests has what they see there.
import test_tabs { BrowserTab, open_tab }
import ../link
import ../plane { Vector }
import ../soundness { SoundTrack }
import ./reading { drawn_shape, knob, stage }

// Fewer frames make a test quicker, and the sculpture takes the same steps.
pub fn open_page() -> BrowserTab {
  tab = open_tab("/")
  tab.set_frame_rate(21)
  tab
}

pub fn press_times(tab: BrowserTab, key: Str, times: Int) {
  for _ in 0..times { tab.press(key) }
}

pub fn press_on_post(tab: BrowserTab, post: Int, key: Str, times: Int) {
  for _ in 0..times { tab.press_in(knob(post), key) }
}

pub fn drag(tab: BrowserTab, from: Vector, to: Vector) {
  tab.point_at(stage, from.x, from.y)
  tab.pointer_down()
  tab.point_at(stage, (from.x + to.x) / 2.0, (from.y + to.y) / 2.0)
  tab.point_at(stage, to.x, to.y)
  tab.pointer_up()
}

pub fn visit_another_window(tab: BrowserTab) {
  tab.hide()
  tab.show()
}

// Runs Big Dipper with its valley raised by this many presses.
pub fn run_raised(tab: BrowserTab, presses: Int) {
  tab.click("Big Dipper")
  tab.click("Bend")
  press_times(tab, "up", presses)
  tab.click("Run")
}

// Runs Big Dipper with its first post slid this many nodes toward the lift.
pub fn run_slid(tab: BrowserTab, presses: Int) {
  tab.click("Bend")
  press_on_post(tab, 1, "left", presses)
  tab.click("Run")
}

// Chooses the track, to see it.
pub fn shape_of(tab: BrowserTab, name: Str) -> List<Vector> {
  tab.click(name)
  drawn_shape(tab)
}

pub fn save_as(tab: BrowserTab, name: Str) {
  tab.click("Save")
  tab.type("Name", name)
  tab.click("Save track")
}

pub fn save_eight(tab: BrowserTab) {
  for name in ["Alps", "B", "C", "D", "E", "F", "G", "H"] { save_as(tab, name) }
}

pub fn delete(tab: BrowserTab, name: Str) {
  tab.click("Delete {name}")
  tab.click("Yes, delete it")
}

// The part of the copied address that's after its site.
pub fn copied_link(tab: BrowserTab) -> Text {
  tab.click("Copy link")
  address = tab.copied() else panic("nothing was copied")
  expect address.starts_with("http") and tab.is_visible("Link copied.")
  "/#" + (address.cut_text("/#").1 else panic("it has no track"))
}

pub fn link_to(sound: SoundTrack) -> Text { "/#" + link.of(sound) }
