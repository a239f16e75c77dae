// Saving a track. moved_posts.tests has what becomes of the posts that were moved.
import json
import test_tabs { role, wait }
import ./shelf { NotSaved }
import ./track { Track }
import ./testing/bender { drawn_track }
import ./testing/reading { built_ins, chosen, drawn_shape, knob, listed, marble_at }
import ./testing/visitor { open_page, run_raised, save_as, save_eight, shape_of }

with test_tabs

test "a saved track is listed by its trimmed name, and comes back in its shape" {
  tab = open_page()
  big_dipper = drawn_shape(tab)
  run_raised(tab, 4)
  alps = drawn_shape(tab)
  wait(1s)
  rolling = marble_at(tab, 0)
  save_as(tab, "  Alps ")
  expect listed(tab) == built_ins + ["Alps"] and chosen(tab) == ["Alps"]
  expect marble_at(tab, 0) == rolling and tab.count(role(:dialog)) == 0
  tab.reload()
  expect chosen(tab) == ["Big Dipper"] and drawn_shape(tab) == big_dipper
  expect shape_of(tab, "Alps") == alps and alps != big_dipper
  tab.press_in(knob(2), "up")
  wait(1s)
  expect drawn_shape(tab)[alps.size - 3] != alps[alps.size - 3]
  tab.click("Start over")
  expect drawn_shape(tab) == alps and chosen(tab) == ["Alps"]
}

test "a bad name is refused in words" {
  (typed, words) = each(
    ("   ", "Give the track a name."),
    ("camelback", "A track can't be named “Unsaved”, or after a built-in one."),
    ("UNSAVED", "A track can't be named “Unsaved”, or after a built-in one."),
    ("a".repeat(25), "A name can have 24 characters at most."),
  )
  tab = open_page()
  save_as(tab, typed)
  expect tab.is_visible(words) and tab.stored_keys(:unsent) == []
  tab.click("Cancel")
  expect listed(tab) == built_ins
}

test "saving another track leaves the unsaved one listed" {
  tab = open_page()
  run_raised(tab, 2)
  tab.click("Camelback")
  save_as(tab, "Hump")
  expect listed(tab) == built_ins + ["Unsaved", "Hump"] and chosen(tab) == ["Hump"]
}

test "saving a built-in track leaves an unsaved one of the same shape listed" {
  tab = open_page()
  for button in ["Bend", "Run", "Big Dipper"] { tab.click(button) }
  save_as(tab, "Dipper")
  expect listed(tab) == built_ins + ["Unsaved", "Dipper"] and chosen(tab) == ["Dipper"]
}

test "a ninth track is refused, and replacing one asks first" {
  tab = open_page()
  run_raised(tab, 2)
  first = drawn_shape(tab)
  save_eight(tab)
  run_raised(tab, 5)
  (second, eight) = (drawn_shape(tab), listed(tab))
  save_as(tab, "Andes")
  expect tab.is_visible(NotSaved.full.words) and listed(tab) == eight and eight.size == 12
  tab.type("Name", "ALPS")
  tab.click("Save track")
  expect tab.is_visible("Replace “Alps”?")
  tab.click("No")
  tab.click("Cancel")
  expect shape_of(tab, "Alps") == first
  tab.click("Unsaved")
  save_as(tab, "ALPS")
  tab.click("Yes, replace it")
  expect listed(tab) == built_ins + ["ALPS", "B", "C", "D", "E", "F", "G", "H"]
  tab.reload()
  expect shape_of(tab, "ALPS") == second
}

test "if the browser won't save, the page says so and nothing is lost" {
  tab = open_page()
  save_as(tab, "Alps")
  alps = drawn_shape(tab)
  run_raised(tab, 3)
  tab.set_storage_full(true)
  name = each("Andes", "Alps")
  save_as(tab, name)
  if name == "Alps" { tab.click("Yes, replace it") }
  expect tab.is_visible(NotSaved.browser_refused.words)
  tab.click("Cancel")
  expect listed(tab) == built_ins + ["Unsaved", "Alps"] and shape_of(tab, "Alps") == alps
}

test "two tabs share the shelf, and can't overfill it or lose each other's tracks" {
  (one, other) = (open_page(), open_page())
  save_eight(one)
  expect listed(other) == listed(one)

  // While one tab asks about replacing Alps, the other swaps it for Andes.
  save_as(one, "alps")
  other.click("Delete Alps")
  other.click("Yes, delete it")
  save_as(other, "Andes")
  one.click("Yes, replace it")
  expect one.is_visible(NotSaved.full.words)
  one.click("Cancel")
  expect listed(one) == built_ins + ["Andes", "B", "C", "D", "E", "F", "G", "H"]

  // A track that's replaced elsewhere is no longer the one that's running.
  run_raised(other, 2)
  save_as(other, "H")
  other.click("Yes, replace it")
  expect chosen(one) == [] and shape_of(one, "H") == drawn_shape(other)
}

test "any track comes back from storage exactly as it was saved" {
  set_time_limit(120s)
  (tab, sound) = (open_page(), drawn_track(each(0..6)))
  text = `{"name":"Alps","track":` + json.encode(sound.track) + "}"
  tab.store(:unsent, "marble-track/alps", text)
  tab.click("Alps")
  save_as(tab, "Copy")
  expect tab.stored(:unsent, "marble-track/copy") == text.replace("Alps", "Copy")
  expect json.try_decode<Track>(json.encode(sound.track)) == sound.track
}
