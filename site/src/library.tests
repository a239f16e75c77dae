import json
import test_tabs { BrowserTab, css, open_blank_tab, open_tab, role, wait }
import ./shelf { NotSaved }
import ./track { Track }
import ./testing/bender { drawn_track }
import ./testing/forger { forged_link, straight }
import ./testing/landmarks { valley }
import ./testing/reading {
  built_ins, chosen, drawn_at, drawn_shape, knob, knob_at, knobs, listed, marble_at, stage,
}
import ./testing/visitor {
  copied_link, delete, open_page, press_times, run_raised, save_as, save_eight, shape_of,
}

with test_tabs

test "a saved track is listed by its trimmed name, and comes back in its shape" {
  tab = open_page()
  big_dipper = drawn_shape(tab)
  run_raised(tab, 4)
  alps = drawn_shape(tab)
  wait(1s)
  rolling = marble_at(tab, 0)
  save_as(tab, "  Alps ")
  expect listed(tab) == built_ins + ["Alps"] and chosen(tab) == ["Alps"]
  expect marble_at(tab, 0) == rolling and tab.count(role(:dialog)) == 0
  tab.reload()
  expect chosen(tab) == ["Big Dipper"] and drawn_shape(tab) == big_dipper
  expect shape_of(tab, "Alps") == alps and alps != big_dipper
  tab.press_in(knob(2), "up")
  wait(1s)
  expect drawn_shape(tab)[alps.size - 3] != alps[alps.size - 3]
  tab.click("Start over")
  expect drawn_shape(tab) == alps and chosen(tab) == ["Alps"]
}

test "a bad name is refused in words" {
  (typed, words) = each(
    ("   ", "Give the track a name."),
    ("camelback", "A track can't be named “Unsaved”, or after a built-in one."),
    ("UNSAVED", "A track can't be named “Unsaved”, or after a built-in one."),
    ("a".repeat(25), "A name can have 24 characters at most."),
  )
  tab = open_page()
  save_as(tab, typed)
  expect tab.is_visible(words) and tab.stored_keys(:unsent) == []
  tab.click("Cancel")
  expect listed(tab) == built_ins
}

test "saving another track leaves the unsaved one listed" {
  tab = open_page()
  run_raised(tab, 2)
  tab.click("Camelback")
  save_as(tab, "Hump")
  expect listed(tab) == built_ins + ["Unsaved", "Hump"] and chosen(tab) == ["Hump"]
}

test "a ninth track is refused, and replacing or deleting one asks first" {
  tab = open_page()
  big_dipper = drawn_shape(tab)
  run_raised(tab, 2)
  first = drawn_shape(tab)
  save_eight(tab)
  run_raised(tab, 5)
  (second, eight) = (drawn_shape(tab), listed(tab))
  save_as(tab, "Andes")
  expect tab.is_visible(NotSaved.full.words) and listed(tab) == eight and eight.size == 12
  tab.type("Name", "ALPS")
  tab.click("Save track")
  expect tab.is_visible("Replace “Alps”?")
  tab.click("No")
  tab.click("Cancel")
  expect shape_of(tab, "Alps") == first
  tab.click("Unsaved")
  save_as(tab, "ALPS")
  tab.click("Yes, replace it")
  expect listed(tab) == built_ins + ["ALPS", "B", "C", "D", "E", "F", "G", "H"]
  tab.reload()
  expect shape_of(tab, "ALPS") == second
  tab.click("Delete ALPS")
  tab.click("No")
  expect chosen(tab) == ["ALPS"]
  delete(tab, "ALPS")
  expect chosen(tab) == ["Big Dipper"] and drawn_shape(tab) == big_dipper
  tab.reload()
  expect listed(tab) == built_ins + ["B", "C", "D", "E", "F", "G", "H"]
}

test "deleting a track that isn't the current one leaves the game alone" {
  tab = open_page()
  for name in ["Alps", "Andes"] { save_as(tab, name) }
  wait(1s)
  rolling = marble_at(tab, 0)
  delete(tab, "Alps")
  expect chosen(tab) == ["Andes"] and marble_at(tab, 0) == rolling
}

test "if the browser won't save, the page says so and nothing is lost" {
  tab = open_page()
  save_as(tab, "Alps")
  alps = drawn_shape(tab)
  run_raised(tab, 3)
  tab.set_storage_full(true)
  name = each("Andes", "Alps")
  save_as(tab, name)
  if name == "Alps" { tab.click("Yes, replace it") }
  expect tab.is_visible(NotSaved.browser_refused.words)
  tab.click("Cancel")
  expect listed(tab) == built_ins + ["Unsaved", "Alps"] and shape_of(tab, "Alps") == alps
}

test "a saved track that's unreadable or unsound is never run, and the others are kept" {
  tab = open_page()
  big_dipper = drawn_shape(tab)
  run_raised(tab, 3)
  andes = drawn_shape(tab)
  for name in ["alps", "Andes"] { save_as(tab, name) }
  good = tab.stored(:unsent, "marble-track/alps") else panic("it wasn't saved")
  sunk = json.encode(Track { ..track.classic, nodes: track.curl([(1000.0, 0.0), (1200.0, 0.0)]) })
  bad = each(
    "",
    good[..good.size / 2],
    `{"name":"alps","track":` + sunk + "}",
    good.replace("alps", "Camelback"),
  )
  tab.store(:unsent, "marble-track/alps", bad)
  if each(false, true) { tab.reload() }
  expect tab.is_visible("“alps” is damaged, and can't be opened.")
  tab.click("Twin Loops")
  tab.click("alps")
  expect tab.is_visible("Couldn't open the track “alps”, so here is Big Dipper.")
  expect chosen(tab) == ["Big Dipper"] and drawn_shape(tab) == big_dipper
  save_as(tab, "Urals")
  expect shape_of(tab, "Andes") == andes and tab.stored(:unsent, "marble-track/alps") == bad
  delete(tab, "alps")
  expect listed(tab).filter(name => name != "Unsaved") == built_ins + ["Andes", "Urals"]
}

test "two tabs share the shelf, and can't overfill it or lose each other's tracks" {
  (one, other) = (open_page(), open_page())
  save_eight(one)
  expect listed(other) == listed(one)

  // While one tab asks about replacing Alps, the other swaps it for Andes.
  save_as(one, "alps")
  other.click("Delete Alps")
  other.click("Yes, delete it")
  save_as(other, "Andes")
  one.click("Yes, replace it")
  expect one.is_visible(NotSaved.full.words)
  one.click("Cancel")
  expect listed(one) == built_ins + ["Andes", "B", "C", "D", "E", "F", "G", "H"]

  // A track that's replaced elsewhere is no longer the one that's running.
  run_raised(other, 2)
  save_as(other, "H")
  other.click("Yes, replace it")
  expect chosen(one) == [] and shape_of(one, "H") == drawn_shape(other)
}

test "any track comes back from storage exactly as it was saved" {
  set_time_limit(120s)
  (tab, sound) = (open_page(), drawn_track(each(0..6)))
  text = `{"name":"Alps","track":` + json.encode(sound.track) + "}"
  tab.store(:unsent, "marble-track/alps", text)
  tab.click("Alps")
  save_as(tab, "Copy")
  expect tab.stored(:unsent, "marble-track/copy") == text.replace("Alps", "Copy")
  expect json.try_decode<Track>(json.encode(sound.track)) == sound.track
}

test "with the keyboard alone, a track can be bent, run and saved" {
  tab = open_page()
  tab.press_in("Bend", "enter")
  press_times(tab, "up", 4)
  press_times(tab, "tab", 4)
  expect tab.is_focused("Remove loop 1")
  tab.press("enter")
  bent = drawn_shape(tab)
  for key in ["shift+tab", "left", "left"] { tab.press(key) }
  expect drawn_shape(tab) != bent
  for key in ["tab", "tab", "tab", "enter", "tab", "tab", "enter"] { tab.press(key) }
  expect chosen(tab) == ["Unsaved"] and drawn_shape(tab) == bent
  for key in ["tab", "enter", "a", "s", "d", "enter"] { tab.press(key) }
  expect chosen(tab) == ["asd"] and tab.count(css(".pinch")) == 0
}

test "by touch on a phone, a track can be bent, run and saved, and eight long names fit" {
  set_time_limit(120s)
  tab = open_blank_tab()
  tab.add_touch_screen()
  tab.resize(390, 800)
  tab.visit("/")
  tab.tap("Bend")
  tab.finger_down(stage, valley.x, valley.y)
  tab.finger_move(stage, valley.x, valley.y - 60.0)
  tab.finger_up()
  expect drawn_at(tab, ".ring").y.is_near(valley.y - 60.0, 8.0)
  tab.tap("Remove loop 1")
  (bent, home) = (drawn_shape(tab), knob_at(tab, 1))
  tab.finger_down(stage, home.x, home.y)
  tab.finger_move(stage, home.x - 150.0, home.y)
  tab.finger_up()
  expect knob_at(tab, 1).x.is_near(home.x - 150.0, 10.0)
  expect not tab.overflows_horizontally(css("html"))
  tab.tap("Undo")
  tab.tap("Run")
  expect drawn_shape(tab) == bent
  names = List.filled_by(8, i => "W".repeat(24 - i) + "M".repeat(i))
  for name in names {
    tab.tap("Save")
    tab.type("Name", name)
    tab.tap("Save track")
  }

  for name in built_ins + names {
    tab.tap(name)
    box = tab.bounding_box(name)
    expect chosen(tab) == [name] and box.x >= 0.0 and box.x + box.width <= 390.0
  }

  expect not tab.overflows_horizontally(css("html"))
}

test "a link opens the same shape as Unsaved in another browser, and leaves its saved track alone" {
  set_time_limit(120s)
  tab = open_page()
  for button in ["Twin Loops", "Bend"] { tab.click(button) }
  for key in ["end", "pagedown", "pagedown"] { tab.press(key) }
  for button in ["Add a loop", "Run"] { tab.click(button) }
  three_loops = drawn_shape(tab)
  address = copied_link(tab)

  friend = open_tab("/", browser: "friend")
  run_raised(friend, 3)
  save_as(friend, "Alps")
  alps = drawn_shape(friend)
  visitor = if each(false, true) { friend } else { open_blank_tab(browser: "friend") }
  visitor.visit(address)
  expect chosen(visitor) == ["Unsaved"] and listed(visitor) == built_ins + ["Unsaved", "Alps"]
  visitor.click("Bend")
  expect drawn_shape(visitor) == three_loops and visitor.count(css(".loop-number")) == 3
  visitor.reload()
  expect chosen(visitor) == ["Big Dipper"] and shape_of(visitor, "Alps") == alps
}

test "a link that's cut short, or goes below the floor, says so and starts Big Dipper" {
  tab = open_page()
  big_dipper = knobs(tab)
  tab.click("Camelback")
  save_as(tab, "Alps")
  whole = copied_link(tab)
  bad = each(whole[..whole.size / 2], "/#" + forged_link(straight(70)), "/#track=")
  visitor = if each(false, true) { tab } else { open_blank_tab() }
  visitor.visit(bad)
  expect visitor.is_visible("Couldn't open the track in that link, so here is Big Dipper.")
  expect chosen(visitor) == ["Big Dipper"] and knobs(visitor) == big_dipper
  expect listed(visitor) == built_ins + ["Alps"]
}
