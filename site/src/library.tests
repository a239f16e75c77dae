// Choosing a track from the list.
import json
import test_tabs { wait }
import ./track { Track }
import ./testing/forger { circling }
import ./testing/reading { built_ins, chosen, drawn_shape, listed, marble_at }
import ./testing/visitor { delete, open_page, run_raised, save_as, shape_of }

with test_tabs

test "the unsaved track is kept through Start over and other tracks, until another is run or a reload" {
  tab = open_page()
  tab.click("Pause")
  tab.click("Bend")
  tab.click("Make loop 1 larger")
  tab.click("Run")
  larger = drawn_shape(tab)
  wait(1s)
  expect marble_at(tab, 0).x > 200.0
  tab.click("Start over")
  expect drawn_shape(tab) == larger
  tab.click("Camelback")
  expect chosen(tab) == ["Camelback"]
  tab.click("Unsaved")
  expect drawn_shape(tab) == larger and chosen(tab) == ["Unsaved"]
  tab.click("Bend")
  tab.click("Remove loop 1")
  tab.click("Run")
  expect listed(tab) == built_ins + ["Unsaved"]
  expect drawn_shape(tab) != larger
  tab.reload()
  expect listed(tab).size == 3 and chosen(tab) == ["Big Dipper"]
}

test "a saved track that's unreadable or unsound is never run, and the others are kept" {
  tab = open_page()
  big_dipper = drawn_shape(tab)
  run_raised(tab, 3)
  andes = drawn_shape(tab)
  for name in ["alps", "Andes"] { save_as(tab, name) }
  good = tab.stored(:unsent, "marble-track/alps") else panic("it wasn't saved")
  sunk = json.encode(Track { ..track.classic, nodes: track.curl([(1000.0, 0.0), (1200.0, 0.0)]) })
  bad = each(
    "",
    good[..good.size / 2],
    `{"name":"alps","track":` + sunk + "}",
    good.replace("alps", "Camelback"),
  )
  tab.store(:unsent, "marble-track/alps", bad)
  if each(false, true) { tab.reload() }
  expect tab.is_visible("“alps” is damaged, and can't be opened.")
  tab.click("Twin Loops")
  tab.click("alps")
  expect tab.is_visible("Couldn't open the track “alps”, so here is Big Dipper.")
  expect chosen(tab) == ["Big Dipper"] and drawn_shape(tab) == big_dipper
  save_as(tab, "Urals")
  expect shape_of(tab, "Andes") == andes and tab.stored(:unsent, "marble-track/alps") == bad
  delete(tab, "alps")
  expect listed(tab).filter(name => name != "Unsaved") == built_ins + ["Andes", "Urals"]
}

test "a saved track whose wire goes round and round is refused" {
  tab = open_page()
  saved = `{"name":"Round","track":` + json.encode(circling(each(32_000, 65_535))) + "}"
  tab.store(:unsent, "marble-track/round", saved)
  tab.click("Camelback")
  tab.click("Round")
  expect tab.is_visible("Couldn't open the track “Round”, so here is Big Dipper.")
  expect chosen(tab) == ["Big Dipper"]
}
