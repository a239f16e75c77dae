// However long a wire is, and whatever its shape, it doesn't hang the page.
import codec
import json
import test_tabs { open_blank_tab }
import ./link
import ./plane { Vector, xy }
import ./track { Track }
import ./testing/forger { circling, forged_link }
import ./testing/reading { chosen }
import ./testing/visitor { open_page }

expect link.read(forged_link(track.classic))?.track == track.classic

test "a link whose wire goes round and round is refused" with test_tabs {
  tab = open_blank_tab()
  tab.visit("/#" + forged_link(circling(each(32_000, 65_535))))
  expect tab.is_visible("Couldn't open the track in that link, so here is Big Dipper.")
  expect chosen(tab) == ["Big Dipper"]
}

test "a saved track whose wire goes round and round is refused" with test_tabs {
  tab = open_page()
  saved = `{"name":"Round","track":` + json.encode(circling(each(32_000, 65_535))) + "}"
  tab.store(:unsent, "marble-track/round", saved)
  tab.click("Camelback")
  tab.click("Round")
  expect tab.is_visible("Couldn't open the track “Round”, so here is Big Dipper.")
  expect chosen(tab) == ["Big Dipper"]
}
