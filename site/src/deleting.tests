// Deleting a track asks first, and disturbs the game only if that track is marked as chosen.
import test_tabs { BrowserTab, wait }
import ./plane { distance, xy }
import ./testing/reading { built_ins, chosen, drawn_shape, knob_at, listed, marble_at, snapshot }
import ./testing/visitor { delete, open_page, press_on_post, run_raised, save_as, save_eight }

with test_tabs

test "Delete asks first, and deleting the chosen track starts Big Dipper and keeps the others" {
  tab = open_page()
  big_dipper = drawn_shape(tab)
  run_raised(tab, 2)
  save_eight(tab)
  tab.reload()
  tab.click("Alps")
  tab.click("Delete Alps")
  tab.click("No")
  expect chosen(tab) == ["Alps"]
  delete(tab, "Alps")
  expect chosen(tab) == ["Big Dipper"] and drawn_shape(tab) == big_dipper
  tab.reload()
  expect listed(tab) == built_ins + ["B", "C", "D", "E", "F", "G", "H"]
}

test "deleting a track that isn't the current one leaves the game alone" {
  tab = open_page()
  for name in ["Alps", "Andes"] { save_as(tab, name) }
  wait(1s)
  rolling = marble_at(tab, 0)
  delete(tab, "Alps")
  expect chosen(tab) == ["Andes"] and marble_at(tab, 0) == rolling
}

test "deleting what another tab has put in place of the running track leaves the game alone" {
  set_time_limit(120s)
  (tab, other) = (open_page(), open_page())
  (big_dipper, home) = (drawn_shape(tab), knob_at(tab, 2))
  press_on_post(tab, 2, "down", 3)
  save_as(tab, "A")
  press_on_post(other, 3, "up", 4)
  save_as(other, "a")
  other.click("Yes, replace it")
  wait(1s)
  before = snapshot(tab)
  delete(tab, "a")
  expect snapshot(tab) == before and chosen(tab) == []
  tab.click("Start over")
  expect distance(knob_at(tab, 2), home + xy(0.0, 30.0)) < 0.5
  save_as(tab, "B")
  delete(tab, "B")
  expect chosen(tab) == ["Big Dipper"] and drawn_shape(tab) == big_dipper
}

type Meddling = nothing | same_shape | other_shape | damage | removal

// What another tab could do to the saved track "A".
fn meddle(tab: BrowserTab, meddling: Meddling) {
  (own, other) = (tab.stored(:unsent, "marble-track/a"), tab.stored(:unsent, "marble-track/b"))
  tab.store(:unsent, "marble-track/a", match meddling {
    :nothing => return
    :same_shape => own.map(text => text.replace(`"A"`, `"a"`))
    :other_shape => other.map(text => text.replace(`"B"`, `"A"`))
    :damage => "?"
    :removal => none
  })
}

test "whatever another tab does while Delete asks, the game ends just if the track is marked at yes" {
  set_time_limit(120s)
  tab = open_page()
  big_dipper = drawn_shape(tab)
  for (shape, name) in [("Camelback", "A"), ("Twin Loops", "B")] {
    tab.click(shape)
    save_as(tab, name)
  }

  (playing, meddling) = (each("A", "B", "Camelback"), each(Meddling.all))
  tab.click(playing)
  wait(100ms)
  tab.click("Delete A")
  meddle(tab, meddling)
  (marked, before) = (chosen(tab), snapshot(tab))
  is_marked = marked == ["A"] or marked == ["a"]
  expect is_marked == (playing == "A" and meddling is :nothing | :same_shape)
  tab.click("Yes, delete it")
  expect tab.stored_keys(:unsent) == ["marble-track/b"]
  if is_marked {
    expect chosen(tab) == ["Big Dipper"] and drawn_shape(tab) == big_dipper
  } else {
    expect chosen(tab) == marked and snapshot(tab) == before
  }
}
