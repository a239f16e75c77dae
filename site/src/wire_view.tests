import test_tabs { becomes_true, wait }
import ./track { BuiltIn }
import ./testing/landmarks { front_of_tray }
import ./testing/reading { across_caption, drawn_at, stage }
import ./testing/visitor { open_page, press_times }

with test_tabs

test "when the opening four have settled, nothing crosses the dashed line's caption" {
  set_time_limit(5m)
  tab = open_page()
  tab.click(each(BuiltIn.all).title)
  wait(70s)
  expect across_caption(tab) == []
}

fn valleys(nodes: [Vector]) -> List<Vector> {
  var found = List<Vector>()
  for i in 8..nodes.size - 8 {
    if nodes[i - 8..i + 8].all(node => node.y <= nodes[i].y) { found.push(nodes[i]) }
  }

  found
}

test "whichever valley marbles are heaped in, the caption is clear, on a phone too" {
  set_time_limit(5m)
  which = each(BuiltIn.all)
  bottom = each(valleys(which.track.nodes))
  tab = open_page()
  tab.click(which.title)
  wait(6s)
  for i in 0..8 {
    tab.finger_down(stage, front_of_tray.x, front_of_tray.y)
    tab.finger_move(stage, bottom.x + F64(i % 3 - 1) * 20.0, bottom.y - 70.0)
    tab.finger_up()
    wait(400ms)
  }

  expect becomes_true(70s, () => drawn_at(tab, ".reach").y.is_near(bottom.y, 30.0))
  wait(3s)
  for (width, height) in [(1280, 800), (844, 390), (390, 750)] {
    tab.resize(width, height)
    expect across_caption(tab) == []
  }
}

test "on a track of one's own the caption is clear once play settles, on a phone too" {
  set_time_limit(5m)
  tab = open_page()
  tab.click("Bend")
  tab.click("Remove loop 1")
  press_times(tab, "up", 20)
  tab.click("Run")
  wait(50s)
  for (width, height) in [(1280, 800), (844, 390), (390, 750)] {
    tab.resize(width, height)
    expect across_caption(tab) == []
  }
}
