// On the workbench, the arrow keys go wherever a drag would.
import random
import test_tabs { BrowserTab }
import ./bench { Bench }
import ./curve
import ./plane { Vector, distance, xy }
import ./soundness { built_in }
import ./testing/bender { drawn_track, pulled }
import ./testing/reading { drawn_at, drawn_shape }
import ./testing/visitor { open_page, press_times }

const no_way = "The wire can't go there. There's no room for it that way."

fn put_ring_at(tab: BrowserTab, pages: Int) {
  tab.press("home")
  press_times(tab, "pageup", pages)
}

test "after two long runs of keys, the loop still moves every way, and the lift says no"
    with test_tabs {
  set_time_limit(120s)
  tab = open_page()
  tab.click("Bend")
  put_ring_at(tab, 3)
  press_times(tab, "down", 30)
  put_ring_at(tab, 5)
  press_times(tab, "shift+right", 20)
  (bent, middle) = (drawn_shape(tab), drawn_at(tab, ".loop-number"))
  for (key, way) in [
    ("up", xy(0.0, -1.0)), ("down", xy(0.0, 1.0)),
    ("shift+left", xy(-1.0, 0.0)), ("shift+right", xy(1.0, 0.0)),
  ] {
    put_ring_at(tab, 8)
    press_times(tab, key, 4)
    expect 30.0 <= (drawn_at(tab, ".loop-number") - middle).dot(way) <= 50.0
    expect not tab.is_visible(no_way)
    tab.press("ctrl+z")
    expect drawn_shape(tab) == bent
  }

  tab.press("home")
  press_times(tab, "up", 4)
  expect drawn_shape(tab) == bent and tab.is_visible(no_way)
  tab.press("right")
  expect not tab.is_visible(no_way)
}

const ways = [xy(0.0, -1.0), xy(0.0, 1.0), xy(-1.0, 0.0), xy(1.0, 0.0)]

// The mouse takes the wire at the ring, and goes 40 units in this many moves.
fn by_mouse(take bench: Bench, way: Vector, moves: Int) -> Bench {
  from = bench.ring()
  bench.press(1, from, :wire(bench.spot))
  for i in 1..=moves { bench.move(1, from + way * (40.0 * F64(i) / F64(moves))) }
  bench
}

fn by_keys(take bench: Bench, way: Vector, presses: Int) -> Bench {
  for _ in 0..presses { _ = bench.nudge_wire(way * 10.0) }
  bench
}

// How far the wire has come that way, as seen from a little beyond the end of a drag.
fn headway(before: Bench, after: Bench, way: Vector) -> F64 {
  beyond = before.ring() + way * 60.0
  away = [before, after].map(bench => {
    nodes = bench.shape.track.nodes[..]
    distance(curve.point(nodes, curve.foot(nodes, beyond, F64(before.spot))), beyond)
  })

  away[0] - away[1]
}

fn expect_keys_go_where_a_drag_does(bench: Bench, way: Vector) {
  keyed = headway(bench, by_keys(bench, way, 4), way)
  var pressed = copy bench
  is_refused = pressed.nudge_wire(way * 10.0) is not none
  for moves in [1, 10] {
    if headway(bench, by_mouse(bench, way, moves), way) > 3.0 {
      expect keyed > 0.0 and not is_refused
    }
  }
}

test "all along a wire, four presses move it wherever a drag of 40 units does" {
  set_time_limit(120s)

  // Each of these has a loop with no room nearby, and some further off.
  var bench = Bench(drawn_track(each(35, 90)))
  way = each(ways)
  bench.move_ring(-bench.spot)
  for _ in 0..bench.shape.track.nodes.size / 5 {
    expect_keys_go_where_a_drag_does(bench, way)
    bench.move_ring(5)
  }
}

test "in the middle of any run of keys, four more move the wire wherever a drag does" {
  set_time_limit(120s)
  seed = each(0..12)
  var bench = Bench(drawn_track(seed)), rng = random.new(u64(seed))
  for _ in 0..6 {
    bench.move_ring(rng.below(bench.shape.track.nodes.size) - bench.spot)
    before = copy bench.shape
    for _ in 0..2 {
      way = ways[rng.below(4)]
      bench = by_keys(bench, way, rng.below(30))
      expect_keys_go_where_a_drag_does(bench, way)
    }

    var undone = copy bench
    undone.undo()
    expect bench.shape == before or undone.shape == before
  }
}

test "a key that's held down is refused in the end, and never goes unanswered four times running" {
  set_time_limit(120s)
  (seed, way) = (each(0..6), each(ways))
  var bench = Bench(drawn_track(seed)), presses = 0, unanswered = 0, last = copy bench.shape
  bench.move_ring(20 * seed + 10 - bench.spot)
  while bench.nudge_wire(way * 10.0) is none {
    unanswered = if bench.shape == last { unanswered + 1 } else { 0 }
    (presses, last) = (presses + 1, bench.shape)
    expect unanswered < 4 and presses < 200
  }
}

test "a loop with no room nearby leaps at the first press, and has gone about 40 by the fourth" {
  deepened = pulled(built_in(:classic), 31, xy(0.0, 300.0))
  var bench = Bench(pulled(deepened, 51, xy(93.125, 0.0)))
  bench.move_ring(81 - bench.spot)
  way = each(ways)
  expect pulled(bench.shape, 81, way * 10.0) == bench.shape
  gone = [1, 4].map(presses => {
    (by_keys(bench, way, presses).loops()[0].crossing - bench.loops()[0].crossing).dot(way)
  })

  expect gone[0] > 10.0 and 30.0 <= gone[1] <= 50.0
  var undone = by_keys(bench, way, 4)
  undone.undo()
  expect undone.shape == bench.shape and not undone.can_undo()
}
