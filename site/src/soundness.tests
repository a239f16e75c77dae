import random
import ./plane { xy }
import ./track { Bend }
import ./testing/bender { drawn_track }
import ./testing/inspector { faults }

// This comes down from the lift, and levels out at a height of about 400.
const run_in: List<Bend> = [(470.0, 0.0), (120.0, 42.0)]

// A loop whose ends are level.
const small_loop: List<Bend> = [
  (60.0, 45.0), (50.0, 30.0), (170.0, 210.0), (50.0, 30.0), (60.0, 45.0),
]

fn going_on(bends: [Bend]) -> Track {
  Track { nodes: track.curl(run_in + bends), posts: [10, 15, 20, 25] }
}

fn loops_in_a_row(count: Int) -> Track {
  going_on(List.filled(count, small_loop + [(90.0, 0.0)]).flat_map(bends => bends))
}

test "the built-in tracks are sound, and have their loops" {
  (which, count) = each((BuiltIn.classic, 1), (BuiltIn.camelback, 1), (BuiltIn.twins, 2))
  expect built_in(which).track == which.track
  expect faults(which.track) == []
  expect loops.of(which.track.nodes).size == count and inspector.loop_count(which.track) == count
}

test "a track has none to three loops" {
  count = each(0..=4)
  expect flaw(loops_in_a_row(count)) == if count > 3 { Flaw.too_many_loops } else { none }
  expect faults(loops_in_a_row(count)).is_empty() == (count <= 3)
}

const spoiled: List<(List<Bend>, Flaw, Text)> = [
  ([(60.0, -60.0), (300.0, 0.0)], :out_of_bounds, "the wire is out of sight"),
  ([(1000.0, 0.0)], :out_of_bounds, "the wire is out of sight"),
  ([(60.0, 70.0), (380.0, 0.0)], :out_of_bounds, "the bell is out of sight"),
  ([(60.0, -70.0), (40.0, 140.0), (60.0, 0.0)], :too_tight, "it's bent too tightly"),
  ([(100.0, 100.0), (60.0, 0.0), (100.0, -100.0)], :backward, "it runs backward"),
  // This loop hangs under the wire.
  (
    small_loop.map(((length, turn)) => (length, -turn)),
    :misshapen_loop,
    "it doesn't cross once for each loop",
  ),
  // The wire ends just as it comes to the loop's crossing.
  (small_loop[..4] + [(50.0, 37.0)], :misshapen_loop, "it runs backward"),
  // A wall comes up just past the loop.
  (
    [(60.0, 45.0), (60.0, 30.0), (200.0, 210.0), (60.0, 30.0), (100.0, 130.0), (120.0, 0.0)],
    :crowded,
    "a steel marble doesn't fit",
  ),
]

test "each way of spoiling the wire is found" {
  (bends, expected, fault) = each(spoiled)
  expect faults(going_on(bends)).has(fault)
  expect flaw(going_on(bends)) == expected
  expect SoundTrack.of(going_on(bends)) is none
}

test "the wire has to start downhill, from the lift" {
  rising = track.curl([(45.0, 0.0), (60.0, 55.0), (100.0, -40.0), (400.0, 0.0)])
  expect flaw(Track { nodes: rising, posts: [10, 15, 20, 25] }) == :uphill_start
  moved = track.classic.nodes.map(node => node + xy(0.0, 2.0))
  expect flaw(Track { ..track.classic, nodes: moved }) == :off_the_lift
}

test "there are four posts, in order and on the wire" {
  last = track.classic.nodes.size - 1
  posts = each<List<Int>>(
    [],
    [25, 46, 118],
    [25, 46, 60, 118, 133],
    [46, 25, 118, 133],
    [25, 25, 118, 133],
    [0, 46, 118, 133],
    [-1, 46, 118, 133],
    [25, 46, 118, last],
  )
  expect flaw(Track { ..track.classic, posts }) == :misplaced_posts
}

test "a knob can't be buried, though its wire is above the floor" {
  low = going_on([(60.0, -50.0), (190.0, 0.0), (60.0, 50.0), (100.0, 0.0)])
  expect flaw(low) is none
  buried = Track { ..low, posts: [10, 15, 20, 62] }
  expect flaw(buried) == :out_of_bounds and faults(buried) == ["a knob is out of sight"]
}

test "nodes that aren't a wire at all are refused" {
  var nodes = copy track.classic.nodes
  nodes[each(0, 50, nodes.size - 1)].y = each(F64.nan(), F64.infinity(), 1e300, -5.0)
  expect flaw(Track { ..track.classic, nodes }) == :uneven
  expect flaw(Track { nodes: nodes[..each(0, 1, 3)], posts: [] }) == :uneven
}

test "of many wires that are curled at random, the model finds no fault in those that pass" {
  set_time_limit(120s)
  var rng = random.new(1), passed = 0, looped = 0
  for _ in 0..3000 {
    var bends = List<Bend>()
    for _ in 0..4 {
      if rng.below(3) == 0 {
        bends += small_loop.map(((length, turn)) => (length * (0.5 + rng.float()), turn))
      } else {
        bends.push((30.0 + 120.0 * rng.float(), 200.0 * (rng.float() - 0.5)))
      }
    }

    curled = going_on(bends)
    if flaw(curled) is not none { continue }
    expect faults(curled) == []
    passed += 1
    if inspector.loop_count(curled) > 0 { looped += 1 }
  }

  expect passed > 100 and looped > 50
}

// The sine of the angle at which a loop's strands cross.
fn crossing_sine(nodes: [Vector], one: Loop) -> F64 {
  curve.tangent(nodes, F64(one.enters) + 0.5).cross(curve.tangent(nodes, F64(one.leaves) + 0.5))
}

// The least sag would cross such strands three times. A wider search found this track.
test "a loop's strands can't be dragged until they only graze each other" {
  set_time_limit(120s)
  nodes = drawn_track(54).track.nodes
  expect loops.of(nodes).all(one => crossing_sine(nodes, one) > 0.25)
}
