import random
import ./place { steps_a_second }
import ./sculpture { Sculpture }
import ./soundness { built_in }
import ./track { BuiltIn }
import ./testing/bender { pulled, without_loops }
import ./testing/inspector { faults, loop_count }
import ./testing/landmarks { valley }

// Whether the opening steel marble is counted over the loop, and then rolls out past its crossing.
// A glass one that runs into it can lose its speed and fall.
fn leader_gets_round(shape: SoundTrack) -> Bool {
  var sculpture = Sculpture(shape.track), has_looped = false
  beyond = F64(first_loop(shape).leaves + 4)
  for _ in 0..6 * steps_a_second {
    sculpture.step()
    if sculpture.happenings.has(:looped(0)) { has_looped = true }
    if sculpture.marbles.places[0] is :wire(ride) and ride.along > beyond { return has_looped }
  }

  false
}

fn first_loop(shape: SoundTrack) -> Loop { loops.of(shape.track.nodes)[0] }

fn loop_height(shape: SoundTrack) -> F64 {
  one = first_loop(shape)
  one.crossing.y - (shape.track.nodes[one.enters..one.leaves].map(node => node.y).min() else 0.0)
}

test "every built-in loop can be removed, which leaves the rest of the wire where it was" {
  start = built_in(each(BuiltIn.all))
  bare = without_loops(start)
  expect faults(bare.track) == [] and loop_count(bare.track) == 0
  expect distance(bare.track.nodes[30], start.track.nodes[30]) < 0.001
  expect distance(bare.track.nodes[bare.track.posts[3]], start.track.nodes[start.track.posts[3]])
    < 0.001
}

test "a loop goes where it's asked for, on a slope, in a valley or on a hill" {
  bare = without_loops(built_in(:classic))
  node = each(25..100)
  looped = with_loop_at(bare, node) else panic("it was refused")
  expect faults(looped.track) == [] and loop_count(looped.track) == 1
  expect distance(first_loop(looped).crossing, bare.track.nodes[node]) < 45.0
}

test "the first marble gets round a loop that's added at Big Dipper's lowest point" {
  bare = without_loops(built_in(:classic))
  lowest = curve.nearest(bare.track.nodes, xy(valley.x, 700.0)).round().to_int_clamped()
  looped = with_loop_at(bare, lowest + each(-2..=2)) else panic("it was refused")
  expect leader_gets_round(looped)
}

test "a loop is refused at the lift, at the bell, in another loop and after the third" {
  expect with_loop_at(built_in(:classic), each(1, 4, 66, 80, 142)) is none
  three = with_loop_at(built_in(:twins), 140) else panic("it was refused")
  expect faults(three.track) == [] and loop_count(three.track) == 3
  expect with_loop_at(built_in(:twins), 20) is not none and with_loop_at(three, 20) is none
}

test "a loop fits in a valley that has been dragged down to the floor" {
  low = pulled(without_loops(built_in(:classic)), 75, xy(0.0, 400.0))
  expect with_loop_at(
    low,
    curve.nearest(low.track.nodes, xy(valley.x, 700.0)).round().to_int_clamped(),
  ) is not none
}

test "a loop grows or shrinks a step at a time, until there's no room" {
  is_larger = each(true, false)
  var shape = built_in(:classic), steps = 0
  while with_loop_resized(shape, first_loop(shape), is_larger) is some(next) {
    expect (loop_height(next) / loop_height(shape)).is_near(
      if is_larger { 1.12 } else { 0.89 },
      0.02,
    )
    expect faults(next.track) == [] and loop_count(next.track) == 1
    (shape, steps) = (next, steps + 1)
  }

  expect 3 <= steps < 12
  if not is_larger { expect leader_gets_round(shape) }
}

test "whatever is done on the workbench, the track stays sound, and any loop can be removed" {
  set_time_limit(120s)
  seed = each(0..12)
  var rng = random.new(u64(seed)), shape = built_in(BuiltIn.all[seed % 3])
  for _ in 0..60 {
    shape = bender.changed(shape, edit rng)
    expect faults(shape.track) == []
    for one in loops.of(shape.track.nodes) { expect without_loop(shape, one) is not none }
  }
}
