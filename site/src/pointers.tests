// Rough play: two hands yank whatever they can reach, while every step is watched for the things
// that a person must never see.
import random
import ./cabinet
import ./place { steps_a_second }
import ./plane { xy }
import ./track { BuiltIn, Track }
import ./testing/referee { is_under_wire }
import ./testing/scenes { run }

// Takes a step, and says what went wrong in it.
fn watch_step(edit sculpture: Sculpture) -> Text? {
  before = copy sculpture.marbles.places
  was_at = List.filled_by(marble.count, id => sculpture.position(id))
  was_over =
    List.filled_by(marble.count, id => before[id] is :air(_) and not is_under_wire(sculpture, id))
  sculpture.step()
  places = sculpture.marbles.places
  now_at = List.filled_by(marble.count, id => sculpture.position(id))
  for id, at in now_at {
    if not (-100.0 < at.x < cabinet.width + 100.0 and -100.0 < at.y < cabinet.height) {
      return "marble {id} is out of the cabinet"
    }

    if distance(at, was_at[id]) > 2.0 * marble.radius(id) { return "marble {id} jumped" }
    if was_over[id] and places[id] is :air(flight) and is_under_wire(sculpture, id) {
      is_mid_wire = 3.0 < flight.near < sculpture.wire.end() - 2.0
      if is_mid_wire and distance(at, sculpture.wire.point(flight.near)) < 5.0 {
        return "marble {id} fell through the wire at {flight.near}"
      }
    }
  }

  none
}

// A marble can arrive overlapping another, from the hand or from the other strand of a crossing. So
// this counts the steps for which each has been sunk into the one ahead of it.
fn count_overlaps(sculpture: Sculpture, edit steps: [Int]) {
  places = sculpture.marbles.places
  for id in 0..marble.count {
    var is_sunk = false
    for other in 0..marble.count {
      if places[id] is :wire(a) and places[other] is :wire(b) and 0.0 < b.along - a.along < 4.0 {
        apart = distance(sculpture.position(id), sculpture.position(other))
        if apart < marble.radius(id) + marble.radius(other) - 3.0 { is_sunk = true }
      }
    }

    steps[id] = if is_sunk { steps[id] + 1 } else { 0 }
  }
}

fn rough_play(track: Track, seed: Int) -> Text? {
  var rng = random.new(u64(seed)), sculpture = Sculpture(track), hands = Pointers()
  var overlaps = [0; marble.count]
  for _ in 0..100 {
    pointer = rng.below(2)
    anywhere = xy(rng.float() * cabinet.width, rng.float() * 580.0)
    match rng.below(6) {
      0 | 1 => {
        at = match rng.below(4) {
          0 => sculpture.wire.knob(rng.below(track.posts.size))
          1 => sculpture.position(rng.below(marble.count))
          else => sculpture.wire.nodes[rng.below(sculpture.wire.nodes.size)]
        }

        if target_at(sculpture, at, 30.0) is some(target) {
          hands.press(edit sculpture, pointer, at, target)
        }
      }
      2 | 3 => hands.move(edit sculpture, pointer, anywhere)
      4 => _ = hands.release(edit sculpture, pointer)
      else => _ = sculpture.marbles.send()
    }

    for _ in 0..rng.below(steps_a_second / 2) {
      hands.step(edit sculpture)
      if watch_step(edit sculpture) is some(fault) { return fault }
      count_overlaps(sculpture, edit overlaps)
      if overlaps.any(steps => steps > steps_a_second / 4) { return "two marbles have merged" }
    }
  }

  for pointer in 0..2 { _ = hands.release(edit sculpture, pointer) }
  run(edit sculpture, 30.0)
  for id in 0..marble.count {
    if is_stranded(sculpture, id) { return "marble {id} is stranded" }
  }

  none
}

// A marble ends up in the tray, on the wire, or heaped on others in a crowded valley.
fn is_stranded(sculpture: Sculpture, id: Id) -> Bool {
  if sculpture.marbles.places[id] is :tray(_) | :wire(_) { return false }
  :air(flight) = sculpture.marbles.places[id] else return true
  if distance(flight.position, sculpture.wire.point(flight.near)) < 40.0 { return false }
  for other in 0..marble.count {
    is_riding = sculpture.marbles.places[other] is :wire(_)
    if is_riding and distance(flight.position, sculpture.position(other)) < 60.0 { return false }
  }

  true
}

test "in rough play no marble jumps, merges, falls through or is stranded" {
  set_time_limit(120s)
  expect rough_play(each(BuiltIn.all).track, each(0..3)) is none
}

test "a wire that's crumpled into a corner doesn't fire a marble across the cabinet" {
  set_time_limit(120s)
  (which, seed) = each((BuiltIn.camelback, 4), (BuiltIn.camelback, 16), (BuiltIn.twins, 22))
  expect rough_play(which.track, seed) is none
}

// Two fingers take the wire at these nodes, and drag it while the opening four come through.
// None of them should come to the floor from between the ends of the wire.
fn pinched(which: BuiltIn, left: (Int, Vector), right: (Int, Vector)) -> Text? {
  var sculpture = Sculpture(which.track), hands = Pointers()
  for finger, (node, drag) in [left, right] {
    at = sculpture.wire.nodes[node]
    hands.press(edit sculpture, finger, at, :wire(node))
    hands.move(edit sculpture, finger, at + drag)
  }

  for _ in 0..5 * steps_a_second {
    hands.step(edit sculpture)
    sculpture.step()
    for id, here in sculpture.marbles.places {
      if here is :floor(roll) and 200.0 < roll.from_x < 1100.0 { return "marble {id} fell" }
    }
  }

  none
}

test "marbles don't fall through a valley that two fingers have pinched" {
  expect pinched(:classic, (58, xy(90.0, 0.0)), (68, xy(-90.0, 0.0))) is none
}

test "marbles don't fall through the wire, wherever and however it's pinched on their way down" {
  set_time_limit(120s)
  (node, apart) = (4 * each(8..=15), each(6, 10))
  (left, right) = each(
    (xy(90.0, 0.0), xy(-90.0, 0.0)),
    (xy(60.0, 60.0), xy(-60.0, -60.0)),
    (xy(60.0, 60.0), xy(-90.0, 0.0)),
  )
  expect pinched(each(BuiltIn.all), (node, left), (node + apart, right)) is none
}
