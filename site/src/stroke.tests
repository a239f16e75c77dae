import ./body
import ./marble
import ./place { steps_a_second }
import ./plane { distance }
import ./track { BuiltIn }
import ./testing/landmarks { valley_node }
import ./testing/scenes { run, with_riders }

fn four_from(along: F64) -> Sculpture {
  with_riders(track.classic, [
    (0, along, 0.0),
    (1, along + 2.2, 0.0),
    (2, along + 4.0, 0.0),
    (3, along + 5.8, 0.0),
  ])
}

// How high the four could climb, on average.
fn energy(sculpture: Sculpture) -> F64 {
  var total = 0.0, mass = 0.0
  for id in 0..4 {
    velocity = sculpture.marbles.places[id].velocity() else panic("it has fallen off")
    climb = velocity.length_squared() / (2.0 * body.gravity)
    total += marble.mass(id) * (climb - sculpture.position(id).y)
    mass += marble.mass(id)
  }

  total / mass
}

fn play(edit sculpture: Sculpture, chosen: Stroke?) -> Int {
  var stroke = copy (chosen else panic("no stroke was chosen")), steps = 0
  while stroke.step(edit sculpture) {
    sculpture.step()
    steps += 1
  }

  steps
}

fn gain_from_pump(sculpture: Sculpture) -> F64 {
  var pumped = copy sculpture, left_alone = copy sculpture
  for _ in 0..play(edit pumped, pump(sculpture)) { left_alone.step() }
  energy(pumped) - energy(left_alone)
}

test "a pump on the cue adds speed, and one that's far too early takes some away" {
  var sculpture = four_from(each(115.0, 118.0, 121.0))
  expect gain_from_pump(sculpture) < 0.0
  while timely_pump(sculpture) is none { sculpture.step() }
  expect Procession.of(sculpture)?.valley == valley_node
  expect gain_from_pump(sculpture) > 15.0
}

test "a pluck tosses the whole procession into the air" {
  var sculpture = four_from(102.0)
  run(edit sculpture, 5.0)
  _ = play(edit sculpture, pluck(sculpture))
  run(edit sculpture, 0.6)
  for id in 0..4 {
    expect sculpture.marbles.places[id] is :air(flight) and flight.position.y < 430.0
  }
}

test "pumping gets stalled marbles going again" {
  var sculpture = four_from(102.0)
  run(edit sculpture, 20.0)
  at_rest = energy(sculpture)
  expect pump(sculpture)?.kind == :rock
  var steps = 0
  while steps < 15 * steps_a_second {
    if timely_pump(sculpture) is some(next) { steps += play(edit sculpture, next) }
    sculpture.step()
    steps += 1
  }

  expect energy(sculpture) > at_rest + 60.0
}

test "there's nothing to pump or pluck on an empty wire" {
  sculpture = with_riders(track.classic, [])
  expect pump(sculpture) is none and pluck(sculpture) is none
}

// The most that any part of the wire jumps between two frames, until the stroke lets go.
fn widest_jump(take sculpture: Sculpture, chosen: Stroke?) -> F64 {
  var stroke = copy (chosen else panic("no stroke was chosen")), widest = 0.0
  loop {
    drawn = copy sculpture.wire.nodes
    for _ in 0..steps_a_second / 60 {
      if not stroke.step(edit sculpture) { return widest }
      sculpture.step()
    }

    for i, node in sculpture.wire.nodes { widest = max(widest, distance(node, drawn[i])) }
  }
}

// A pluck draws the wire 92 in all, and takes some forty frames over it.
const thrashing_jump = 30.0

test "a pluck doesn't thrash the wire when the marbles are on both sides of the loop" {
  var sculpture = Sculpture(track.classic)
  run(edit sculpture, 11.5)
  expect widest_jump(sculpture, pluck(sculpture)) < thrashing_jump
}

test "no button thrashes the wire, whenever it's pressed, with four marbles out or all of them" {
  set_time_limit(120s)
  (which, is_sending) = (each(BuiltIn.all), each(false, true))
  var sculpture = Sculpture(which.track), thrashed = List<(Int, Kind)>()
  for half_seconds in 1..=24 {
    for _ in 0..steps_a_second / 2 {
      if is_sending { _ = sculpture.marbles.send() }
      sculpture.step()
    }

    for chosen in [pump(sculpture), pluck(sculpture)] {
      stroke = chosen else panic("no stroke was chosen")
      if widest_jump(sculpture, stroke) >= thrashing_jump {
        thrashed.push((half_seconds, stroke.kind))
      }
    }
  }

  expect thrashed == []
}
