import random
import ./place { steps_a_second }
import ./plane { distance, xy }
import ./track { BuiltIn }
import ./testing/player { Player }
import ./testing/referee { Seen, see }
import ./testing/scenes { run, with_flyer, with_riders }

// What's scored in the next few seconds alone.
fn watch(take sculpture: Sculpture, seconds: Int) -> Score {
  var score = Score {}
  for _ in 0..seconds * steps_a_second {
    sculpture.step()
    score.record(sculpture)
  }

  score
}

// The score after one glass marble has set off from `along`.
fn score_of(along: F64, speed: F64, seconds: Int) -> Score {
  watch(with_riders(track.classic, [(1, along, speed)]), seconds)
}

test "a loop counts once in either direction, and not if the marble falls short" {
  expect score_of(58.0, 750.0, 2).loops == 1
  expect score_of(108.0, -800.0, 2).loops == 1
  expect score_of(62.0, 450.0, 4).loops == 0
}

test "a marble that's tossed straight up against the top of a loop hasn't looped" {
  expect watch(with_flyer(xy(880.0, 400.0), xy(0.0, -700.0)), 1).loops == 0
}

test "the bell rings once for a marble that reaches it, and not for one that turns back" {
  expect score_of(136.0, 500.0, 1).rings == 1
  expect score_of(136.0, 150.0, 1).rings == 0
}

test "the bell rings once for a marble that flies through it and into the stop" {
  expect watch(with_flyer(xy(1300.0, 180.0), xy(600.0, 0.0)), 1).rings == 1
}

expect Score { loops: 70 }.progress(:loops) == 50

test "on every track the first four marbles loop by themselves, but none reaches the bell" {
  score = watch(Sculpture(each(BuiltIn.all).track), 15)
  expect score.loops >= 4 and score.rings == 0
}

// All twelve are dropped on the wire near `x`, in any order, and left to settle.
fn poured(which: BuiltIn, x: F64, seed: u64) -> Sculpture {
  var rng = random.new(seed), sculpture = with_riders(which.track, [])
  heights = sculpture.wire.nodes.filter(node => node.x.is_near(x, 10.0)).map(node => node.y)
  top = heights.min() else panic("there's no wire there")
  var order = List.filled_by(marble.count, id => id)
  rng.shuffle(edit order)
  for id in order {
    sculpture.carry(id, xy(x - 20.0 + rng.float() * 40.0, top - 90.0))
    sculpture.marbles.drop(id)
    run(edit sculpture, 0.4)
  }

  var calm_steps = 0
  for _ in 0..120 * steps_a_second {
    sculpture.step()
    is_calm = sculpture.marbles.places.all(place => (place.velocity()?.length() else 0.0) < 30.0)
    calm_steps = if is_calm { calm_steps + 1 } else { 0 }
    if calm_steps == steps_a_second { break }
  }

  sculpture
}

test "wherever marbles settle, all that are out are on" {
  set_time_limit(120s)
  spot = each(1..=13)
  sculpture = poured(each(BuiltIn.all), 100.0 * F64(spot), u64(spot))
  expect watch(sculpture, 2).progress(:crowd) == marble.count - sculpture.marbles.in_tray()
}

test "the top of a tall heap is on and not tossed, though it's as high as a toss" {
  sculpture = poured(:classic, 1020.0, 4)
  expect sculpture.marbles.places.any(
    place => place is :air(top) and distance(top.position, sculpture.wire.point(top.near)) > 58.0
  )
  score = watch(sculpture, 2)
  expect (score.progress(:crowd), score.best_toss) == (12, 0)
}

// The length of wire that a marble has run along, without once being higher than some clearance.
data Run { first: F64, last: F64, at: F64 }

fn extended(so_far: Run?, marble_now: Seen?, clearance: F64) -> Run? {
  seen = try marble_now
  if seen.side == :back or seen.clearance() > clearance { return none }
  Run {
    first: min(so_far?.first else seen.along, seen.along),
    last: max(so_far?.last else seen.along, seen.along),
    at: seen.along,
  }
}

// If the run's latest step has taken it over the top of a loop, how many nodes it came to get
// there.
fn climb_to_top(sculpture: Sculpture, before: Run?, after: Run?) -> F64? {
  (was, now) = (try before, try after)
  node = max(was.at, now.at).floor()
  if min(was.at, now.at) >= node or not sculpture.wire.is_loop_top(node.to_int_clamped()) {
    return none
  }

  if was.at < now.at { node - was.first } else { was.last - node }
}

// A loop's upper half reaches from 4 to 8 nodes to each side of its top.
test "in drawn games, a loop counts just when a marble has run up its side and over its top" {
  set_time_limit(120s)
  var sculpture = Sculpture(each(BuiltIn.all).track), player = Player(each(0..4)), loops = 0
  var low_runs: [Run?; marble.count] = [none; marble.count], rough_runs = copy low_runs
  for _ in 0..20 * steps_a_second {
    player.step(edit sculpture)
    sculpture.step()
    for id in 0..marble.count {
      seen = see(sculpture, id)
      (low, rough) = (extended(low_runs[id], seen, 8.0), extended(rough_runs[id], seen, 20.0))
      climb = climb_to_top(sculpture, rough_runs[id], rough)
      if sculpture.happenings.has(:looped(id)) {
        expect (climb else 0.0) >= 4.0
        loops += 1
      } else {
        expect (climb_to_top(sculpture, low_runs[id], low) else 0.0) < 9.0
      }

      // A run starts again at each top.
      (low_runs[id], rough_runs[id]) = if climb is none { (low, rough) } else { (none, none) }
    }
  }

  expect loops > 0
}

// Nothing that has struck the bell can go away and come back in this many steps.
const one_blow = steps_a_second / 10

// What went wrong with the bell in the next two seconds, if anything did.
fn bell_fault(take sculpture: Sculpture) -> Text? {
  var last_near = [-one_blow; marble.count], rings = List<Int>(), has_gone_in = false
  for step in 0..2 * steps_a_second {
    sculpture.step()
    for id in 0..marble.count {
      away = distance(sculpture.position(id), sculpture.wire.bell())
      if away < 60.0 { last_near[id] = step }
      if away < 25.0 { has_gone_in = true }
    }

    for _ in 0..sculpture.happenings.count(happening => happening is :rang) {
      rings.push(step)
      blows = rings.count(rung => rung > step - one_blow)
      strikers = last_near.count(near => near > step - one_blow)
      if blows > strikers { return "it rang {blows} times for {strikers} marbles" }
    }
  }

  if has_gone_in and rings.is_empty() {
    "it was silent for a marble that went into it"
  } else {
    none
  }
}

test "however a marble is thrown at the bell, it rings once for each blow" {
  set_time_limit(120s)
  (which, id) = (each(BuiltIn.all), each(0, 1))
  bell = Sculpture(which.track).wire.bell()
  for height in -60..=60 by 15 {
    for speed in [200.0, 400.0, 600.0, 900.0] {
      from = bell + xy(-90.0, F64(height))
      flying = with_flyer(from, xy(speed, -60.0), id: id, over: which.track)
      expect (height, speed, bell_fault(flying)) == (height, speed, none)
    }
  }
}

test "however a row of marbles rolls into the bell, it rings once for each blow" {
  track = each(BuiltIn.all).track
  (front, speed) = (Sculpture(track).wire.end() - 8.0, each(500.0, 700.0, 900.0))
  (first, second) = each((0, 1), (1, 0), (1, 2))
  expect bell_fault(with_riders(track, [(first, front, speed), (second, front - 2.2, speed)]))
    is none
}
