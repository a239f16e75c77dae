// Where each marble is, and the only ways in which that can change. The physics proposes moves, and
// the code here decides what comes of them, so its claims hold whatever the physics says.
import ./cabinet
import ./marble { Id }
import ./place { Flight, Place, Ride, Roll, Side, steps_a_second }
import ./plane { Vector, xy }

const tray_step = 300.0 / F64(steps_a_second)
const lift_step = 0.7 / F64(steps_a_second)
const lift_spacing = 0.28
const out_of_spout = Flight { position: cabinet.spout, velocity: xy(70.0, 0.0), near: 0.0 }

// What one step would do to a marble that's on the wire or in the air.
pub data Move {
  // The force with which the wire has to push, for the marble to end the step touching it. It's
  // negative if the wire would have to pull.
  push: F64 = -1.0,
  side: Side = :running,
  along: F64 = 0.0,
  position: Vector = plane.zero,
  velocity: Vector = plane.zero,
}

pub type Moves = [Move; marble.count]

// Each marble has exactly one place, so none can be lost or doubled.
pub type Places = [Place; marble.count]

pub type Marbles { pub readonly places: Places }
  // Only a step moves a loose marble. This covers any method that's added later, too.
  claim every method except [step] { spares_the_loose(old @places, @places) }

pub fn Marbles.new(places: Places) -> Marbles { Marbles { places } }

// Any two marbles that have stayed on the wire are in the order that they were in.
pub spec fn keeps_order(before: Places, after: Places) -> Bool {
  every a in 0..marble.count {
    every b in 0..marble.count {
      if are_in_order(before[a], before[b]) and after[a] is :wire(_) and after[b] is :wire(_) {
        are_in_order(after[a], after[b])
      }
    }
  }
}

// This is apart from Place.is_behind, which the code uses, so that one slip can't change both.
spec fn are_in_order(first: Place, second: Place) -> Bool {
  first is :wire(rear)
    and second is :wire(front)
    and rear.side == front.side
    and front.along > rear.along
}

// A marble on the wire takes to the air if the wire would have to pull it, and otherwise stays on.
pub spec fn leaves_only_if_pulled(before: Place, move: Move, after: Place) -> Bool {
  if before is :wire(_) {
    if move.push < 0.0 { after is :air(_) } else { after is :wire(_) }
  }
}

// A marble that stays on keeps its side. It goes where the physics says, or else waits where it is.
pub spec fn rolls_or_waits(before: Place, move: Move, after: Place) -> Bool {
  if before is :wire(was) and after is :wire(now) {
    identical(now, Ride { side: was.side, along: move.along, velocity: move.velocity })
      or identical(now, Ride { ..was, velocity: plane.zero })
  }
}

// The order isn't kept by holding marbles up for nothing. One goes where the physics says, if
// that's clear of where each other rider on its side is, and of where that one is going.
pub spec fn rolls_if_clear(before: Places, moves: Moves, id: Id, after: Place) -> Bool {
  if before[id] is :wire(was) and after is :wire(now) {
    to = moves[id].along
    is_clear = every other in 0..marble.count {
      if other != id and before[other] is :wire(ride) and ride.side == was.side {
        is_beyond(ride.along, was.along, to) and is_beyond(moves[other].along, was.along, to)
      } else if before[other] is :air(_) and moves[other].push > 0.0 {
        is_beyond(moves[other].along, was.along, to)
      }
    }

    if is_clear {
      identical(now.along, to) and identical(now.velocity, moves[id].velocity)
    }
  }
}

spec fn is_beyond(spot: F64, from: F64, to: F64) -> Bool {
  (spot < from and spot < to) or (spot > from and spot > to)
}

// A flying marble lands just when the wire pushes it. Otherwise it goes where the physics says,
// until it reaches the floor.
pub spec fn flies_until_it_lands(id: Id, before: Place, move: Move, after: Place) -> Bool {
  if before is :air(_) {
    if move.push > 0.0 {
      after is :wire(ride) and ride.side == move.side and identical(ride.along, move.along)
    } else if move.position.y < cabinet.floor_at(move.position.x) - marble.radius(id) {
      after is :air(flight) and identical(flight.position, move.position)
    } else {
      after is :floor(_)
    }
  }
}

// By itself, no marble leaves the tray or a hand or gets into a hand, and the lift only lets one
// out at its spout.
pub spec fn waits_for_a_player(before: Place, after: Place) -> Bool {
  match before {
    :tray(_) => after is :tray(_)
    :hand(_) => identical(after, before)
    :lift(_) => after is :lift(_) or identical(after, Place.air(out_of_spout))
    else => after is not :hand(_)
  }
}

// A marble on the floor counts down its steps, and is in the tray after the last.
pub spec fn heads_home(before: Place, after: Place) -> Bool {
  if before is :floor(roll) {
    if roll.steps_left == 0 {
      after is :tray(_)
    } else {
      after is :floor(next) and next.steps_left == roll.steps_left - 1
    }
  }
}

// Takes every marble one step on.
pub fn Marbles.step(edit self, moves: Moves) {
  claim keeps_order(old @places, @places)
  claim every id in 0..marble.count {
    leaves_only_if_pulled(old @places[id], moves[id], @places[id])
  }

  claim every id in 0..marble.count { rolls_or_waits(old @places[id], moves[id], @places[id]) }
  claim every id in 0..marble.count { rolls_if_clear(old @places, moves, id, @places[id]) }
  claim every id in 0..marble.count { heads_home(old @places[id], @places[id]) }
  claim every id in 0..marble.count { waits_for_a_player(old @places[id], @places[id]) }
  claim every id in 0..marble.count {
    flies_until_it_lands(id, old @places[id], moves[id], @places[id])
  }

  for id in 0..marble.count {
    invariant every done in 0..id {
      if old @places[done] is not :wire(_) and @places[done] is :wire(landed) {
        old @places[done] is :air(_)
          and moves[done].push > 0.0
          and identical(landed.along, moves[done].along)
      }
    }

    @places[id] = @next_place(id, moves[id])
  }
}

fn Marbles.next_place(self, id: Id, move: Move) -> Place {
  match @places[id] {
    :wire(_) if move.push < 0.0 => :air(flight_of(move))
    :wire(ride) => :wire(@ride_on(ride, move))
    :air(_) => fly_on(id, move)
    :floor(roll) if roll.steps_left == 0 => :tray(cabinet.tray_entrance)
    :floor(roll) => :floor(Roll { ..roll, steps_left: roll.steps_left - 1 })
    :tray(from_gate) => :tray(@close_up(id, from_gate))
    :lift(progress) if progress >= 1.0 => :air(out_of_spout)
    :lift(progress) => :lift(progress + lift_step)
    :hand(position) => :hand(position)
  }
}

fn flight_of(move: Move) -> Flight {
  Flight { position: move.position, velocity: move.velocity, near: move.along }
}

// Collisions keep marbles apart. Should one ever be driven past another, it waits where it is.
fn Marbles.ride_on(self, ride: Ride, move: Move) -> Ride {
  moved = Ride { ..ride, along: move.along, velocity: move.velocity }
  (from, to) = (Place.wire(ride), Place.wire(moved))
  would_pass = @places.any(
    other => (from.is_behind(other) and not to.is_behind(other))
      or (other.is_behind(from) and not other.is_behind(to))
  )
  if would_pass { Ride { ..ride, velocity: plane.zero } } else { moved }
}

fn fly_on(id: Id, move: Move) -> Place {
  if move.push > 0.0 {
    return :wire(Ride { side: move.side, along: move.along, velocity: move.velocity })
  }

  (x, y) = (move.position.x, move.position.y)
  if y < cabinet.floor_at(x) - marble.radius(id) { return :air(flight_of(move)) }
  :floor(Roll { from_x: x, steps_left: cabinet.steps_to_drain(x) })
}

// A marble in the tray rolls toward the gate until it touches the one in front, and backs up if one
// is put in there.
fn Marbles.close_up(self, id: Id, from_gate: F64) -> F64 {
  var next = max(from_gate - tray_step, 0.0)
  for other in 0..marble.count {
    :tray(ahead) = @places[other] else continue
    if ahead < from_gate or (ahead == from_gate and other < id) {
      next = max(next, ahead + marble.radius(other) + marble.radius(id))
    }
  }

  min(next, min(from_gate + tray_step, cabinet.tray_entrance))
}

// No marble that's on the wire, in the air or on the floor has been moved.
spec fn spares_the_loose(before: Places, after: Places) -> Bool {
  every id in 0..marble.count {
    if before[id] is :wire(_) | :air(_) | :floor(_) { identical(after[id], before[id]) }
  }
}

// Starts the marble at the gate up the lift. Returns false if there's none, or no room for it yet.
pub fn Marbles.send(edit self) -> Bool {
  if @places.any(place => place is :lift(progress) and progress < lift_spacing) { return false }
  id = @places.find_where(place => place is :tray(from_gate) and from_gate <= 0.0) else return false
  @places[id] = :lift(0.0)
  true
}

// Only a marble in the tray can be picked up, since nothing may take one off the wire.
pub fn Marbles.carry(edit self, id: Id, to: Vector) {
  if @places[id] is :tray(_) | :hand(_) { @places[id] = :hand(to) }
}

pub fn Marbles.drop(edit self, id: Id) {
  claim @places[id] is not :hand(_)

  :hand(position) = @places[id] else return
  @places[id] = if position.y > cabinet.floor_at(position.x) and position.x < cabinet.drain.x {
    :tray(max(position.x - cabinet.gate.x, 0.0))
  } else {
    :air(Flight { position, velocity: plane.zero, near: 0.0 })
  }
}

pub fn Marbles.in_tray(self) -> Int { @places.count(place => place is :tray(_)) }
