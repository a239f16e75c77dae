// How a marble counts toward the score. Its place doesn't tell, since to the physics a marble that
// lies on a heap is in the air.
import ./curve
import ./marble { Id }
import ./plane { distance }
import ./sculpture { Sculpture }

// A marble has been tossed once there's this much air between it and the wire.
const toss_height = 40.0

// Marbles in a heap jostle, so they touch if the gap is less than this.
const touching_gap = 1.0

// A marble that goes over another any faster than this flies off it.
const glancing_speed = 120.0

// A marble has one standing at a time, so it can't be both on and tossed.
pub type Standing = on | tossed | neither

pub fn Standing.of(sculpture: Sculpture, id: Id) -> Standing {
  spec places = sculpture.marbles.places
  claim if places[id] is :wire(_) { result == :on }
  claim if places[id] is :tray(_) | :lift(_) | :hand(_) | :floor(_) { result == :neither }

  // Marbles that are all in the air can't hold each other up.
  claim if result == :on { places.any(place => place is :wire(_)) }

  if is_carried(sculpture, id) { return :on }
  :air(flight) = sculpture.marbles.places[id] else return :neither

  // It's quickest to try the spot that it would land on, but it may be passing a nearer strand.
  is_tossed = is_well_clear(sculpture, id, flight.near)
    and is_well_clear(sculpture, id, curve.nearest(sculpture.wire.nodes, flight.position))
  if is_tossed { :tossed } else { :neither }
}

fn is_well_clear(sculpture: Sculpture, id: Id, along: F64) -> Bool {
  distance(sculpture.position(id), sculpture.wire.point(along)) - marble.radius(id) > toss_height
}

// Whether the wire carries the marble, directly or through others. Each call goes to a lower
// marble, so it ends.
fn is_carried(sculpture: Sculpture, id: Id) -> Bool {
  spec places = sculpture.marbles.places
  claim if places[id] is not :air(_) { result == (places[id] is :wire(_)) }
  claim if result { places.any(place => place is :wire(_)) }

  here = sculpture.marbles.places[id]
  if here is not :air(_) { return here is :wire(_) }
  for other in 0..marble.count {
    if lies_on(sculpture, id, other) and is_carried(sculpture, other) { return true }
  }

  false
}

fn lies_on(sculpture: Sculpture, upper: Id, lower: Id) -> Bool {
  upper_velocity = sculpture.marbles.places[upper].velocity() else return false
  lower_velocity = sculpture.marbles.places[lower].velocity() else return false
  if distance(upper_velocity, lower_velocity) > glancing_speed { return false }
  (top, bottom) = (sculpture.position(upper), sculpture.position(lower))
  gap = distance(top, bottom) - marble.radius(upper) - marble.radius(lower)
  top.y < bottom.y and gap < touching_gap
}
