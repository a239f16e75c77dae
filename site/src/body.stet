// A marble that's on the wire or in the air, while one step's forces on it are being worked out.
import ./cabinet
import ./curve
import ./marble { Id }
import ./place { Flight, Place, Ride, Side, step_seconds }
import ./plane { Vector, distance, xy }
import ./spot { Spot, approaches }
import ./strand
import ./wire { Wire }

// This is gentler than the Earth's, so that a hand has time to act.
pub const gravity = 640.0

pub const top_speed = 2400.0
const wall_bounce = 0.5

// A marble that's this far clear of its own strand can come down on any other.
const strand_depth = 14.0

// A marble that overlaps the wire's back by this much hasn't just come down on it.
const partway_past = 3.0

pub data Body {
  id: Id,
  side: Side,
  // The center, the wire's normal and the spot that it touches, as the step begins.
  start: Vector,
  normal: Vector,
  along: F64,
  velocity: Vector,
  // How far its center is from the wire when they touch. It's none if they can't in this step.
  standoff: F64?,
  is_clear_of_wire: Bool = false,
  has_struck_bell: Bool = false,
}

pub fn center(wire: Wire, ride: Ride, radius: F64) -> Vector {
  wire.point(ride.along) + curve.normal(wire.nodes, ride.along) * (ride.side.sign * radius)
}

pub fn Body.of(wire: Wire, id: Id, place: Place) -> Body? {
  match place {
    :wire(ride) => riding(wire, id, ride)
    :air(flight) => flying(wire, id, flight)
    else => none
  }
}

fn riding(wire: Wire, id: Id, ride: Ride) -> Body {
  Body {
    id,
    side: ride.side,
    start: center(wire, ride, marble.radius(id)),
    normal: curve.normal(wire.nodes, ride.along) * ride.side.sign,
    along: ride.along,
    velocity: ride.velocity,
    standoff: marble.radius(id),
  }
}

fn flying(wire: Wire, id: Id, flight: Flight) -> Body {
  radius = marble.radius(id)
  landing = landing_spot(wire, flight, radius)
  spot = landing else Spot(wire, curve.nearest(wire.nodes, flight.position), flight.position)
  is_clear_of_wire = spot.distance > radius + strand_depth
  can_land = landing is not none and not is_clear_of_wire and wire.spans(spot.along)
  Body {
    id,
    side: spot.side,
    start: flight.position,
    normal: spot.normal,
    along: spot.along,
    velocity: flight.velocity,
    // One that overlaps the wire already is stopped where it is, rather than shot out.
    standoff: if can_land { min(spot.height, radius) } else { none },
    is_clear_of_wire,
  }
}

fn is_hop(spot: Spot, radius: F64) -> Bool {
  spot.side == :running and spot.distance <= radius + strand_depth
}

// A marble goes past the wire's underside. Once it's partway, it goes on, however the wire turns.
fn goes_past(spot: Spot, radius: F64) -> Bool {
  spot.side == :back and (spot.normal.y > 0.0 or spot.height < radius - partway_past)
}

// Where a loop crosses itself, one strand is really in front of the other. So a marble that hops
// stays with its own strand, and one that's tossed takes a running side before a loop's back.
// Otherwise it would be wedged under the crossing.
fn landing_spot(wire: Wire, flight: Flight, radius: F64) -> Spot? {
  last = Spot(wire, flight.near, flight.position)
  if is_hop(last, radius) { return last }
  approaches(wire, flight.position, curve.start, wire.end())
    .filter(spot => not goes_past(spot, radius))
    .min_by(spot => (not is_hop(spot, radius), spot.distance))
}

// A second spot that the marble could be pressed against. That's the far wall of a corner or, if
// it's on a loop's back, the strand below.
pub fn Body.prop(self, wire: Wire) -> Spot? {
  if @standoff is none { return none }
  (from, to) = if @side == :back { (curve.start, wire.end()) } else { strand.around(wire, @along) }
  reach = marble.radius(@id) + strand_depth
  behind = approaches(wire, @start, from, @along - 1.0, within: reach)
  ahead = approaches(wire, @start, @along + 1.0, to, within: reach)
  (behind + ahead)
    .filter(spot => is_hop(spot, marble.radius(@id)) and wire.spans(spot.along))
    .filter(spot => not spot.along.is_near(@along, 1.0))
    .min_by(spot => spot.distance)
}

// Where the step would end at the present velocity.
pub fn Body.end(self) -> Vector { @start + @velocity * step_seconds }

pub fn Body.shove(edit self, impulse: Vector) { @velocity += impulse / marble.mass(@id) }

pub fn Body.fall(edit self) {
  @velocity += (xy(0.0, gravity) - @velocity * marble.drag(@id)) * step_seconds
  @velocity = plane.limited(@velocity, top_speed)
}

// Returns the speed at which it hit something fixed, which faces along `facing`.
pub fn Body.bounce(edit self, facing: Vector, bounciness: F64) -> F64 {
  speed = max(-@velocity.dot(facing), 0.0)
  @velocity += facing * (speed * (1.0 + bounciness))
  speed
}

pub fn Body.bounce_off_cabinet(edit self) {
  radius = marble.radius(@id)
  if @start.x < radius { _ = @bounce(xy(1.0, 0.0), wall_bounce) }
  if @start.x > cabinet.width - radius { _ = @bounce(xy(-1.0, 0.0), wall_bounce) }
  if @start.y < radius { _ = @bounce(xy(0.0, 1.0), wall_bounce) }
}
