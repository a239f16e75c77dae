// A marble that's on the wire or in the air, while one step's forces on it are being worked out.
import ./cabinet
import ./curve
import ./marble { Id }
import ./place { Flight, Place, Ride, Side, step_seconds }
import ./plane { Vector, distance, xy }
import ./wire { Wire }

// This is gentler than the Earth's, so that a hand has time to act.
pub const gravity = 640.0

pub const top_speed = 2400.0
const wall_bounce = 0.5

// A marble that's this far clear of its own strand can come down on any other.
const strand_depth = 14.0

pub data Body {
  id: Id,
  side: Side,
  // The center, the wire's normal and the spot that it touches, as the step begins.
  start: Vector,
  normal: Vector,
  along: F64,
  velocity: Vector,
  // How far its center is from the wire when they touch. It's none if they can't in this step.
  standoff: F64?,
  is_clear_of_wire: Bool = false,
  has_struck_bell: Bool = false,
}

pub fn center(wire: Wire, ride: Ride, radius: F64) -> Vector {
  wire.point(ride.along) + curve.normal(wire.nodes, ride.along) * (ride.side.sign * radius)
}

pub fn Body.of(wire: Wire, id: Id, place: Place) -> Body? {
  match place {
    :wire(ride) => riding(wire, id, ride)
    :air(flight) => flying(wire, id, flight)
    else => none
  }
}

fn riding(wire: Wire, id: Id, ride: Ride) -> Body {
  Body {
    id,
    side: ride.side,
    start: center(wire, ride, marble.radius(id)),
    normal: curve.normal(wire.nodes, ride.along) * ride.side.sign,
    along: ride.along,
    velocity: ride.velocity,
    standoff: marble.radius(id),
  }
}

fn flying(wire: Wire, id: Id, flight: Flight) -> Body {
  radius = marble.radius(id)
  along = landing_spot(wire, flight, radius)
  normal = curve.normal(wire.nodes, along)
  offset = flight.position - wire.point(along)
  side = if offset.dot(normal) >= 0.0 { Side.running } else { Side.back }
  is_clear_of_wire = offset.length() > radius + strand_depth
  can_land = not is_clear_of_wire
    and curve.start < along < wire.end()
    and not is_beneath(wire, flight.position, along.to_int_clamped())
  Body {
    id,
    side,
    start: flight.position,
    normal: normal * side.sign,
    along,
    velocity: flight.velocity,
    // One that overlaps the wire already is stopped where it is, rather than shot out.
    standoff: if can_land { min(offset.dot(normal).abs(), radius) } else { none },
    is_clear_of_wire,
  }
}

// Where a loop crosses itself, one strand is really in front of the other. So a marble that hops
// stays with its own strand, and one that's tossed goes past the underside of any. Otherwise it
// would be wedged under the crossing, and squeezed through the strand below.
fn landing_spot(wire: Wire, flight: Flight, radius: F64) -> F64 {
  here = flight.position
  is_hop = distance(here, wire.point(flight.near)) <= radius + strand_depth
  if is_hop and not is_beneath(wire, here, flight.near.to_int_clamped()) { return flight.near }
  curve.nearest_where(wire.nodes, here, node => not is_beneath(wire, here, node))
}

fn is_beneath(wire: Wire, position: Vector, node: Int) -> Bool {
  link = wire.nodes[node + 1] - wire.nodes[node]
  link.x > 0.0 and link.cross(position - wire.nodes[node]) > 0.0
}

// Where the step would end at the present velocity.
pub fn Body.end(self) -> Vector { @start + @velocity * step_seconds }

pub fn Body.shove(edit self, impulse: Vector) { @velocity += impulse / marble.mass(@id) }

pub fn Body.fall(edit self) {
  @velocity += (xy(0.0, gravity) - @velocity * marble.drag(@id)) * step_seconds
  @velocity = plane.limited(@velocity, top_speed)
}

// Returns the speed at which it hit something fixed, which faces along `facing`.
pub fn Body.bounce(edit self, facing: Vector, bounciness: F64) -> F64 {
  speed = max(-@velocity.dot(facing), 0.0)
  @velocity += facing * (speed * (1.0 + bounciness))
  speed
}

pub fn Body.bounce_off_cabinet(edit self) {
  radius = marble.radius(@id)
  if @start.x < radius { _ = @bounce(xy(1.0, 0.0), wall_bounce) }
  if @start.x > cabinet.width - radius { _ = @bounce(xy(-1.0, 0.0), wall_bounce) }
  if @start.y < radius { _ = @bounce(xy(0.0, 1.0), wall_bounce) }
}
