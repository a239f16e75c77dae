// The places where a marble can be.
import ./plane { Vector }

// The running side is the top of the hills and the inside of the loops. A tossed marble can also
// come down on the outside of a loop, which is the wire's back.
pub table Side | sign: F64 {
  running      | 1.0
  back         | -1.0
}

// `along` says how far along the wire the marble touches it, counted in the wire's nodes.
pub data Ride { side: Side, along: F64, velocity: Vector }

// `near` is the spot along the wire that the marble would land on next.
pub data Flight { position: Vector, velocity: Vector, near: F64 }

pub const steps_a_second = 960
pub const step_seconds = 1.0 / F64(steps_a_second)

// No marble spends more than three seconds on the floor.
pub const longest_roll = 3 * steps_a_second

pub type RollSteps = Int where 0 <= it < longest_roll

// A fallen marble rolls from `from_x` to the drain in the floor.
pub data Roll { from_x: F64, steps_left: RollSteps }

pub type Place =
  | tray(from_gate: F64)
  | lift(progress: F64)
  | hand(Vector)
  | wire(Ride)
  | air(Flight)
  | floor(Roll)

// It's none unless the marble is on the wire or in the air.
pub fn Place.velocity(self) -> Vector? {
  match self {
    :wire(ride) => ride.velocity
    :air(flight) => flight.velocity
    else => none
  }
}

// Whether both marbles are on the same side of the wire, with this one nearer to its start.
pub fn Place.is_behind(self, other: Place) -> Bool {
  self is :wire(a) and other is :wire(b) and a.side == b.side and a.along < b.along
}
