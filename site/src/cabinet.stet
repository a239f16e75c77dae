// The fixed parts round the wire. The floor slopes to a drain, the drain drops into the tray, and
// the tray slopes to the gate of a lift, which lets marbles out over the start of the wire.
import math { pi }
import ./place { RollSteps, longest_roll, steps_a_second }
import ./plane { Vector, xy }

pub const width = 1440.0
pub const height = 730.0

pub const drain = xy(480.0, 648.0)
const floor_slope = 0.03
const floor_acceleration = 260.0

// The gate is on the tray's bed, at the foot of the lift.
pub const gate = xy(44.0, 706.0)
const tray_length = drain.x - gate.x

// How far a marble has to go from the drain to the gate.
pub const tray_entrance = tray_length + gate.y - drain.y

// The lift goes straight up, and turns a quarter of a circle to its spout.
pub const spout = xy(72.0, 32.0)
pub const lift_bend = spout.x - gate.x

pub fn floor_at(x: F64) -> F64 { drain.y - (x - drain.x).abs() * floor_slope }

pub fn kept_inside(center: Vector, radius: F64) -> Vector {
  xy(center.x.clamp(radius, width - radius), center.y.clamp(radius, gate.y - radius))
}

pub fn steps_to_drain(from_x: F64) -> RollSteps {
  seconds = (2.0 * (from_x - drain.x).abs() / floor_acceleration).sqrt()
  (seconds * F64(steps_a_second)).to_int_clamped(1, longest_roll - 1)
}

pub fn on_floor(roll: place.Roll, radius: F64) -> Vector {
  time = 1.0 - F64(roll.steps_left) / F64(steps_to_drain(roll.from_x))
  x = roll.from_x + (drain.x - roll.from_x) * time * time
  xy(x, floor_at(x) - radius)
}

pub fn in_tray(from_gate: F64, radius: F64) -> Vector {
  still_to_drop = max(from_gate - tray_length, 0.0)
  xy(gate.x + from_gate - still_to_drop, gate.y - radius - still_to_drop)
}

// `progress` runs from 0 to 1. The marble starts gently, and slows down again for the spout.
pub fn in_lift(progress: F64, radius: F64) -> Vector {
  rise = gate.y - radius - spout.y - lift_bend
  eased = 0.1 * progress + 0.9 * plane.eased(progress)
  traveled = eased * (rise + lift_bend * pi / 2.0)
  if traveled <= rise { return xy(gate.x, gate.y - radius - traveled) }
  angle = (traveled - rise) / lift_bend
  spout + xy(-angle.cos(), 1.0 - angle.sin()) * lift_bend
}
