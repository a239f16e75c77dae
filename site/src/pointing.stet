// What the game and the workbench both ask of a press: what it takes, and whether it's a tap.
import ./plane { Vector, distance }
import ./wire { Wire }

const knob_radius = 14.0

// How far a tap can slide, in the screen's pixels.
const tap_wobble = 8.0

// A press is a tap until it has slid too far, and then it's a drag for good.
pub type Press { pub readonly at: Vector, wobble: F64, pub readonly is_tap: Bool = true }

// `pixel` is how much of the picture one of the screen's pixels covers.
pub fn Press.new(at: Vector, pixel: F64) -> Press { Press { at, wobble: tap_wobble * pixel } }

pub fn Press.slide(edit self, to: Vector) {
  if distance(to, @at) > @wobble { @is_tap = false }
}

// It's negative inside the knob.
pub fn distance_to_knob(wire: Wire, post: Int, at: Vector) -> F64 {
  distance(wire.knob(post), at) - knob_radius
}

// The nearest thing to take hold of, if any is within `reach`. Each comes with its distance.
pub fn nearest<T: Copy>(choices: [(T, F64)], reach: F64) -> T? {
  (found, away) = try choices.min_by(choice => choice.1)
  if away <= reach { found } else { none }
}
