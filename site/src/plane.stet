// Points and velocities in the picture, where y points down.
import vectors { Vec2 }

pub type Vector = Vec2<F64>

pub const zero = xy(0.0, 0.0)

pub fn xy(x: F64, y: F64) -> Vector { vectors.vec2(x, y) }

pub fn distance(a: Vector, b: Vector) -> F64 { (a - b).length() }

// The same vector, shortened if it's longer than `length`.
pub fn limited(vector: Vector, length: F64) -> Vector {
  if vector.length() <= length { vector } else { vector * (length / vector.length()) }
}

// Goes from 0 to 1 as `time` does, starting and stopping gently.
pub fn eased(time: F64) -> F64 {
  t = time.clamp(0.0, 1.0)
  t * t * (3.0 - 2.0 * t)
}

expect limited(xy(6.0, 8.0), 5.0) == xy(3.0, 4.0)
expect limited(zero, 0.0) == zero
