// Moves something as far as there's room for. A game's posts and the workbench's wire both go so.
import ./plane { Vector, xy }

// When to give up closing in on a limit.
pub type Stop = after(tries: Int) | within(distance: F64)

// Goes as far toward `wanted` as there's room for, and then slides along whatever stops it. It ends
// at the last spot that `has_room` accepted, or else at `from`.
pub fn furthest(from: Vector, wanted: Vector, stop: Stop, has_room: fn(Vector) -> Bool) -> Vector {
  straight = head_for(from, wanted, stop, has_room)
  across = head_for(straight, xy(wanted.x, straight.y), stop, has_room)
  head_for(across, xy(across.x, wanted.y), stop, has_room)
}

// If there isn't room at `wanted`, this closes in on the limit by halves.
fn head_for(from: Vector, wanted: Vector, stop: Stop, has_room: fn(Vector) -> Bool) -> Vector {
  var reached = from, next = wanted, stride = wanted - from, tries = 0
  while reached != wanted and stop.allows(tries, stride) {
    if has_room(next) { reached = next }
    (stride, tries) = (stride / 2.0, tries + 1)
    next = reached + stride
  }

  reached
}

fn Stop.allows(self, tries: Int, stride: Vector) -> Bool {
  match self {
    :after(most) => tries < most
    :within(distance) => stride.length() > distance
  }
}
