// A hand on the wire. It never touches a marble, so any speed that they gain is the wire's doing.
import ./place { step_seconds }
import ./plane { Vector, limited }
import ./wire { Wire }

pub const longest_pull = 95.0

// A pointer jumps from one position to the next. The hand follows smoothly, at this rate.
const quickness = 22.0

// `pull` is how far the hand has drawn the node from its relaxed place, and `goal` is how far it
// means to.
pub data Grip { node: Int, pull: Vector, goal: Vector }

pub fn Grip.new(wire: Wire, node: Int) -> Grip {
  Grip { node, pull: wire.offset(node), goal: wire.offset(node) }
}

pub fn Grip.step(edit self, edit wire: Wire) {
  @pull += (limited(@goal, longest_pull) - @pull) * (quickness * step_seconds)
  wire.hold(@node, @pull)
}
