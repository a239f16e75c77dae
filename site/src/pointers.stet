// What the mouse or each finger has hold of, and what moving it does.
import ./curve
import ./grip { Grip }
import ./plane { Vector, distance }
import ./sculpture { Sculpture }

const most_pointers = 3
const knob_radius = 14.0

pub type Target = wire(node: Int) | post(Int)

type Held = wire(Grip) | post(Int)

// What's held moves as the pointer does, so it doesn't jump when it's taken. With the pointer at
// `origin`, it would have no pull or shift.
type Hold { held: Held, origin: Vector }

pub type Pointers { holds: Map<Int, Hold> }

pub fn Pointers.new() -> Pointers { Pointers { holds: Map() } }

// The nearest thing to take hold of, if any is within `reach`.
pub fn target_at(sculpture: Sculpture, at: Vector, reach: F64) -> Target? {
  wire = sculpture.wire
  along = curve.nearest(wire.nodes, at)
  var choices: List<(Target, F64)> = [
    (:wire(along.round().to_int_clamped()), distance(wire.point(along), at)),
  ]
  for i in 0..wire.posts.size {
    choices.push((:post(i), distance(wire.knob(i), at) - knob_radius))
  }

  (target, away) = try choices.min_by(choice => choice.1)
  if away <= reach { target } else { none }
}

pub fn Pointers.press(edit self, sculpture: Sculpture, pointer: Int, at: Vector, target: Target) {
  if @holds.has(pointer) or @holds.size >= most_pointers { return }
  @holds[pointer] = match target {
    :wire(node) => Hold {
      held: :wire(Grip(sculpture.wire, node)),
      origin: at - sculpture.wire.offset(node),
    }
    :post(post) => Hold { held: :post(post), origin: at - sculpture.wire.posts[post].goal }
  }
}

pub fn Pointers.move(edit self, edit sculpture: Sculpture, pointer: Int, to: Vector) {
  if edit @holds.get(pointer) is some(hold) {
    match edit hold.held {
      :wire(grip) => grip.goal = to - hold.origin
      :post(post) => sculpture.wire.move_post(post, to - hold.origin)
    }
  }
}

pub fn Pointers.release(edit self, pointer: Int) { _ = @holds.swap_remove(pointer) }

pub fn Pointers.step(edit self, edit sculpture: Sculpture) {
  for _, edit hold in @holds {
    if edit hold.held is :wire(grip) { grip.step(edit sculpture.wire) }
  }
}

pub fn Pointers.is_holding(self) -> Bool { @holds.size > 0 }

pub fn Pointers.gripped_nodes(self) -> List<Int> {
  @holds.values().filter_map(hold => if hold.held is :wire(grip) { grip.node } else { none })
}
