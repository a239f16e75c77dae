// What the mouse or each finger has hold of, and what moving it does.
import ./curve
import ./grip { Grip }
import ./marble { Id }
import ./plane { Vector, distance }
import ./pointing { Press, distance_to_knob }
import ./posts { move_post }
import ./sculpture { Sculpture }
import ./stroke { Stroke }

const most_pointers = 3

pub type Target = wire(node: Int) | post(Int) | marble(Id)

type Held = wire(Grip) | post(Int) | marble(Id)

// What's held moves as the pointer does, so it doesn't jump when it's taken. With the pointer at
// `origin`, it would have no pull or shift.
type Hold { held: Held, origin: Vector, press: Press }

pub type Pointers { holds: Map<Int, Hold> }

pub fn Pointers.new() -> Pointers { Pointers { holds: Map() } }

// In a game, a press takes the wire, a knob or a marble in the tray.
pub fn target_at(sculpture: Sculpture, at: Vector, reach: F64) -> Target? {
  wire = sculpture.wire
  along = curve.nearest(wire.nodes, at)
  var choices: List<(Target, F64)> = [
    (:wire(along.round().to_int_clamped()), distance(wire.point(along), at)),
  ]
  for i in 0..wire.posts.size { choices.push((:post(i), distance_to_knob(wire, i, at))) }

  for id in 0..marble.count {
    if sculpture.marbles.places[id] is :tray(_) {
      choices.push((:marble(id), distance(sculpture.position(id), at) - marble.radius(id)))
    }
  }

  pointing.nearest(choices, reach)
}

// No marble is left hanging in a hand that no pointer can open.
spec fn Pointers.can_drop_all(self, sculpture: Sculpture) -> Bool {
  every id in 0..marble.count {
    if sculpture.marbles.places[id] is :hand(_) {
      any _, hold in @holds { hold.held is :marble(held) and held == id }
    }
  }
}

pub fn Pointers.press(
  edit self,
  edit sculpture: Sculpture,
  pointer: Int,
  at: Vector,
  target: Target,
  pixel: F64 = 1.0,
) {
  claim if old @can_drop_all(sculpture) { @can_drop_all(sculpture) }

  if @holds.has(pointer) or @holds.size >= most_pointers { return }
  (held, offset) = match target {
    :wire(node) => (Held.wire(Grip(sculpture.wire, node)), sculpture.wire.offset(node))
    :post(post) => (Held.post(post), sculpture.wire.posts[post].goal)
    :marble(id) => (Held.marble(id), sculpture.position(id))
  }

  @holds[pointer] = Hold { held, origin: at - offset, press: Press(at, pixel) }
  @move(edit sculpture, pointer, at)
}

pub fn Pointers.move(edit self, edit sculpture: Sculpture, pointer: Int, to: Vector) {
  claim if old @can_drop_all(sculpture) { @can_drop_all(sculpture) }

  if edit @holds.get(pointer) is some(hold) {
    hold.press.slide(to)
    match edit hold.held {
      :wire(grip) => grip.goal = to - hold.origin
      :post(post) => move_post(edit sculpture.wire, post, to - hold.origin)
      :marble(id) => sculpture.carry(id, to - hold.origin)
    }
  }
}

// If it was a tap on the wire, this returns the flick that it gives.
pub fn Pointers.release(edit self, edit sculpture: Sculpture, pointer: Int) -> Stroke? {
  claim if old @can_drop_all(sculpture) { @can_drop_all(sculpture) }
  claim not @holds.has(pointer)

  hold = try @holds.swap_remove(pointer)
  if hold.held is :marble(id) { sculpture.marbles.drop(id) }
  if hold.press.is_tap and hold.held is :wire(grip) {
    Stroke(:flick, sculpture, grip.node)
  } else {
    none
  }
}

pub fn Pointers.step(edit self, edit sculpture: Sculpture) {
  for _, edit hold in @holds {
    if edit hold.held is :wire(grip) { grip.step(edit sculpture.wire) }
  }
}

pub fn Pointers.all(self) -> List<Int> { @holds.keys() }

pub fn Pointers.is_holding(self) -> Bool { @holds.size > 0 }

pub fn Pointers.grip_of(self, pointer: Int) -> Grip? {
  if (try @holds.get(pointer)).held is :wire(grip) { grip } else { none }
}

pub fn Pointers.gripped_nodes(self) -> List<Int> {
  @all().filter_map(pointer => @grip_of(pointer)?.node)
}
