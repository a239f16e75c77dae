// The workbench: a track that's being bent, what has hold of it, and the changes so far.
import extra/undo
import ./bending { Pull }
import ./curve
import ./looping
import ./loops { Loop }
import ./plane { Vector, distance }
import ./pointing { Press, distance_to_knob }
import ./soundness { SoundTrack, most_loops }
import ./wire { Wire }

// A press takes the bell anywhere on it as it's drawn, so this is half of its width at the rim.
const bell_rim_radius = 23.0

pub type Handle = wire(node: Int) | post(Int)

pub type LoopChange = smaller | larger | remove

pub table Refusal | words: Str {
  too_many        | "A track can have three loops at most. Remove one first."
  no_room         | "A loop won't fit there. Try another spot, or bend the wire to make room."
  too_large       | "There's no room to make that loop larger."
  too_small       | "That loop can't be made any smaller."
  no_way_on       | "There's no room for the wire without that loop. Bend it a little first."
  blocked         | "The wire can't go there. There's no room for it that way."
}

type Held = wire(Pull) | post(Int)

// What's held moves as the pointer does, from `taken_at`, once it has slid too far to be a tap.
type Pointer { id: Int, press: Press, taken_at: Vector }

// A drag is one change, however long it goes on. So is a run of arrow keys, which has no pointer.
type Drag { held: Held, before: SoundTrack, pointer: Pointer? }

pub type Bench {
  pub readonly shape: SoundTrack,
  // The node with the ring on it, which is where a loop would go.
  pub readonly spot: Int,
  history: undo.History<SoundTrack>,
  drag: Drag? = none,
}

// The ring begins in the lowest valley.
pub fn Bench.new(shape: SoundTrack) -> Bench {
  lowest = shape.track.nodes.max_by(node => node.y) else panic("a sound track has nodes")
  Bench {
    shape,
    spot: node_near(shape, lowest),
    history: undo.History<SoundTrack>.new(max_steps: Size.max_items()),
  }
}

fn node_near(shape: SoundTrack, at: Vector) -> Int {
  curve.nearest(shape.track.nodes, at).round().to_int_clamped()
}

pub fn Bench.ring(self) -> Vector { @shape.track.nodes[@spot] }

// On the workbench, a press takes the wire, a knob or the bell, which counts as the wire's end.
pub fn Bench.handle_at(self, at: Vector, reach: F64) -> Handle? {
  (wire, node) = (Wire(@shape.track), node_near(@shape, at))
  var choices: List<(Handle, F64)> = [
    (:wire(node), distance(wire.nodes[node], at)),
    (:wire(wire.nodes.size - 2), max(distance(wire.bell(), at) - bell_rim_radius, 0.0)),
  ]
  for i in 0..wire.posts.size { choices.push((:post(i), distance_to_knob(wire, i, at))) }
  pointing.nearest(choices, reach)
}

pub fn Bench.is_holding(self) -> Bool { @drag is some(drag) and drag.pointer is not none }

fn Bench.is_held_by(self, id: Int) -> Bool {
  @drag is some(drag) and drag.pointer is some(pointer) and pointer.id == id
}

// One pointer works at a time.
pub fn Bench.press(edit self, id: Int, at: Vector, handle: Handle, pixel: F64 = 1.0) {
  if @is_holding() { return }
  taken_at = match handle {
    :wire(_) => plane.zero
    :post(post) => Wire(@shape.track).knob(post)
  }

  @take_hold(handle, Pointer { id, press: Press(at, pixel), taken_at })
}

fn Bench.take_hold(edit self, handle: Handle, pointer: Pointer?) {
  @let_go()
  if handle is :wire(node) { @spot = node }
  held = match handle {
    :wire(node) => Held.wire(Pull(@shape, node))
    :post(post) => Held.post(post)
  }

  @drag = Drag { held, before: @shape, pointer }
}

pub fn Bench.move(edit self, id: Int, to: Vector) {
  if not @is_held_by(id) { return }
  if edit @drag is some(drag) and edit drag.pointer is some(pointer) {
    pointer.press.slide(to)
    if pointer.press.is_tap { return }
    wanted = pointer.taken_at + (to - pointer.press.at)
    match edit drag.held {
      :wire(pull) => {
        pull.move(wanted)
        (@shape, @spot) = (pull.shape, node_in_hand(pull))
      }
      :post(post) => @shape = bending.with_post_near(@shape, post, wanted)
    }
  }
}

fn node_in_hand(pull: Pull) -> Int { node_near(pull.shape, pull.hand()) }

// The keys move the ring along the wire, by this many nodes or to its end.
pub fn Bench.move_ring(edit self, nodes: Int) {
  @let_go()
  @spot = (@spot + nodes).clamp(1, @shape.track.nodes.size - 2)
}

// A key goes on with the run of keys that has hold of the same thing, or else starts a new run.
fn Bench.hold_by_keys(edit self, handle: Handle) {
  if @drag is some(drag) and drag.pointer is none and is_same_thing(drag.held, handle) { return }
  @take_hold(handle, none)
}

// The wire is one thing, wherever it's held.
fn is_same_thing(held: Held, handle: Handle) -> Bool {
  match held {
    :wire(_) => handle is :wire(_)
    :post(post) => handle == :post(post)
  }
}

// The keys drag the wire from the ring.
pub fn Bench.nudge_wire(edit self, by: Vector) -> Refusal? {
  claim if result is not none { identical(@shape, old @shape) }

  @hold_by_keys(:wire(@spot))
  if edit @drag is some(drag) and edit drag.held is :wire(pull) {
    if not pull.nudge(@spot, by) { return :blocked }
    (@shape, @spot) = (pull.shape, node_in_hand(pull))
  }

  none
}

pub fn Bench.nudge_post(edit self, post: Int, is_onward: Bool) {
  @hold_by_keys(:post(post))
  @shape = bending.with_post_nudged(@shape, post, is_onward)
}

pub fn Bench.release(edit self, id: Int) {
  if @is_held_by(id) { @let_go() }
}

// Ends any drag where it has got to.
pub fn Bench.let_go(edit self) {
  if @drag.take() is some(drag) and drag.before != @shape { @history.record(drag.before) }
}

// Adds a loop at the ring.
pub fn Bench.add_loop(edit self) -> Refusal? {
  claim if result is not none { identical(@shape, old @shape) }

  if @loops().size >= most_loops { return :too_many }
  @change_to(looping.with_loop_at(@shape, @spot) else return :no_room)
  none
}

pub fn Bench.loops(self) -> List<Loop> { loops.of(@shape.track.nodes) }

// Loops are numbered from the lift.
pub fn Bench.change_loop(edit self, number: Int, change: LoopChange) -> Refusal? {
  claim if result is not none { identical(@shape, old @shape) }

  one = @loops()[number]
  @change_to(match change {
    :smaller => looping.with_loop_resized(@shape, one, false) else return :too_small
    :larger => looping.with_loop_resized(@shape, one, true) else return :too_large
    :remove => looping.without_loop(@shape, one) else return :no_way_on
  })

  none
}

fn Bench.change_to(edit self, shape: SoundTrack) {
  @let_go()
  @history.record(@shape)
  @spot = node_near(shape, @ring())
  @shape = shape
}

pub fn Bench.can_undo(self) -> Bool {
  @history.can_undo() or (@drag is some(drag) and drag.before != @shape)
}

pub fn Bench.undo(edit self) {
  @let_go()
  ring = @ring()
  @history.undo(edit @shape)
  @spot = node_near(@shape, ring)
}
