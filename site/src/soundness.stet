// What makes a track fit to run. However a shape was bent or arrived, it's judged here.
import ./cabinet
import ./curve
import ./loops { Loop }
import ./marble
import ./plane { Vector, distance, xy }
import ./strand { strand_nodes }
import ./track { BuiltIn, Track }
import ./wire { Wire, floor_clearance, knob_drop }

pub const post_count = 4
pub const most_loops = 3

// The wire slopes down for this many links, which is as far as the opening marbles reach.
pub const downhill_links = 8
pub const fewest_nodes = downhill_links + 4

// The physics takes every link to be about as long as the others.
pub const link_slack = 3.0

// The middles of a knob and of the bell keep this far inside the picture.
pub const knob_clearance = 20.0
pub const bell_clearance = 36.0

// A steel marble barely fits in a bend of this radius.
pub const tightest_bend = 25.0

const steel_width = 2.0 * marble.Kind.steel.radius

// Between its nodes, the wire can come a little closer to itself than they do.
const least_gap = steel_width + 6.0

// For this many nodes on each side of a crossing, its two strands may be closer than that.
const crossing_nodes = 6

// So a sound track has no more pairs of close nodes than this.
const most_close_pairs = most_loops * (2 * crossing_nodes + 1) * (2 * crossing_nodes + 1)

// No sound wire comes near this length. Apart from nine at the crossings, every fifth node has a
// disc to itself that's `least_gap` across, and the picture's area holds fewer than 760 of those.
pub const most_nodes = 4000

// Strands that crossed at less than about 20 degrees would cross again under a marble's weight.
const least_crossing_sine = 0.35

// In a shorter loop, the physics would take the other strand for a wall, and stop the marbles.
pub const fewest_loop_nodes = strand_nodes + 5.0

pub type Flaw =
  | uneven
  | misplaced_posts
  | off_the_lift
  | out_of_bounds
  | too_tight
  | uphill_start
  | too_many_loops
  | misshapen_loop
  | backward
  | crowded

// The page runs and saves only these.
pub type SoundTrack { pub readonly track: Track }
  claim flaw(@track) is none
  // These are said again without the check's helpers, so that one slip can't change both.
  claim every i in 1..@track.nodes.size - 1 { is_in_sight(@track.nodes[i]) }
  claim @track.posts.size == 4
  claim every i in 0..4 { 1 < @track.posts[i] < @track.nodes.size - 1 }
  claim every i in 1..4 { @track.posts[i - 1] < @track.posts[i] }

spec fn is_in_sight(at: Vector) -> Bool {
  0.0 < at.x <= cabinet.width - 5.0 and 0.0 < at.y <= cabinet.floor_at(at.x) - 5.0
}

pub fn SoundTrack.of(track: Track) -> SoundTrack? {
  claim (result is not none) == (flaw(track) is none)
  claim if result is some(sound) { identical(sound.track, track) }

  if flaw(track) is none { SoundTrack { track } } else { none }
}

pub fn built_in(which: BuiltIn) -> SoundTrack {
  SoundTrack.of(which.track) else panic("a built-in track is unsound")
}

pub fn flaw(track: Track) -> Flaw? {
  if track.nodes.size > most_nodes { return :crowded }
  if track.nodes.size < fewest_nodes or not is_even(track.nodes) { return :uneven }
  if not has_its_posts(track) { return :misplaced_posts }
  if not is_at_the_lift(track.nodes) { return :off_the_lift }
  shape_flaw(track)
}

// These are the flaws that moving a post could cause.
pub fn shape_flaw(track: Track) -> Flaw? {
  (nodes, wire) = (track.nodes[..], Wire(track))
  if not is_in_bounds(wire) { return :out_of_bounds }
  if curve.bends_tighter(nodes, tightest_bend) { return :too_tight }
  if not starts_downhill(nodes) { return :uphill_start }

  // This comes before any search that a long tangle could keep busy.
  close = loops.close_nodes(nodes, least_gap, most: most_close_pairs)
  if close.size > most_close_pairs { return :crowded }
  found = loops.of(nodes)
  if found.size > most_loops { return :too_many_loops }
  if not found.all(one => is_proper(wire, one, found)) { return :misshapen_loop }
  goes_on =
    links(0, nodes.size - 1).all(i => nodes[i].x < nodes[i + 1].x or found.any(one => one.has(i)))
  if not goes_on { return :backward }
  has_room = close.all(((a, b)) => found.any(one => are_at_crossing(one, a, b)))
  if has_room { none } else { :crowded }
}

fn links(from: Int, to: Int) -> List<Int> { List.filled_by(to - from, i => from + i) }

pub fn is_even(nodes: [Vector]) -> Bool {
  links(0, nodes.size - 1)
    .all(i => distance(nodes[i], nodes[i + 1]).is_near(track.spacing, link_slack))
}

// The lift holds node 1, and the wire's last node is past its end.
fn has_its_posts(track: Track) -> Bool {
  var last = 1
  for post in track.posts {
    if post <= last { return false }
    last = post
  }

  track.posts.size == post_count and last <= track.nodes.size - 2
}

fn is_at_the_lift(nodes: [Vector]) -> Bool {
  links(0, track.last_held_node + 1).all(i => distance(nodes[i], track.classic.nodes[i]) < 0.5)
}

pub fn starts_downhill(nodes: [Vector]) -> Bool {
  links(0, downhill_links).all(i => nodes[i + 1].y > nodes[i].y)
}

// There's room for a steel marble over the wire, and between it and the lift's wall.
fn is_in_bounds(wire: Wire) -> Bool {
  wire.nodes[1..wire.nodes.size - 1].all(
    node => is_inside(node, floor_clearance) and min(node.x, node.y) >= steel_width
  )
    and is_inside(wire.bell(), bell_clearance, over_floor: 0.0)
    and wire.posts.all(post => has_room_for_knob(wire.nodes[post.node]))
}

pub fn has_room_for_knob(under: Vector) -> Bool {
  is_inside(under + xy(0.0, knob_drop), knob_clearance)
}

fn is_inside(at: Vector, margin: F64, over_floor: F64? = none) -> Bool {
  margin <= at.x <= cabinet.width - margin
    and margin <= at.y <= cabinet.floor_at(at.x) - (over_floor else margin)
}

// A loop curls upward, so that marbles run round its inside. It has one top and no other loop in
// it, and the wire goes on until it's clear of the crossing.
fn is_proper(wire: Wire, one: Loop, all: [Loop]) -> Bool {
  nodes = wire.nodes[..]
  into = nodes[one.enters + 1] - nodes[one.enters]
  out = nodes[one.leaves + 1] - nodes[one.leaves]
  into.cross(out) > least_crossing_sine * into.length() * out.length()
    and one.leaves + crossing_nodes < nodes.size - 1
    and F64(one.leaves - one.enters) >= fewest_loop_nodes
    and links(one.enters + 1, one.leaves).count(node => wire.is_loop_top(node)) == 1
    and all.count(other => other.enters <= one.leaves and one.enters <= other.leaves) == 1
}

fn are_at_crossing(one: Loop, a: Int, b: Int) -> Bool {
  (a - one.enters).abs() <= crossing_nodes and (b - one.leaves).abs() <= crossing_nodes
}
