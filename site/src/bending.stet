// Dragging the wire and its posts on the workbench. These only propose shapes, and stop short of
// any that isn't sound.
import ./loops
import ./plane { Vector, distance, eased, xy, zero }
import ./room
import ./soundness { SoundTrack }
import ./splice { post_gap }
import ./track { Track }
import ./wire { knob_drop }

// This much wire follows on each side of the hand, and more as it goes further, so that a tall hill
// is a wide one.
const least_span = 150.0
const span_growth = 0.6

// A loop moves as one piece, and the wire stiffens over this many nodes as it nears one.
const stiffening_nodes = 4.0

// The lengths that a blocked press of a key tries, as shares of its own. The wire can have room
// further on where it has none nearby, so it looks as far ahead as four presses go.
const leaps = List.filled_by(31, i => F64(10 + i) / 10.0)
const shuffles = List.filled_by(9, i => F64(9 - i) / 10.0)

// A hand on `node` of the track `from`, which has drawn it `by` so far, into the shape `shape`.
pub type Pull {
  from: Track,
  pub readonly node: Int,
  pub readonly by: Vector,
  pub readonly shape: SoundTrack,
  // How far a leap has taken the wire ahead of the keys.
  lead: Vector = zero,
}

pub fn Pull.new(from: SoundTrack, node: Int) -> Pull {
  Pull { from: from.track, node, by: zero, shape: from }
}

// Where the hand has got to.
pub fn Pull.hand(self) -> Vector { @from.nodes[@node] + @by }

// The wire goes as far toward `wanted` as there's room for, to about half a unit.
pub fn Pull.move(edit self, wanted: Vector) {
  so_far = copy @by
  @by = room.furthest(so_far, wanted, :within(0.5), by => {
    @shape = pulled(@from, @node, by) else return false
    true
  })
}

// One press of an arrow key. Returns false if there's no room that way.
pub fn Pull.nudge(edit self, ring: Int, step: Vector) -> Bool {
  if @catch_up(step) { return true }
  (shape, so_far) = (@shape, @by)
  @move(so_far + step)
  if @by == so_far + step { return true }
  has_moved = @by != so_far
  @leap(shape, ring, step, if has_moved { leaps } else { leaps + shuffles }) or has_moved
}

// After a leap, presses that way only use up its lead, so that four go about as far as ever.
// Returns false, and forgets the lead, if this press isn't one of those.
fn Pull.catch_up(edit self, step: Vector) -> Bool {
  is_behind = @lead.dot(step) > step.length_squared() / 2.0
  @lead = if is_behind { @lead - step } else { zero }
  is_behind
}

// A new pull from the ring can have room that this one hasn't. So this one starts over from
// `shape`, with the first of these shares of the step that fits. Returns false if none does.
fn Pull.leap(edit self, shape: SoundTrack, ring: Int, step: Vector, shares: [F64]) -> Bool {
  for share in shares {
    further = pulled(shape.track, ring, step * share) else continue
    lead = step * max(share - 1.0, 0.0)
    self = Pull { from: shape.track, node: ring, by: step * share, shape: further, lead }
    return true
  }

  false
}

fn pulled(from: Track, node: Int, by: Vector) -> SoundTrack? {
  // The lift doesn't let go.
  if node <= track.last_held_node { return none }
  found = loops.of(from.nodes)
  lengths = limber_lengths(from.nodes.size, found)
  ahead = least_span + span_growth * by.length()
  behind = min(ahead, lengths[node] - lengths[track.last_held_node])
  var rough = copy from, first = node, last = node
  for i in track.last_held_node + 1..from.nodes.size {
    away = (lengths[i] - lengths[node]).abs() / (if i < node { behind } else { ahead })
    if away >= 1.0 { continue }
    rough.nodes[i] += by * eased(1.0 - away)
    (first, last) = (min(first, i - 1), min(i + 1, from.nodes.size - 1))
  }

  shape = try SoundTrack.of(splice.made_good(rough, first, last))

  // A long drag could fold a hill right over, into a loop.
  if loops.of(shape.track.nodes).size == found.size { shape } else { none }
}

// How much wire that can bend there is before each node.
fn limber_lengths(count: Int, found: [loops.Loop]) -> List<F64> {
  var lengths: List<F64> = [0.0]
  for i in 1..count {
    outside = found.map(one => max(one.enters - i + 1, i - 1 - one.leaves)).min() else count
    lengths.push(lengths[i - 1] + track.spacing * eased(F64(outside) / stiffening_nodes))
  }

  lengths
}

// The nodes that a post can slide to without passing another.
fn range_of(track: Track, post: Int) -> List<Int> {
  first = if post == 0 { 0 } else { track.posts[post - 1] + post_gap }
  last = track.posts.get(post + 1).map(next => next - post_gap) else track.nodes.size - 1
  List.filled_by(max(last - first + 1, 0), i => first + i)
}

// Puts the post on the first of these nodes where it has room, if there is one.
fn with_post(from: SoundTrack, post: Int, nodes: [Int]) -> SoundTrack {
  claim identical(result.track.nodes, from.track.nodes)

  for node in nodes {
    var moved = copy from.track
    moved.posts[post] = node
    if SoundTrack.of(moved) is some(sound) { return sound }
  }

  from
}

// Slides a post until its knob is as near to `knob` as it can get.
pub fn with_post_near(from: SoundTrack, post: Int, knob: Vector) -> SoundTrack {
  track = from.track
  top = knob - xy(0.0, knob_drop)
  with_post(from, post, range_of(track, post).sorted_by(node => distance(track.nodes[node], top)))
}

// Slides a post to the next node that has room for it, toward the bell or the lift.
pub fn with_post_nudged(from: SoundTrack, post: Int, is_onward: Bool) -> SoundTrack {
  (now, nodes) = (from.track.posts[post], range_of(from.track, post))
  way = if is_onward {
    nodes.filter(node => node > now)
  } else {
    nodes.filter(node => node < now).reversed()
  }

  with_post(from, post, way)
}
