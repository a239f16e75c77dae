// The spring wire, as a row of small masses. Every force grows with how far the wire is from the
// shape that it was curled into, so it always springs back and can't be tangled.
import ./cabinet
import ./curve { Blend }
import ./origin { Origin }
import ./place { step_seconds }
import ./plane { Vector, limited, xy, zero }
import ./track { Track }

// A glass marble's mass is 1.
const node_mass = 0.08

// These are accelerations for each unit of displacement. A step is stable only while
// 4 * (tension + stretching) + 16 * bending is well under 4 / step_seconds².
const tension = 14_000.0
const stretching = 90_000.0
const bending = 80_000.0
const memory = 100.0
const hardening = 1800.0
const post_stiffness = 7_000.0
const clamp_stiffness = 50_000.0

// Half of the hardening has set in at this displacement.
const hardening_offset = 45.0

// These are accelerations for each unit of speed.
const air_damping = 5.0
const inner_damping = 25.0
const clamp_damping = 120.0

// A post slides no faster than this.
const post_speed = 360.0

pub const floor_clearance = 5.0
pub const knob_drop = 72.0

// How many nodes a hand moves, on each side of the one that it holds.
const hand_span = 20

// `shift` is how far the post has been moved, and `goal` is the shift that it's heading for.
pub data Post { node: Int, shift: Vector = zero, goal: Vector = zero }

pub type Wire {
  // The shape that it was made in.
  pub readonly curled: List<Vector>,
  // The shape that it springs back to, with the posts where they are now.
  pub readonly relaxed: List<Vector>,
  pub readonly nodes: List<Vector>,
  pub readonly velocities: List<Vector>,
  pub readonly posts: List<Post>,
  pub readonly origin: Origin,
  // The tops of its hills and loops.
  pub readonly summits: List<Int>,
}
  // On a track of someone's own, no post moves the wire's start, which is a mix of its first three
  // nodes. The 3 isn't taken from Origin.anchor, so that one slip can't change both.
  claim if @origin is :own {
    every i in 0..min(3, @curled.size) { identical(@relaxed.get(i), @curled.get(i)) }
  }

pub fn Wire.new(track: Track) -> Wire {
  nodes = track.nodes
  Wire {
    curled: nodes,
    relaxed: nodes,
    nodes,
    velocities: List.filled(nodes.size, zero),
    posts: track.posts.map(node => Post { node }),
    origin: Origin.of(track),
    summits: List
      .filled_by(nodes.size - 2, i => i + 1)
      .filter(i => nodes[i].y < nodes[i - 1].y and nodes[i].y <= nodes[i + 1].y),
  }
}

pub fn Wire.point(self, along: F64) -> Vector { curve.point(@nodes, along) }

pub fn Wire.end(self) -> F64 { curve.end(@nodes) }

// It's false at the very ends, which is where a search stops for anything that's beyond them.
pub fn Wire.spans(self, along: F64) -> Bool { curve.start < along < @end() }

// From this node to the next, as it was curled. Only a loop's upper half does.
pub fn Wire.runs_backward(self, node: Int) -> Bool { @curled[node + 1].x < @curled[node].x }

// The top of a loop is a summit at which the wire runs backward.
pub fn Wire.is_loop_top(self, node: Int) -> Bool {
  (before, here, after) = (@curled[node - 1], @curled[node], @curled[node + 1])
  after.x < before.x and here.y < before.y and here.y <= after.y
}

// The middle of the bell, which stands on the wire's end.
pub fn Wire.bell(self) -> Vector { @point(@end()) + xy(-12.0, -28.0) }

// Where a post's handle is.
pub fn Wire.knob(self, post: Int) -> Vector { @relaxed[@posts[post].node] + xy(0.0, knob_drop) }

// Moves the wire one step on, as if there were no marbles.
pub fn Wire.step(edit self) {
  @slide_posts()
  @pull_neighbors()

  // The lift holds the start of the wire.
  @clamp(1, @relaxed[1])
  for post in @posts {
    @velocities[post.node] -= @offset(post.node) * (post_stiffness * step_seconds)
  }

  for i in 0..@nodes.size {
    @velocities[i] -= (recoil(@offset(i)) + @velocities[i] * air_damping) * step_seconds
    @nodes[i] += @velocities[i] * step_seconds
    lowest = cabinet.floor_at(@nodes[i].x) - floor_clearance
    if @nodes[i].y > lowest {
      @nodes[i].y = lowest
      @velocities[i].y = 0.0
    }
  }
}

// The wire stiffens as it bends. So a marble's weight makes a hollow that's plain to see, and yet a
// loop holds up under five times that weight.
fn recoil(offset: Vector) -> Vector {
  bent = offset.length_squared()
  offset * (memory + hardening * bent / (bent + hardening_offset * hardening_offset))
}

pub fn Wire.offset(self, node: Int) -> Vector { @nodes[node] - @relaxed[node] }

// Each link pulls equally on the nodes at its two ends.
fn Wire.pull_neighbors(edit self) {
  var strain = @offset(1) - @offset(0)
  var last_kink = zero, last_pull = zero
  for i in 0..@nodes.size - 1 {
    next_strain = if i + 2 < @nodes.size { @offset(i + 2) - @offset(i + 1) } else { strain }
    kink = next_strain - strain
    link = @relaxed[i + 1] - @relaxed[i]
    stretch = link * (strain.dot(link) / link.length_squared())
    spring = strain * tension + stretch * stretching + (last_kink - kink) * bending
    pull = spring + (@velocities[i + 1] - @velocities[i]) * inner_damping
    @velocities[i] += (pull - last_pull) * step_seconds
    (strain, last_kink, last_pull) = (next_strain, kink, pull)
  }

  @velocities[@nodes.size - 1] -= last_pull * step_seconds
}

// Draws a node aside for one step. The wire on both sides is helped along too, so that it takes a
// long curve that marbles can roll over, and not a kink.
pub fn Wire.hold(edit self, node: Int, pull: Vector) {
  for i in max(node - hand_span, 0)..min(node + hand_span, @nodes.size) {
    share = plane.eased(1.0 - F64((i - node).abs()) / F64(hand_span))
    @velocities[i] += recoil(pull * share) * step_seconds
  }

  @clamp(node, @relaxed[node] + pull)
}

fn Wire.clamp(edit self, node: Int, target: Vector) {
  pull = (target - @nodes[node]) * clamp_stiffness - @velocities[node] * clamp_damping
  @velocities[node] += pull * step_seconds
}

// The speed that a spot gains from each unit of impulse.
pub fn give(spot: Blend) -> F64 { spot.weights.sum(weight => weight * weight) / node_mass }

// Adds an impulse to the step that has just been taken.
pub fn Wire.shove(edit self, spot: Blend, impulse: Vector) {
  for i, weight in spot.weights {
    change = impulse * (weight / node_mass)
    @velocities[spot.first + i] += change
    @nodes[spot.first + i] += change * step_seconds
  }
}

// The post sets off for `goal`. It's for posts.stet to say how far one may go.
pub fn Wire.aim_post(edit self, post: Int, goal: Vector) { @posts[post].goal = goal }

// The wire as it will be once its posts have all arrived, with nothing else bending it.
pub fn Wire.settled(take self) -> Wire {
  for edit post in @posts { post.shift = post.goal }
  @follow_posts()
  @nodes = @relaxed
  self
}

// Its nodes where they are now, and its posts.
pub fn Wire.shape(self) -> Track {
  Track { nodes: @nodes, posts: @posts.map(post => post.node) }
}

fn Wire.slide_posts(edit self) {
  if @posts.all(post => post.shift == post.goal) { return }
  for edit post in @posts {
    // A post slows down as it arrives, so that it doesn't throw the marbles off.
    left = post.goal - post.shift
    slide = limited(left * 12.0, post_speed) * step_seconds
    post.shift = if left.length() < 0.01 { post.goal } else { post.shift + slide }
  }

  @follow_posts()
}

fn Wire.follow_posts(edit self) {
  for i in @origin.anchor() + 1..@nodes.size { @relaxed[i] = @curled[i] + @shift_at(i) }
}

// The wire between two posts follows both, and the nearer one more.
fn Wire.shift_at(self, node: Int) -> Vector {
  var last = Post { node: @origin.anchor() }
  for post in @posts {
    if node <= post.node {
      share = F64(node - last.node) / F64(post.node - last.node)
      return last.shift.mix(post.shift, plane.eased(share))
    }

    last = post
  }

  last.shift
}
