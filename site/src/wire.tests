import random
import ./marble
import ./place { steps_a_second }
import ./plane { distance }
import ./track { BuiltIn }
import ./testing/bender { drawn_track }
import ./testing/inspector { faults }
import ./testing/landmarks { valley_node }

fn run(edit wire: Wire, seconds: Int) {
  for _ in 0..seconds * steps_a_second { wire.step() }
}

fn Wire.is_at_rest(self) -> Bool {
  List.filled_by(@nodes.size, i => @offset(i)).all(offset => offset.length() < 0.2)
}

test "a struck wire rings, and then goes back to its shape" {
  var wire = Wire(track.classic)
  wire.shove(curve.blend(wire.nodes, 95.0), xy(0.0, 900.0))
  var highest = 0.0, lowest = 0.0
  for _ in 0..steps_a_second {
    wire.step()
    (highest, lowest) = (min(highest, wire.offset(95).y), max(lowest, wire.offset(95).y))
  }

  expect lowest > 10.0 and highest < -5.0
  run(edit wire, 5)
  expect wire.is_at_rest()
}

test "a post carries the wire as far as its range, and leaves the other posts alone" {
  var wire = Wire(track.classic)
  wire.move_post(1, xy(30.0, -500.0))
  run(edit wire, 6)
  for i, post in wire.posts {
    shift = if i == 1 { xy(30.0, -60.0) } else { zero }
    expect distance(wire.nodes[post.node], wire.curled[post.node] + shift) < 0.2
  }
}

test "a hand can't pull the wire through the floor" {
  var wire = Wire(track.classic)
  for _ in 0..steps_a_second {
    wire.hold(valley_node, xy(0.0, 150.0))
    wire.step()
  }

  expect wire.offset(valley_node).y > 60.0
  expect wire.nodes.all(node => node.y < cabinet.floor_at(node.x))
}

// The radius of the tightest bend, from the circle through each three nodes in a row.
fn tightest_radius(nodes: [Vector]) -> F64 {
  var least = F64.infinity()
  for i in 1..nodes.size - 1 {
    (a, b, c) = (nodes[i - 1], nodes[i], nodes[i + 1])
    sides = distance(a, b) * distance(b, c) * distance(c, a)
    least = min(least, sides / (2.0 * (b - a).cross(c - a).abs()))
  }

  least
}

test "two posts that are pushed together leave no notch in the wire" {
  var wire = Wire(BuiltIn.camelback.track)
  wire.move_post(1, xy(40.0, -60.0))
  wire.move_post(2, xy(-40.0, 60.0))
  run(edit wire, 6)
  expect tightest_radius(wire.nodes) > marble.radius(0)
}

test "the last post can't push the bell out of the picture" {
  var wire = Wire(track.classic)
  wire.move_post(3, xy(40.0, 0.0))
  run(edit wire, 6)
  expect wire.bell().x + 33.0 < cabinet.width
}

// What a player would see wrong with a wire that has come to rest.
fn Wire.flaws(self) -> List<Text> {
  var found = List<Text>()
  if tightest_radius(@nodes) <= marble.radius(0) { found.push("a notch") }
  if @bell().x + 33.0 >= cabinet.width { found.push("the bell is cut off") }
  for i in 0..@posts.size {
    if @knob(i).y + 14.0 >= cabinet.floor_at(@knob(i).x) { found.push("knob {i} is buried") }
  }

  found
}

test "wherever the posts are dragged the sculpture is whole, and they can all be put back" {
  set_time_limit(120s)
  var wire = Wire(each(BuiltIn.all).track), rng = random.new(u64(each(0..4)))
  for _ in 0..24 {
    post = rng.below(wire.posts.size)
    wire.move_post(post, xy(rng.float() - 0.5, rng.float() - 0.5) * 400.0)
    run(edit wire, 2)
    expect wire.flaws() == []
  }

  for post in 0..wire.posts.size { wire.move_post(post, zero) }
  expect wire.posts.all(post => post.goal == zero)
}

test "by itself, each post goes at least a third of its range every way" {
  var wire = Wire(each(BuiltIn.all).track)
  (post, way) = (each(0..wire.posts.size), xy(each(-1.0, 1.0), each(-1.0, 1.0)))
  wire.move_post(post, way * 100.0)
  goal = wire.posts[post].goal
  expect goal.x * way.x >= post_range.x / 3.0 and goal.y * way.y >= post_range.y / 3.0
}

test "on a track of one's own, posts move, but stop short of making it unsound" {
  set_time_limit(120s)
  seed = each(0..12)
  own = drawn_track(seed).track
  var wire = Wire(own), rng = random.new(u64(seed)), moves = 0
  for _ in 0..8 {
    post = rng.below(wire.posts.size)
    from = wire.posts[post].goal
    wire.move_post(post, xy(rng.float() - 0.5, rng.float() - 0.5) * 400.0)
    run(edit wire, 1)
    expect faults(Track { ..own, nodes: wire.relaxed }) == []
    if distance(wire.posts[post].goal, from) > 10.0 { moves += 1 }
  }

  expect moves >= 3
}
