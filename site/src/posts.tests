import random
import ./marble
import ./plane { distance, zero }
import ./track { BuiltIn }
import ./testing/bender { drawn_track }
import ./testing/inspector { faults }
import ./testing/scenes { run_empty }

test "a post carries the wire as far as its range, and leaves the other posts alone" {
  var wire = Wire(track.classic)
  move_post(edit wire, 1, xy(30.0, -500.0))
  run_empty(edit wire, 6)
  for i, post in wire.posts {
    shift = if i == 1 { xy(30.0, -60.0) } else { zero }
    expect distance(wire.nodes[post.node], wire.curled[post.node] + shift) < 0.2
  }
}

// The radius of the tightest bend, from the circle through each three nodes in a row.
fn tightest_radius(nodes: [Vector]) -> F64 {
  var least = F64.infinity()
  for i in 1..nodes.size - 1 {
    (a, b, c) = (nodes[i - 1], nodes[i], nodes[i + 1])
    sides = distance(a, b) * distance(b, c) * distance(c, a)
    least = min(least, sides / (2.0 * (b - a).cross(c - a).abs()))
  }

  least
}

test "two posts that are pushed together leave no notch in the wire" {
  var wire = Wire(BuiltIn.camelback.track)
  move_post(edit wire, 1, xy(40.0, -60.0))
  move_post(edit wire, 2, xy(-40.0, 60.0))
  run_empty(edit wire, 6)
  expect tightest_radius(wire.nodes) > marble.radius(0)
}

test "the last post can't push the bell out of the picture" {
  var wire = Wire(track.classic)
  move_post(edit wire, 3, xy(40.0, 0.0))
  run_empty(edit wire, 6)
  expect wire.bell().x + 33.0 < cabinet.width
}

// What a player would see wrong with a wire that has come to rest.
fn flaws(wire: Wire) -> List<Text> {
  var found = List<Text>()
  if tightest_radius(wire.nodes) <= marble.radius(0) { found.push("a notch") }
  if wire.bell().x + 33.0 >= cabinet.width { found.push("the bell is cut off") }
  for i in 0..wire.posts.size {
    if wire.knob(i).y + 14.0 >= cabinet.floor_at(wire.knob(i).x) {
      found.push("knob {i} is buried")
    }
  }

  found
}

test "wherever the posts are dragged the sculpture is whole, and they can all be put back" {
  set_time_limit(120s)
  var wire = Wire(each(BuiltIn.all).track), rng = random.new(u64(each(0..4)))
  for _ in 0..24 {
    post = rng.below(wire.posts.size)
    move_post(edit wire, post, xy(rng.float() - 0.5, rng.float() - 0.5) * 400.0)
    run_empty(edit wire, 2)
    expect flaws(wire) == []
  }

  for post in 0..wire.posts.size { move_post(edit wire, post, zero) }
  expect wire.posts.all(post => post.goal == zero)
}

test "by itself, each post goes at least a third of its range every way" {
  var wire = Wire(each(BuiltIn.all).track)
  (post, way) = (each(0..wire.posts.size), xy(each(-1.0, 1.0), each(-1.0, 1.0)))
  move_post(edit wire, post, way * 100.0)
  goal = wire.posts[post].goal
  expect goal.x * way.x >= post_range.x / 3.0 and goal.y * way.y >= post_range.y / 3.0
}

test "on a track of one's own, posts move, but stop short of making it unsound" {
  set_time_limit(120s)
  seed = each(0..12)
  own = drawn_track(seed).track
  var wire = Wire(own), rng = random.new(u64(seed)), moves = 0
  for _ in 0..8 {
    post = rng.below(wire.posts.size)
    from = wire.posts[post].goal
    move_post(edit wire, post, xy(rng.float() - 0.5, rng.float() - 0.5) * 400.0)
    run_empty(edit wire, 1)
    expect faults(Track { ..own, nodes: wire.relaxed }) == []
    if distance(wire.posts[post].goal, from) > 10.0 { moves += 1 }
  }

  expect moves >= 3
}
