import random
import ./cabinet
import ./curve
import ./soundness { built_in }
import ./track { BuiltIn }
import ./wire { Wire }
import ./testing/inspector { faults, loop_count }
import ./testing/landmarks { valley_node }

const big_dipper = built_in(:classic)
const loop_side = 951.0

// The wire has to be sound all the way.
fn pulled_in_stages(from: SoundTrack, node: Int, by: Vector) -> Pull {
  var pull = Pull(from, node)
  for i in 1..=20 {
    pull.move(by * (F64(i) / 20.0))
    expect faults(pull.shape.track) == []
  }

  pull
}

fn distance_to(track: Track, from: Vector) -> F64 {
  distance(curve.point(track.nodes, curve.nearest(track.nodes, from)), from)
}

test "the wire stays where it's dragged to, in a smooth curve, and the far wire is left alone" {
  (node, by) = each(
    (valley_node, xy(0.0, -60.0)),
    (valley_node + 6, xy(60.0, 60.0)),
    (35, xy(0.0, 250.0)),
    (50, xy(0.0, -250.0)),
  )
  shape = pulled_in_stages(big_dipper, node, by).shape.track
  expect distance_to(shape, track.classic.nodes[node] + by) < 1.0
  expect not curve.bends_tighter(shape.nodes, 30.0)
  expect distance(shape.nodes[10], track.classic.nodes[10]) < 0.001
  expect distance(Wire(shape).bell(), Wire(track.classic).bell()) < 0.001
}

test "the start stays at the lift, and the bell rides the end" {
  expect pulled_in_stages(big_dipper, each(1, 2), xy(50.0, 50.0)).shape == big_dipper
  by = xy(-40.0, 200.0)
  shape = pulled_in_stages(big_dipper, track.classic.nodes.size - 2, by).shape.track
  expect distance(Wire(shape).bell(), Wire(track.classic).bell() + by) < 5.0
}

test "a loop is dragged as one piece" {
  by = xy(-30.0, -40.0)
  shape = pulled_in_stages(big_dipper, 80, by).shape.track
  expect track.classic.nodes[67..96].all(node => distance_to(shape, node + by) < 1.0)
}

test "a valley goes down as far as the floor, and then slides along it" {
  pull = pulled_in_stages(big_dipper, valley_node, xy(-30.0, 400.0))
  gap = pull.shape.track.nodes.map(node => cabinet.floor_at(node.x) - node.y).min()
    else panic("no wire")
  expect 5.0 <= gap < 7.0
  expect pull.by.x.is_near(-30.0, 2.0)
}

test "the end stops with the bell at the picture's edge" {
  shape = pulled_in_stages(big_dipper, track.classic.nodes.size - 2, xy(300.0, 0.0)).shape.track
  expect Wire(shape).bell().x.is_near(cabinet.width - 36.0, 1.5)
}

test "the climb to the bell can't be dragged through the loop" {
  node = each(112, 118, 124, 136)
  pull = pulled_in_stages(big_dipper, node, xy(700.0, 385.0) - track.classic.nodes[node])
  expect loop_side < pull.hand().x < track.classic.nodes[node].x - 10.0
}

test "a post follows its knob along the wire, and stops short of the next" {
  near = with_post_near(big_dipper, 0, track.classic.nodes[33] + xy(0.0, knob_drop))
  expect near.track.posts == [33, 46, 118, 133]
  expect with_post_near(big_dipper, 0, xy(800.0, 590.0)).track.posts == [44, 46, 118, 133]
  expect with_post_near(big_dipper, 0, xy(0.0, 0.0)).track.posts == [2, 46, 118, 133]
  expect with_post_nudged(near, 0, true).track.posts == [34, 46, 118, 133]
  expect with_post_nudged(near, 3, false).track.posts == [33, 46, 118, 132]
}

test "a post passes over a valley that's too low for its knob" {
  var shape = pulled_in_stages(big_dipper, valley_node, xy(0.0, 400.0)).shape
  for _ in 0..120 {
    shape = with_post_nudged(shape, 2, false)
    expect faults(shape.track) == []
  }

  expect shape.track.posts[2] == shape.track.posts[1] + 2
}

test "wherever the wire is dragged, it stays sound and keeps its loops" {
  set_time_limit(120s)
  start = each(BuiltIn.all)
  var shape = built_in(start), rng = random.new(u64(each(0..4))), followed = 0
  for _ in 0..40 {
    var pull = Pull(shape, 1 + rng.below(shape.track.nodes.size - 2))
    pull.move(xy(rng.float() - 0.5, rng.float() - 0.5) * 900.0)
    shape = pull.shape
    expect faults(shape.track) == [] and loop_count(shape.track) == loop_count(start.track)
    if pull.by.length() > 20.0 { followed += 1 }
  }

  expect followed >= 25
}
