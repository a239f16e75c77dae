// Makes a track of the shape that a game's posts have given its wire. Moving a post stretches the
// wire's links, so that shape is seldom a sound track just as it is.
import ./coaxing
import ./curve
import ./plane { Vector, distance, zero }
import ./soundness { Flaw, SoundTrack, is_even, tightest_bend }
import ./splice
import ./track { Track, last_held_node }
import ./wire { Wire }

// A track counts as the same shape if its wire and its knobs are no further off than these.
const wire_slack = 2.0
const knob_slack = 8.0

// A post that has stopped short is at the very edge of what's sound, and remaking the wire can take
// it over. So these shares of the posts' moves are tried in turn.
const shares = [1.0, 0.999, 0.995, 0.98]

pub table BadTuning | cause: Str {
  out_of_bounds     | "The posts have pushed the wire too near the floor or the picture's edge."
  too_tight         | "The posts have bent or squeezed the wire too tightly."
  uphill_start      | "The posts have made the wire start uphill."
  misshapen_loop    | "The posts have pulled a loop out of shape."
  backward          | "The posts have tipped the wire over backward."
  crowded           | "The posts have brought two stretches of the wire too close together."
}

pub fn BadTuning.words(self) -> Text { "{@cause} Move a post back a little, and try again." }

// The track as it stands. Only the posts count, and each is where it's heading.
pub fn of(wire: Wire) -> SoundTrack {
  spec is_unmoved = every post in wire.posts { post.goal == zero }
  claim if is_unmoved {
    succeeds
      and identical(result.track.nodes, wire.curled)
      and result.track.posts == wire.posts.map(post => post.node)
  }

  claim if succeeds and not is_unmoved { has_posts_where_left(result.track, wire) }

  if wire.posts.all(post => post.goal == zero) {
    return SoundTrack.of(Track { nodes: wire.curled, posts: wire.posts.map(post => post.node) })
      else panic("the game's track is unsound")
  }

  settled = wire.settled().shape()
  for share in shares {
    sound = SoundTrack.of(remade(wire.curled, settled, share)) else continue
    nodes = sound.track.nodes[..]
    is_same_wire = runs_along(nodes, settled.nodes) and runs_along(settled.nodes, nodes)
    if is_same_wire and keeps_the_posts(sound.track, wire) { return sound }
  }

  fail blame(soundness.flaw(remade(wire.curled, settled, 1.0)))
}

// Whether the wire's start would be sound, and the same shape, once it had been evened. The lift
// leaves little room to coax it there, so a post stops short of anything less.
pub fn can_keep_start(settled: Track) -> Bool {
  nodes = evened_post_to_post(settled).nodes
  if nodes.size < soundness.fewest_nodes { return false }
  start = nodes[..=soundness.downhill_links]
  is_even(start)
    and soundness.starts_downhill(start)
    and not curve.bends_tighter(start, tightest_bend)
    and runs_along(start, settled.nodes)
}

// What to tell the person, from the remade track's flaw. The last row takes a wire that's bent or
// squeezed too tightly. It also takes one with no flaw, which was refused because it had cut a
// corner, and so wasn't the same shape.
table blame(flaw: Flaw?) -> BadTuning {
  some(:out_of_bounds)  => :out_of_bounds
  some(:uphill_start)   => :uphill_start
  some(:too_many_loops) => :misshapen_loop
  some(:misshapen_loop) => :misshapen_loop
  some(:backward)       => :backward
  some(:crowded)        => :crowded
  else                  => :too_tight
}

fn remade(curled: [Vector], settled: Track, share: F64) -> Track {
  var shape = copy settled
  for i, edit node in shape.nodes {
    node = if i <= last_held_node { curled[i] } else { curled[i].mix(node, share) }
  }

  shape = evened_post_to_post(shape)
  coaxing.coax(edit shape.nodes, settled.nodes)

  // It's judged as a link will have it.
  splice.rounded(shape)
}

// Each post's node stays where it is, so the knobs don't creep, however often a track is tuned and
// saved.
fn evened_post_to_post(take shape: Track) -> Track {
  ends = [last_held_node] + shape.posts
  for i in reverse 1..ends.size {
    (from, to) = (ends[i - 1], ends[i])
    if not is_even(shape.nodes[from..to + 1]) { shape = splice.evened_between(shape, from, to) }
  }

  shape
}

spec fn has_posts_where_left(shape: Track, wire: Wire) -> Bool {
  opaque

  every i, post in wire.posts {
    i < shape.posts.size
      and shape.nodes.get(shape.posts[i]) is some(kept)
      and wire.curled.get(post.node) is some(home)
      and distance(kept, home + post.goal) <= 8.0
  }
}

fn keeps_the_posts(shape: Track, wire: Wire) -> Bool {
  claim if result { has_posts_where_left(shape, wire) }

  for i, post in wire.posts {
    away = distance(shape.nodes[shape.posts[i]], wire.curled[post.node] + post.goal)
    if not (away <= knob_slack) { return false }
  }

  true
}

// Whether all of one curve is near the other.
fn runs_along(nodes: [Vector], other: [Vector]) -> Bool {
  var along = curve.start
  for quarter in 0..=4 * (nodes.size - 3) {
    at = curve.point(nodes, curve.start + F64(quarter) / 4.0)
    along = curve.foot(other, at, along)
    if distance(at, curve.point(other, along)) > wire_slack { return false }
  }

  true
}
