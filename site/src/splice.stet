// Makes good a length of wire that has been reshaped, so that it's smooth and its nodes are evenly
// spaced again. The rest of the wire is left as it was.
import ./curve
import ./plane { Vector, distance }
import ./track { Track }

// A link has its nodes in whole parts of a unit, so those that are bent are too.
pub const parts_a_unit = 1024.0

// Knobs that are this many nodes apart don't overlap.
pub const post_gap = 2

// A bend that's tighter than this is eased, which leaves the posts some play.
const easy_bend = 32.0
const easing_passes = 12

const samples_a_link = 6

// The nodes between `from` and `to` may be any distance apart.
pub fn made_good(rough: Track, from: Int, to: Int) -> Track {
  var even = with_posts_apart(evened_between(rough, from, to))
  last = to + even.nodes.size - rough.nodes.size
  if ease(edit even.nodes, from, last) { even = with_posts_apart(evened_between(even, from, last)) }
  rounded(even)
}

pub fn rounded(take shape: Track) -> Track {
  for edit node in shape.nodes {
    node = node.map(n => (n * parts_a_unit).round() / parts_a_unit)
  }

  shape
}

// Spaces the nodes evenly between two that stay where they are.
pub fn evened_between(rough: Track, from: Int, to: Int) -> Track {
  path = List.filled_by(
    (to - from) * samples_a_link + 1,
    i => through(
      rough.nodes,
      from + i / samples_a_link,
      F64(i % samples_a_link) / F64(samples_a_link),
    ),
  )
  var lengths: List<F64> = [0.0]
  for i in 1..path.size {
    lengths.push(lengths[i - 1] + distance(path[i - 1], path[i]))
  }

  links = max((lengths[path.size - 1] / track.spacing).round().to_int_clamped(), 1)
  link = lengths[path.size - 1] / F64(links)

  var between = List<Vector>(), next = 1
  for i in 1..links {
    wanted = F64(i) * link
    while lengths[next] < wanted { next += 1 }
    share = (wanted - lengths[next - 1]) / (lengths[next] - lengths[next - 1])
    between.push(path[next - 1].mix(path[next], share))
  }

  // A post keeps its distance along the wire.
  replaced_between(rough, from, to, between, post => {
    (lengths[(post - from) * samples_a_link] / link).round().to_int_clamped()
  })
}

// Puts `path` in place of the wire between two nodes, and renumbers the posts. For a post that
// stood between those, `links_to` says how many links past `from` it stands now.
pub fn replaced_between(
  shape: Track,
  from: Int,
  to: Int,
  path: [Vector],
  links_to: fn(Int) -> Int,
) -> Track {
  var nodes: List<Vector> = shape.nodes[..from + 1]
  nodes.extend(path)
  nodes.extend(shape.nodes[to..])
  gained = nodes.size - shape.nodes.size
  posts = shape.posts.map(post => if post <= from {
    post
  } else if post < to {
    from + links_to(post)
  } else {
    post + gained
  })

  Track { nodes, posts }
}

// A point on the way from this node to the next. Unlike the curve that marbles ride, this one goes
// through the nodes, so the wire doesn't shrink each time that it's bent.
fn through(nodes: [Vector], node: Int, t: F64) -> Vector {
  if t == 0.0 { return nodes[node] }
  (a, b) = (nodes[node], nodes[node + 1])
  after = nodes.get(node + 2) else b * 2.0 - a
  curve.between(a, (b - nodes[node - 1]) / 2.0, b, (after - a) / 2.0, t)
}

// Posts that have been crowded together stand a little apart, in the same order.
fn with_posts_apart(take shape: Track) -> Track {
  edit posts = shape.posts
  for i in 1..posts.size { posts[i] = max(posts[i], posts[i - 1] + post_gap) }
  var limit = shape.nodes.size - 2
  for i in reverse 0..posts.size {
    posts[i] = min(posts[i], limit)
    limit = posts[i] - post_gap
  }

  shape
}

// Returns false if there was no bend to ease.
fn ease(edit nodes: List<Vector>, from: Int, to: Int) -> Bool {
  for pass in 0..easing_passes {
    before = copy nodes
    for i in from + 1..to {
      if curve.bends_tighter(before[i - 1..i + 2], easy_bend) {
        nodes[i] = before[i].mix(before[i - 1].mix(before[i + 1], 0.5), 0.4)
      }
    }

    if nodes == before { return pass > 0 }
  }

  true
}
