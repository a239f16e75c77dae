// Adding, resizing and removing loops on the workbench. Each tries a few ways, and gives none if no
// way is sound.
import ./curve
import ./loops { Loop }
import ./plane { Vector, distance, xy }
import ./soundness { SoundTrack, has_room_for_knob }
import ./splice
import ./track { Track }

// A new loop is a copy of Big Dipper's, upright and with its crossing at zero.
const pattern = upright(track.classic.nodes, loops.of(track.classic.nodes)[0])

// The sizes to try for one, beside Big Dipper's. A small loop is easy to get round.
const new_sizes = [0.85, 0.72]

// The share of the wire's slope that it leans with, and how far its crossing stands off the wire.
const stances = [(1.0, 10.0), (1.0, 25.0), (1.0, 40.0), (0.6, 20.0), (0.6, 40.0), (0.3, 40.0)]

// How many nodes may be rebent on each side of a loop, to lead the wire in and out.
const lead_nodes = [6, 8, 5, 10, 4, 12, 3, 2]

// One press makes a loop this much larger or smaller.
const growth = 1.12

// A loop is left a little longer than it has to be, so that it can still be dragged about.
const smallest_loop = soundness.fewest_loop_nodes + 2.0

fn upright(nodes: [Vector], one: Loop) -> List<Vector> {
  level = (nodes[one.enters + 1] - nodes[one.enters]) + (nodes[one.leaves + 1] - nodes[one.leaves])
  nodes[one.enters..one.leaves + 2].map(
    node => turned(node - one.crossing, -level.y.atan2(level.x))
  )
}

fn turned(vector: Vector, angle: F64) -> Vector {
  vector * angle.cos() + xy(-vector.y, vector.x) * angle.sin()
}

// A loop over this node. Of the ways that fit, it takes the one that leads in and out most gently.
pub fn with_loop_at(from: SoundTrack, node: Int) -> SoundTrack? {
  nodes = from.track.nodes[..]
  forward = curve.tangent(nodes, F64(node))
  for size in new_sizes {
    var ways = List<(Int, List<Vector>)>()
    for lead in lead_nodes.filter(lead => can_rebend(nodes, node - lead, node + lead)) {
      for (lean, lift) in stances {
        crossing = nodes[node] + curve.normal(nodes, F64(node)) * lift
        curl = pattern.map(at => crossing + turned(at * size, lean * forward.y.atan2(forward.x)))
        path = bridge(nodes[..node - lead + 1], curl) + curl + bridge(curl, nodes[node + lead..])
        ways.push((lead, path))
      }
    }

    for (lead, path) in ways.sorted_by(way => strain(nodes, node - way.0, node + way.0, way.1)) {
      if rebent(from, node - lead, node + lead, path, 1) is some(shape) { return shape }
    }
  }

  none
}

// How hard the wire would be bent, with `path` between these two nodes.
fn strain(nodes: [Vector], from: Int, to: Int, path: [Vector]) -> F64 {
  all = nodes[from - 1..from + 1] + path + nodes[to..to + 2]
  var total = 0.0
  for i in 2..all.size {
    (into, out) = (all[i - 1] - all[i - 2], all[i] - all[i - 1])
    turn = distance(into.normalize_or_zero(), out.normalize_or_zero())
    total += turn * turn / (into.length() + out.length())
  }

  total
}

// The wire goes on smoothly, under where the loop was.
pub fn without_loop(from: SoundTrack, one: Loop) -> SoundTrack? {
  nodes = from.track.nodes[..]
  for lead in lead_nodes {
    (first, last) = (one.enters - lead, one.leaves + 1 + lead)
    if can_rebend(nodes, first, last)
        and rebent(from, first, last, bridge(nodes[..first + 1], nodes[last..]), -1)
          is some(shape) {
      return shape
    }
  }

  none
}

// A loop grows from its crossing, so the wire outside it stays where it is.
pub fn with_loop_resized(from: SoundTrack, one: Loop, is_larger: Bool) -> SoundTrack? {
  scale = if is_larger { growth } else { 1.0 / growth }
  if F64(one.leaves - one.enters) * scale < smallest_loop { return none }
  var rough = copy from.track
  for i in one.enters + 1..=one.leaves { rough.nodes[i] = one.crossing.mix(rough.nodes[i], scale) }
  SoundTrack.of(splice.made_good(rough, one.enters, one.leaves + 1))
}

fn can_rebend(nodes: [Vector], from: Int, to: Int) -> Bool {
  from >= track.last_held_node and to < nodes.size - 1
}

// The nodes that lead smoothly from the end of one length of wire to the start of another.
fn bridge(before: [Vector], after: [Vector]) -> List<Vector> {
  (from, to) = (before[before.size - 1], after[0])
  span = distance(from, to)
  leaving = (from - before[before.size - 2]).normalize_or_zero() * span
  reaching = (after[1] - to).normalize_or_zero() * span
  links = (span / track.spacing).round().to_int_clamped(1, Int.max_value())
  List.filled_by(
    links - 1,
    i => curve.between(from, leaving, to, reaching, F64(i + 1) / F64(links)),
  )
}

// Puts `path` in place of the wire between two nodes, if that adds just this many loops. A post
// that stood there moves to the nearest of the new nodes.
fn rebent(sound: SoundTrack, from: Int, to: Int, path: [Vector], added: Int) -> SoundTrack? {
  old_nodes = sound.track.nodes[..]
  rough = splice.replaced_between(sound.track, from, to, path, post => {
    nearest([old_nodes[from]] + path + [old_nodes[to]], old_nodes[post])
  })

  shape = try SoundTrack.of(unburied(splice.made_good(rough, from, from + path.size + 1)))
  if loops.of(shape.track.nodes).size == loops.of(old_nodes).size + added { shape } else { none }
}

fn nearest(nodes: [Vector], to: Vector) -> Int {
  List.filled_by(nodes.size, i => i).min_by(i => distance(nodes[i], to)) else panic("no nodes")
}

// A post that has come down too low for its knob moves to the nearest node that's free and has
// room.
fn unburied(take shape: Track) -> Track {
  for i in 0..shape.posts.size {
    low = shape.posts[i]
    if has_room_for_knob(shape.nodes[low]) { continue }
    shape.posts[i] = List
        .filled_by(shape.nodes.size - 3, node => node + 2)
        .filter(node => has_room_for_knob(shape.nodes[node]))
        .filter(
          node => shape.posts.all(post => post == low or (post - node).abs() >= splice.post_gap)
        )
        .min_by(node => (node - low).abs())
      else low
  }

  shape.posts.sort()
  shape
}
