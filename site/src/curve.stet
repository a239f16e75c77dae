// The smooth curve that a row of nodes stands for, which is a cubic B-spline. Its curvature has no
// jumps, so a marble feels no bumps between nodes. It runs from node 1 to the last but one.
import ./plane { Vector, xy }

pub const start = 1.0

pub fn end(nodes: [Vector]) -> F64 { F64(nodes.size - 2) }

// A spot on the curve is a mix of four nodes in a row.
pub data Blend { first: Int, weights: [F64; 4] }

pub fn Blend.of(self, nodes: [Vector]) -> Vector {
  var x = 0.0, y = 0.0
  for i, weight in @weights {
    x += nodes[@first + i].x * weight
    y += nodes[@first + i].y * weight
  }

  xy(x, y)
}

// The first of the four nodes, and how far `along` is from the second to the third.
fn locate(nodes: [Vector], along: F64) -> (Int, F64) {
  node = along.floor().to_int_clamped(1, nodes.size - 3)
  (node - 1, along - F64(node))
}

pub fn blend(nodes: [Vector], along: F64) -> Blend {
  (first, t) = locate(nodes, along)
  s = 1.0 - t
  Blend { first, weights: [s * s * s / 6.0, inner_weight(t), inner_weight(s), t * t * t / 6.0] }
}

fn inner_weight(t: F64) -> F64 { 2.0 / 3.0 - t * t + t * t * t / 2.0 }

pub fn point(nodes: [Vector], along: F64) -> Vector { blend(nodes, along).of(nodes) }

fn slope(nodes: [Vector], along: F64) -> Vector {
  (first, t) = locate(nodes, along)
  s = 1.0 - t
  weights = [-s * s / 2.0, (1.5 * t - 2.0) * t, (2.0 - 1.5 * s) * s, t * t / 2.0]
  Blend { first, weights }.of(nodes)
}

pub fn tangent(nodes: [Vector], along: F64) -> Vector {
  slope(nodes, along).normalize() else xy(1.0, 0.0)
}

// The direction straight out of the running side.
pub fn normal(nodes: [Vector], along: F64) -> Vector {
  forward = tangent(nodes, along)
  xy(forward.y, -forward.x)
}

// Slides from `guess` to the spot that's level with `target`. Since it only looks nearby, it stays
// on its own strand where a loop crosses itself.
pub fn foot(nodes: [Vector], target: Vector, guess: F64) -> F64 {
  var along = guess.clamp(start, end(nodes)), stride = 1.0, last_slide = 0.0
  for _ in 0..12 {
    forward = slope(nodes, along)
    slide = (target - point(nodes, along)).dot(forward) / max(forward.length_squared(), 1.0)

    // Outside a sharp bend each slide overshoots, so it has to close in by halves.
    if slide * last_slide < 0.0 { stride = last_slide.abs() / 2.0 }
    last_slide = slide.clamp(-stride, stride)
    along = (along + last_slide).clamp(start, end(nodes))
    if slide.abs() < 1e-4 { break }
  }

  along
}

// The spot that's nearest to `target`, on any strand.
pub fn nearest(nodes: [Vector], target: Vector) -> F64 {
  var best = 1, least = F64.infinity()
  for i in 1..nodes.size - 1 {
    away = (nodes[i] - target).length_squared()
    if away < least { (best, least) = (i, away) }
  }

  foot(nodes, target, F64(best))
}

// Whether the curve comes closer to `target` at this node than it does on either side. Each strand
// that passes has one such node, and so does each wall of a corner.
pub fn is_approach(nodes: [Vector], target: Vector, node: Int) -> Bool {
  away = (nodes[node] - target).length_squared()
  (node == 1 or away < (nodes[node - 1] - target).length_squared())
    and (node == nodes.size - 2 or away <= (nodes[node + 1] - target).length_squared())
}

// Whether the curve turns more sharply anywhere than a circle of this radius does.
pub fn bends_tighter(nodes: [Vector], radius: F64) -> Bool {
  for i in 1..nodes.size - 1 {
    (into, out) = (nodes[i] - nodes[i - 1], nodes[i + 1] - nodes[i])
    turn = plane.distance(into.normalize_or_zero(), out.normalize_or_zero())
    if (into.length() + out.length()) / 2.0 < turn * radius { return true }
  }

  false
}

// The cubic that leaves `from` and reaches `to` with these velocities, as `t` goes from 0 to 1.
pub fn between(from: Vector, leaving: Vector, to: Vector, reaching: Vector, t: F64) -> Vector {
  from.mix(to, plane.eased(t)) + (leaving * (1.0 - t) - reaching * t) * (t * (1.0 - t))
}
