// A slow model of a sound track, from the owner's words. It goes by the smooth curve that a player
// sees, and shares nothing with soundness.stet or loops.stet.
import ../cabinet
import ../curve
import ../plane { Vector, distance, xy }
import ../track { Track }
import ../wire { Wire }

// The curve is sampled twice for each node, so these are about 7.5 apart.
fn samples(nodes: [Vector]) -> List<Vector> {
  List.filled_by(2 * (nodes.size - 3) + 1, i => curve.point(nodes, 1.0 + F64(i) / 2.0))
}

fn is_left_of(a: Vector, b: Vector, at: Vector) -> Bool { (b - a).cross(at - a) < 0.0 }

// The pairs of samples after which the curve crosses itself.
fn crossings(points: [Vector]) -> List<(Int, Int)> {
  var found = List<(Int, Int)>()
  for i in 0..points.size - 1 {
    for j in i + 2..points.size - 1 {
      (a, b, c, d) = (points[i], points[i + 1], points[j], points[j + 1])
      if is_left_of(a, b, c) != is_left_of(a, b, d) and is_left_of(c, d, a) != is_left_of(c, d, b) {
        found.push((i, j))
      }
    }
  }

  found
}

// Each loop turns the wire through a whole circle.
pub fn loop_count(track: Track) -> Int {
  var turned = 0.0
  for i in 2..track.nodes.size {
    (into, out) = (track.nodes[i - 1] - track.nodes[i - 2], track.nodes[i] - track.nodes[i - 1])
    turned -= into.cross(out).atan2(into.dot(out)).to_degrees()
  }

  (turned / 360.0).round().to_int_clamped()
}

fn shows(at: Vector, radius: F64) -> Bool {
  radius < at.x < 1440.0 - radius and radius < at.y < cabinet.floor_at(at.x) - radius
}

// Everything that a player would find wrong with the track.
pub fn faults(track: Track) -> List<Text> {
  (wire, points) = (Wire(track), samples(track.nodes))
  var found = List<Text>()
  if not points.all(at => shows(at, 3.0)) { found.push("the wire is out of sight") }
  if not shows(wire.bell(), 23.0) { found.push("the bell is out of sight") }
  if track.posts.size != 4 or track.posts != Set.of(track.posts).map(post => post).sorted() {
    found.push("the posts aren't four in order")
  }

  for post in 0..track.posts.size {
    if not shows(wire.knob(post), 14.0) { found.push("a knob is out of sight") }
  }

  if distance(points[0], xy(69.1, 58.0)) > 1.0 { found.push("it isn't at the lift") }
  if points[6].y <= points[0].y { found.push("it starts uphill") }
  for i in 2..track.nodes.size {
    (a, b, c) = (track.nodes[i - 2], track.nodes[i - 1], track.nodes[i])
    radius = distance(a, b) * distance(b, c) * distance(c, a) / (2.0 * (b - a).cross(c - a).abs())
    if radius < 24.9 { found.push("it's bent too tightly") }
  }

  crossed = crossings(points)
  if loop_count(track) > 3 { found.push("it has too many loops") }
  if crossed.size != loop_count(track) { found.push("it doesn't cross once for each loop") }
  for i in 1..points.size {
    if points[i].x <= points[i - 1].x and not crossed.any(((from, to)) => from < i <= to) {
      found.push("it runs backward")
    }

    for j in i + 12..points.size {
      if distance(points[i], points[j]) < 36.0
          and not crossed.any(((from, to)) => (i - from).abs() < 15 and (j - to).abs() < 15) {
        found.push("a steel marble doesn't fit")
      }
    }
  }

  Set.of(found).map(fault => fault)
}

fn distance_to_line(at: Vector, line: [Vector]) -> F64 {
  var least = F64.infinity()
  for i in 1..line.size {
    (from, way) = (line[i - 1], line[i] - line[i - 1])
    share = ((at - from).dot(way) / way.length_squared()).clamp(0.0, 1.0)
    least = min(least, distance(at, from + way * share))
  }

  least
}

// The furthest that a point of either line is from the other line.
pub fn widest_gap(one: [Vector], other: [Vector]) -> F64 {
  (one.map(at => distance_to_line(at, other)) + other.map(at => distance_to_line(at, one))).max()
    else panic("the lines are empty")
}
