// Finds a wire's loops, by where it crosses itself.
import ./plane { Vector, distance }

// The wire comes into the loop on the link from node `enters`, and crosses that link on the one
// from node `leaves`.
pub data Loop { enters: Int, leaves: Int, crossing: Vector }

// Nodes that are fewer than this many apart are on one stretch of the wire.
const stretch_nodes = 5

// Each pair of nodes on different stretches that are less than `gap` apart, in the wire's order.
// A tangle can have millions, so it stops once it has more than `most`.
pub fn close_nodes(nodes: [Vector], gap: F64, most: Int = Int.max_value()) -> List<(Int, Int)> {
  var pairs = List<(Int, Int)>()
  longest = longest_link(nodes)
  for i in 0..nodes.size {
    var j = i + stretch_nodes
    while j < nodes.size {
      spare = distance(nodes[i], nodes[j]) - gap
      if spare < 0.0 { pairs.push((i, j)) }
      if pairs.size > most { return pairs }

      // The wire can't come any closer than its links are long.
      j += (spare / longest).to_int_clamped(1, nodes.size)
    }
  }

  pairs
}

fn longest_link(nodes: [Vector]) -> F64 {
  var longest = 0.0
  for i in 1..nodes.size { longest = max(longest, distance(nodes[i - 1], nodes[i])) }
  longest
}

// There's one for each crossing, in the wire's order.
pub fn of(nodes: [Vector]) -> List<Loop> {
  var found = List<Loop>()
  for (enters, leaves) in close_nodes(nodes, 2.0 * longest_link(nodes)) {
    if leaves + 1 < nodes.size and crossing(nodes, enters, leaves) is some(at) {
      found.push(Loop { enters, leaves, crossing: at })
    }
  }

  found
}

// Where the links from these two nodes cross, if they do.
fn crossing(nodes: [Vector], first: Int, second: Int) -> Vector? {
  (a, b, c, d) = (nodes[first], nodes[first + 1], nodes[second], nodes[second + 1])
  (off_a, off_b) = ((d - c).cross(a - c), (d - c).cross(b - c))
  (off_c, off_d) = ((b - a).cross(c - a), (b - a).cross(d - a))
  if (off_a > 0.0) == (off_b > 0.0) or (off_c > 0.0) == (off_d > 0.0) { return none }
  a.mix(b, off_a / (off_a - off_b))
}

// Whether the link from this node is in the loop, and has no say in the curve outside it.
pub fn Loop.has(self, node: Int) -> Bool { @enters + 1 < node < @leaves - 1 }
