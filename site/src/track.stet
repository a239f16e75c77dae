// The shapes that the wire is curled into, written as a wire bender would make them.
import ./plane { Vector, xy }

// The length of wire from one node to the next.
pub const spacing = 15.0

const first_node = xy(58.0, 48.0)
const first_heading = -42.0

// A length of wire, and the degrees that it turns through. Valleys and loops are positive.
pub type Bend = (F64, F64)

// `posts` has the nodes that the movable posts hold.
pub data Track { bends: List<Bend>, posts: List<Int> }

pub const classic = Track {
  bends: [
    // A dip, a hill and a plunge.
    (110.0, 0.0), (150.0, 62.0), (100.0, -42.0), (150.0, -28.0), (260.0, 0.0), (290.0, 94.0),
    // The loop.
    (90.0, 60.0), (175.0, 168.0), (120.0, 52.0),
    // A wide valley, a second hill and the climb to the end.
    (370.0, 100.0), (110.0, 0.0), (110.0, -64.0), (60.0, 66.0), (50.0, 0.0),
  ],
  posts: [25, 46, 118, 133],
}

pub fn Track.nodes(self) -> List<Vector> {
  length = @bends.sum(bend => bend.0)
  var nodes: List<Vector> = [first_node]
  for i in 0..(length / spacing).to_int_clamped() {
    middle = (F64(i) + 0.5) * spacing

    // Taking an average eases each bend into the next.
    degrees = [-spacing, 0.0, spacing].sum(shift => @heading(middle + shift)) / 3.0
    angle = degrees.to_radians()
    nodes.push(nodes[i] + xy(angle.cos(), -angle.sin()) * spacing)
  }

  nodes
}

// The degrees above level that the wire points, this far from its first node.
fn Track.heading(self, distance: F64) -> F64 {
  var degrees = first_heading, left = distance
  for (length, turn) in @bends {
    degrees += turn * (left / length).clamp(0.0, 1.0)
    left -= length
  }

  degrees
}
