// The shapes that the wire is curled into, written as a wire bender would make them.
import json { Json }
import ./plane { Vector, xy }

// The length of wire from one node to the next.
pub const spacing = 15.0

const first_node = xy(58.0, 48.0)
const first_heading = -42.0

// Every track is the same as far as this node, so that the lift's marbles land on it.
pub const last_held_node = 2

// A length of wire, and the degrees that it turns through. Valleys and loops are positive.
pub type Bend = (F64, F64)

// `posts` has the nodes that the movable posts hold.
pub data Track { nodes: List<Vector>, posts: List<Int> }
pub Track is Json

pub const classic = Track {
  nodes: curl([
    // A dip, a hill and a plunge.
    (110.0, 0.0), (150.0, 62.0), (100.0, -42.0), (150.0, -28.0), (260.0, 0.0), (290.0, 94.0),
    // The loop.
    (90.0, 60.0), (175.0, 168.0), (120.0, 52.0),
    // A wide valley, a second hill and the climb to the end.
    (370.0, 100.0), (110.0, 0.0), (110.0, -64.0), (60.0, 66.0), (50.0, 0.0),
  ]),
  posts: [25, 46, 118, 133],
}

const camelback = Track {
  nodes: curl([
    // A plunge into the loop.
    (30.0, 0.0), (90.0, -16.0), (350.0, 0.0), (300.0, 100.0),
    (140.0, 56.0), (175.0, 170.0), (90.0, 58.0),
    // A long hill, and a valley beyond it.
    (310.0, 82.0), (80.0, 0.0), (120.0, -18.0), (120.0, -54.0), (80.0, -12.0),
    (220.0, 100.0), (90.0, 0.0),
  ]),
  posts: [22, 94, 108, 138],
}

const twins = Track {
  nodes: curl([
    // A plunge into the first loop.
    (30.0, 0.0), (80.0, -18.0), (350.0, 0.0), (320.0, 104.0),
    (90.0, 58.0), (165.0, 170.0), (120.0, 60.0),
    // The second loop.
    (290.0, 76.0), (70.0, 60.0), (155.0, 170.0), (70.0, 54.0),
    // A valley, a hill and the climb to the end.
    (270.0, 78.0), (80.0, 0.0), (170.0, -56.0), (100.0, 70.0), (90.0, 0.0),
  ]),
  posts: [22, 79, 130, 152],
}

// The tracks that come with the page.
pub table BuiltIn | title: Str   | track: Track {
  classic         | "Big Dipper" | classic
  camelback       | "Camelback"  | camelback
  twins           | "Twin Loops" | twins
}

// It's none unless the track is exactly one of those.
pub fn BuiltIn.of(track: Track) -> BuiltIn? {
  BuiltIn.all.first_where(which => which.track == track)
}

// The nodes of a wire that starts at the lift, and has these bends.
pub fn curl(bends: [Bend]) -> List<Vector> {
  length = bends.sum(bend => bend.0)
  var nodes: List<Vector> = [first_node]
  for i in 0..(length / spacing).to_int_clamped() {
    middle = (F64(i) + 0.5) * spacing

    // Taking an average eases each bend into the next.
    degrees = [-spacing, 0.0, spacing].sum(shift => heading(bends, middle + shift)) / 3.0
    angle = degrees.to_radians()
    nodes.push(nodes[i] + xy(angle.cos(), -angle.sin()) * spacing)
  }

  nodes
}

// The degrees above level that the wire points, this far from its first node.
fn heading(bends: [Bend], distance: F64) -> F64 {
  var degrees = first_heading, left = distance
  for (length, turn) in bends {
    degrees += turn * (left / length).clamp(0.0, 1.0)
    left -= length
  }

  degrees
}
