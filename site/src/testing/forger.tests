// Makes links to wires that Copy link would refuse. It packs them by itself and shares nothing with
// link.stet, so that one slip can't change both.
import codec
import ../plane { Vector, xy }
import ../track { Track }

pub fn forged_link(shape: Track) -> Text {
  var bytes = List<u8>(), last = xy(58.0, 48.0) * 1024.0
  for number in [shape.nodes.size] + shape.posts { bytes.put_be16(u16(number)) }
  for node in shape.nodes {
    at = (node * 1024.0).map(parts => parts.round())
    for step in [at.x - last.x, at.y - last.y] {
      bytes.put_be16(u16(32_768 + step.to_int_clamped()))
    }

    last = at
  }

  "track=" + codec.base64_url(bytes)
}

// It goes straight on from the lift, for this many nodes.
pub fn straight(count: Int) -> Track {
  step = xy(11_415.0, 10_278.0) / 1024.0
  Track {
    nodes: List.filled_by(count, i => xy(58.0, 48.0) + step * F64(i)),
    posts: [5, 10, 15, 20],
  }
}

// It comes straight down from the lift, and then goes round and round one circle.
pub fn circling(count: Int) -> Track {
  var nodes: List<Vector> = [xy(58.0, 48.0)]
  for step in 0..count - 1 {
    angle = (42.0).to_radians() - 0.3 * F64(max(step - 30, 0))
    nodes.push(nodes[step] + xy(angle.cos(), angle.sin()) * 15.0)
  }

  Track { nodes, posts: [10, 12, 14, 16] }
}
