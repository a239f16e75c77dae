// A spot on the wire, as it's seen from a marble's center.
import ./curve
import ./place { Side }
import ./plane { Vector }
import ./track
import ./wire { Wire }

// Hands don't stretch a link to this length.
const longest_link = 2.0 * track.spacing

// `normal` points out of the side that faces the marble, and `height` is how far off the center is
// in that direction.
pub data Spot { along: F64, side: Side, normal: Vector, height: F64, distance: F64 }

pub fn Spot.new(wire: Wire, along: F64, center: Vector) -> Spot {
  (offset, normal) = (center - wire.point(along), curve.normal(wire.nodes, along))
  side = if offset.dot(normal) >= 0.0 { Side.running } else { Side.back }
  Spot {
    along,
    side,
    normal: normal * side.sign,
    height: offset.dot(normal).abs(),
    distance: offset.length(),
  }
}

// Each spot in this length of the wire at which it stops coming closer to `center`. Those that
// aren't `within` reach may be left out, which saves looking at most of a long wire.
pub fn approaches(
  wire: Wire,
  center: Vector,
  from: F64,
  to: F64,
  within: F64 = F64.infinity(),
) -> List<Spot> {
  var found = List<Spot>(), node = max(from, curve.start).ceil().to_int_clamped()
  last = min(to, wire.end()).to_int_clamped()
  while node <= last {
    links_away = (plane.distance(wire.nodes[node], center) - within) / longest_link
    if links_away < 1.0 and curve.is_approach(wire.nodes, center, node) {
      found.push(Spot(wire, curve.foot(wire.nodes, center, F64(node)), center))
    }

    node += links_away.to_int_clamped(1, wire.nodes.size)
  }

  found
}
