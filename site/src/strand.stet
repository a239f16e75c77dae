// How much of the wire a marble can touch from where it is. Where a loop crosses itself, the other
// strand is really behind or in front, though the picture is flat.
import ./wire { Wire }

// Spots that are no further apart along the wire than this are always on the same strand.
pub const strand_nodes = 12.0

// The length of wire that a marble at this spot can press against. Where valleys may be narrow,
// that's the whole valley. It's no more, or marbles could hold a hill's two sides crossed.
pub fn around(wire: Wire, along: F64) -> (F64, F64) {
  (from, to) = (along - strand_nodes, along + strand_nodes)
  if not wire.origin.may_have_narrow_valleys() { return (from, to) }
  behind = wire.summits.last_where(top => F64(top) <= along and shuts_in(wire, top, along)) else 0
  ahead = wire.summits.first_where(top => F64(top) > along and shuts_in(wire, top, along))
    else wire.nodes.size
  (min(from, F64(behind)), max(to, F64(ahead)))
}

// A valley goes on past a hill that's lower than the spot.
fn shuts_in(wire: Wire, summit: Int, along: F64) -> Bool {
  wire.is_loop_top(summit) or wire.curled[summit].y <= wire.curled[along.round().to_int_clamped()].y
}
