// Where the dashed line's caption goes, so that nothing crosses it.
import ./cabinet
import ./marble
import ./plane { Vector }
import ./sculpture { Sculpture }
import ./track { BuiltIn }

// How far the words reach from their middle on the line, in the widest of the page's fonts. They
// take two lines on an upright phone.
table Layout | half_width: F64 | above: F64 | below: F64 {
  one_line   | 112.0           | 24.0       | 0.0
  two_lines  | 118.0           | 40.0       | 38.0
}

// The line is drawn no higher than this.
pub const highest_line = 24.0

const lift_edge = 76.0

// How far each thing reaches from the point that stands for it.
const wire_reach = 12.0
const post_reach = 22.0
const bell_reach = 38.0

// The caption stays until something comes within the first of these, and moves only to where it has
// the second. So it doesn't flicker.
const least_room = 4.0
const new_room = 16.0

// The middle of the words, in each layout. It's none where there's no room for them.
pub data Caption { one_line: F64? = none, two_lines: F64? = none }

// No valley is near this height, so the caption doesn't hop about once the marbles have settled.
const mid_height = 380.0

// The middle of a gap that the dashed line's caption fits in. No one gap is open at every height.
table caption_x(which: BuiltIn, is_low: Bool) -> F64 {
  :classic   | false => 1080.0
  :classic   | true  => 230.0
  :camelback | false => 395.0
  :camelback | true  => 1130.0
  :twins     | false => 950.0
  :twins     | true  => 1127.0
}

// `reach` is the line's height.
pub fn Caption.follow(edit self, sculpture: Sculpture, reach: F64) {
  if sculpture.wire.origin is :built_in(which) {
    x = caption_x(which, reach > mid_height)
    (@one_line, @two_lines) = (x, x)
  } else {
    y = max(reach, highest_line)
    @one_line = placed(sculpture, :one_line, y, @one_line)
    @two_lines = placed(sculpture, :two_lines, y, @two_lines)
  }
}

fn placed(sculpture: Sculpture, layout: Layout, y: F64, was: F64?) -> F64? {
  if y < layout.above { return none }
  if was is some(x) and gaps(sculpture, layout, y, least_room).any(gap => gap.0 <= x <= gap.1) {
    return x
  }

  (from, to) = try gaps(sculpture, layout, y, new_room).max_by(gap => gap.1 - gap.0)
  ((from + to) / 2.0).round()
}

// The ranges in which the caption's middle would have this much room all round.
fn gaps(sculpture: Sculpture, layout: Layout, y: F64, room: F64) -> List<(F64, F64)> {
  (top, bottom) = (y - layout.above - room, y + layout.below + room)
  var blocked: List<(F64, F64)> = [(cabinet.width, cabinet.width)]
  for (at, reach) in things(sculpture) {
    if top - reach < at.y < bottom + reach { blocked.push((at.x - reach, at.x + reach)) }
  }

  // A post goes all the way down to the floor.
  wire = sculpture.wire
  for i, post in wire.posts {
    (head, knob) = (wire.nodes[post.node], wire.knob(i))
    if min(head.y, knob.y - post_reach) < bottom {
      blocked.push((min(head.x, knob.x) - post_reach, max(head.x, knob.x) + post_reach))
    }
  }

  var found = List<(F64, F64)>(), clear_from = lift_edge
  for (from, to) in blocked.sorted_by(range => range.0) {
    gap = (clear_from + room + layout.half_width, from - room - layout.half_width)
    if gap.0 <= gap.1 { found.push(gap) }
    clear_from = max(clear_from, to)
  }

  found
}

fn things(sculpture: Sculpture) -> List<(Vector, F64)> {
  sculpture.wire.nodes.map(node => (node, wire_reach))
    + List.filled_by(marble.count, id => (sculpture.position(id), marble.radius(id)))
    + [(sculpture.wire.bell(), bell_reach)]
}
