// Watches for what a marble does over many steps, so that each deed is reported once.
import ./body { Body }
import ./marble
import ./wire { Wire }

pub type Lookout {
  // How far each marble has got, if it has kept to the wire since it was below a loop's upper half.
  climbs: [F64?; marble.count],
}

pub fn Lookout.new() -> Lookout { Lookout { climbs: [none; marble.count] } }

// Whether the marble tops a loop in moving to `to`. One that's only thrown against the top doesn't.
pub fn Lookout.sees_loop(edit self, wire: Wire, body: Body, to: F64) -> Bool {
  is_below = not wire.runs_backward(body.along.to_int_clamped())
  is_climbing = body.side == :running
    and not body.is_clear_of_wire
    and (is_below or (@climbs[body.id] is some(last) and last.is_near(body.along, 1.0)))
  has_looped = is_climbing
    and body.along.floor() != to.floor()
    and wire.is_loop_top(max(body.along, to).to_int_clamped())
  @climbs[body.id] = if is_climbing and not has_looped { to } else { none }
  has_looped
}
