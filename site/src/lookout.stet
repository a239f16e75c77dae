// Watches for what a marble does over many steps, so that each deed is reported once.
import ./body { Body }
import ./marble
import ./plane { distance }
import ./wire { Wire }

// A marble rings the bell by striking its dome, which is narrower than the rim.
const bell_dome_radius = 18.0

// A marble that has rung the bell has to go this far from it before it can ring it again.
const run_up = 70.0

pub type Lookout {
  // How far each marble has got, if it has kept to the wire since it was below a loop's upper half.
  climbs: [F64?; marble.count],
  has_rung: [Bool; marble.count],
}

pub fn Lookout.new() -> Lookout {
  Lookout { climbs: [none; marble.count], has_rung: [false; marble.count] }
}

// Whether the marble tops a loop in moving to `to`. One that's only thrown against the top doesn't.
pub fn Lookout.sees_loop(edit self, wire: Wire, body: Body, to: F64) -> Bool {
  is_below = not wire.runs_backward(body.along.to_int_clamped())
  is_climbing = body.side == :running
    and not body.is_clear_of_wire
    and (is_below or (@climbs[body.id] is some(last) and last.is_near(body.along, 1.0)))
  has_looped = is_climbing
    and body.along.floor() != to.floor()
    and wire.is_loop_top(max(body.along, to).to_int_clamped())
  @climbs[body.id] = if is_climbing and not has_looped { to } else { none }
  has_looped
}

// Whether the marble rings the bell. That swings aside, so it's only the stop that turns one back.
pub fn Lookout.hears_bell(edit self, wire: Wire, body: Body) -> Bool {
  away = distance(body.end(), wire.bell())
  is_striking = body.has_struck_bell or away < bell_dome_radius + marble.radius(body.id)
  had_rung = @has_rung[body.id]
  @has_rung[body.id] = is_striking or (had_rung and away < run_up)
  is_striking and not had_rung
}
