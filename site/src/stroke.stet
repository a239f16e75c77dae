// A pull that plays by itself, for the buttons. It has the same grip as a person's hand.
import ./grip { Grip }
import ./place { step_seconds }
import ./plane { Vector, eased, xy }
import ./procession { Procession }
import ./sculpture { Sculpture }
import ./track

// A pluck slides this many nodes in a step, which keeps up with a marble from the lift. Much faster
// and it would outrun the wire's own waves, and crack it like a whip.
const slide = 900.0 / track.spacing * step_seconds

// A stroke draws the wire to `pull`, holds it, and then eases it back. The times are in seconds. A
// pluck takes no time over that, since it just lets go.
pub table Kind | pull: Vector   | draw: F64 | hold: F64 | ease: F64 {
  pump         | xy(0.0, -37.0) | 0.3       | 0.2       | 0.5
  rock         | xy(80.0, 0.0)  | 0.3       | 0.9       | 0.3
  pluck        | xy(0.0, 92.0)  | 0.7       | 0.1       | 0.0
  flick        | xy(0.0, 44.0)  | 0.1       | 0.08      | 0.0
}

// `along` is how far the grip has slid, to a part of a node.
pub data Stroke { kind: Kind, grip: Grip, along: F64, from: Vector, seconds: F64 = 0.0 }

pub fn Stroke.new(kind: Kind, sculpture: Sculpture, node: Int) -> Stroke {
  Stroke {
    kind,
    grip: Grip(sculpture.wire, node),
    along: F64(node),
    from: sculpture.wire.offset(node),
  }
}

// Lifting does nothing for marbles that have stalled, so those are rocked sideways instead.
pub fn pump(sculpture: Sculpture) -> Stroke? {
  procession = try Procession.of(sculpture)
  Stroke(if procession.is_stalled() { :rock } else { :pump }, sculpture, procession.valley)
}

pub fn pluck(sculpture: Sculpture) -> Stroke? {
  Stroke(:pluck, sculpture, (try Procession.of(sculpture)).middle())
}

// A pump, if this is the moment for one.
pub fn timely_pump(sculpture: Sculpture) -> Stroke? {
  procession = try Procession.of(sculpture)
  if procession.is_sweeping() or procession.is_stalled() { pump(sculpture) } else { none }
}

// Returns false once it has let go.
pub fn Stroke.step(edit self, edit sculpture: Sculpture) -> Bool {
  @seconds += step_seconds
  easing = @seconds - @kind.draw - @kind.hold
  if easing >= @kind.ease { return false }

  // A pluck slides along the wire, to be under the marbles when it lets go.
  if @kind == :pluck and Procession.of(sculpture) is some(procession) {
    @along += (F64(procession.middle()) - @along).clamp(-slide, slide)
    @grip.node = @along.round().to_int_clamped()
  }

  @grip.goal = if easing > 0.0 {
    @kind.pull * (1.0 - eased(easing / @kind.ease))
  } else {
    @from.mix(@kind.pull, eased(@seconds / @kind.draw))
  }

  @grip.step(edit sculpture.wire)
  true
}
