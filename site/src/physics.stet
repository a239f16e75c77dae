// Works out one step of the marbles and the wire together. Everything first moves freely. Then each
// marble and the wire are pushed apart by just enough that they end the step touching. Neighbors
// disturb each other through the wire, so this is repeated until the pushes agree.
import ./body { Body }
import ./curve { Blend }
import ./lookout { Lookout }
import ./marble
import ./place { step_seconds }
import ./plane { Vector }
import ./rules { Move, Moves, Places }
import ./strand
import ./wire { Wire, give }

const rounds = 6

// The cosine of the most that smooth wire turns under a marble in one step.
const sharpest_turn = 0.9

// The pushes never quite agree, so a marble that ends this near the wire is touching it.
const seat_slack = 0.25

// A marble that has been squeezed into a prop comes back out by this much in a step.
const easing_out = 1.0

// There's a stop this many nodes in from each end of the wire, so no marble just rolls off. The
// far one is the bell.
const stop_inset = 1.0
const stop_bounce = 0.5

const marble_bounce = 0.35
const softest_clack = 25.0
const parting_rate = 60.0
const parting_speed = 140.0
const deep_overlap = 3.0

pub type Happening = clacked(speed: F64) | looped(marble.Id) | rang

// Where a body would meet the wire at the end of the step.
type Contact {
  body: Int,
  spot: Blend,
  // The gap is measured along `normal`, and the push goes along `direction`.
  normal: Vector,
  direction: Vector,
  standoff: F64,
  // The impulse that would keep them touching. Only a positive one is ever given.
  needed: F64 = 0.0,
}

// Moves the wire, and proposes a move for each marble.
pub fn step(
  edit wire: Wire,
  places: Places,
  edit lookout: Lookout,
  edit happenings: List<Happening>,
) -> Moves {
  var bodies = List<Body>()
  for id in 0..marble.count {
    if Body.of(wire, id, places[id]) is some(loose) { bodies.push(loose) }
  }

  wire.step()

  // A prop is a second spot that pushes a marble. It has no say in whether the marble stays on.
  var contacts = List<Contact>(), props = List<Contact>()
  for i in 0..bodies.size {
    bodies[i].fall()
    bodies[i].bounce_off_cabinet()
    if find_contact(wire, bodies[i], i) is some(contact) { contacts.push(contact) }
    if find_prop(wire, bodies[i], i) is some(prop) { props.push(prop) }
  }

  pairs = close_pairs(wire, bodies)
  for _ in 0..rounds {
    for (a, b) in pairs {
      toward = (bodies[b].start - bodies[a].start).normalize() else plane.xy(1.0, 0.0)
      speed = collide(edit bodies, a, b, toward)
      if speed > softest_clack { happenings.push(:clacked(speed)) }
      if way_to_part(wire, bodies[a], bodies[b]) is some(way) {
        _ = collide(edit bodies, a, b, way)
      }
    }

    for edit prop in props { prop.press(edit wire, edit bodies[prop.body]) }
    for edit contact in contacts {
      meet_stops(wire, edit bodies[contact.body])
      contact.press(edit wire, edit bodies[contact.body])
    }
  }

  moves = moves_of(wire, bodies, contacts)
  for body in bodies {
    if lookout.hears_bell(wire, body) { happenings.push(:rang) }
    if lookout.sees_loop(wire, body, moves[body.id].along) { happenings.push(:looped(body.id)) }
  }

  moves
}

fn find_contact(wire: Wire, body: Body, index: Int) -> Contact? {
  standoff = try body.standoff
  along = curve.foot(wire.nodes, body.end(), body.along)
  normal = curve.normal(wire.nodes, along) * body.side.sign
  spot = curve.blend(wire.nodes, along)

  // Pushing along the normal that the step began with is what stops a curve from draining energy.
  if normal.dot(body.normal) > sharpest_turn {
    return Contact { body: index, spot, normal, direction: body.normal, standoff }
  }

  // Hands can crumple the wire into a corner, where that normal is no guide. There the marble is
  // only kept from going further in, by a push that's straight away from the spot.
  away = (body.end() - spot.of(wire.nodes)).normalize() else normal
  apart = (body.start - spot.of(wire.nodes)).dot(away)
  Contact { body: index, spot, normal: away, direction: away, standoff: min(standoff, apart) }
}

fn find_prop(wire: Wire, body: Body, index: Int) -> Contact? {
  prop = try body.prop(wire)
  spot = curve.blend(wire.nodes, prop.along)
  away = (body.start - spot.of(wire.nodes)).normalize() else prop.normal
  standoff = min(prop.distance + easing_out, marble.radius(body.id))
  Contact { body: index, spot, normal: away, direction: away, standoff }
}

fn Contact.press(edit self, edit wire: Wire, edit body: Body) {
  gap = (body.end() - @spot.of(wire.nodes)).dot(@normal) - @standoff
  given = max(@needed, 0.0)
  @needed = given - gap / step_seconds / (1.0 / marble.mass(body.id) + give(@spot))
  impulse = @direction * (max(@needed, 0.0) - given)
  body.shove(impulse)
  wire.shove(@spot, -impulse)
}

fn meet_stops(wire: Wire, edit body: Body) {
  if body.along <= curve.start + stop_inset {
    _ = body.bounce(curve.tangent(wire.nodes, body.along), stop_bounce)
  } else if body.along >= wire.end() - stop_inset {
    speed = body.bounce(-curve.tangent(wire.nodes, body.along), stop_bounce)
    if speed > softest_clack { body.has_struck_bell = true }
  }
}

fn close_pairs(wire: Wire, bodies: [Body]) -> List<(Int, Int)> {
  var pairs = List<(Int, Int)>()
  for b in 0..bodies.size {
    for a in 0..b {
      if could_meet(wire, bodies[a], bodies[b]) { pairs.push((a, b)) }
    }
  }

  pairs
}

fn could_meet(wire: Wire, a: Body, b: Body) -> Bool {
  if gap_between(a, b) >= 2.0 * body.top_speed * step_seconds { return false }
  (from, to) = strand.around(wire, a.along)
  a.is_clear_of_wire or b.is_clear_of_wire or from < b.along < to
}

fn gap_between(a: Body, b: Body) -> F64 {
  plane.distance(a.start, b.start) - marble.radius(a.id) - marble.radius(b.id)
}

// A marble from a hand or another strand can arrive inside one that's here. Their centers could
// slide round each other, so they're also parted along the wire, in the order that they're in.
fn way_to_part(wire: Wire, a: Body, b: Body) -> Vector? {
  if (a.along - b.along).abs() > 1.0 or a.side != b.side { return none }
  if a.is_clear_of_wire or b.is_clear_of_wire or gap_between(a, b) > -deep_overlap { return none }
  forward = curve.tangent(wire.nodes, (a.along + b.along) / 2.0)
  if a.along <= b.along { forward } else { -forward }
}

// Pushes b along `toward`, and a the other way. Returns the speed at which they met.
fn collide(edit bodies: [Body], a: Int, b: Int, toward: Vector) -> F64 {
  closing = (bodies[a].velocity - bodies[b].velocity).dot(toward)

  // They may close the gap between them. If they overlap, they have to ease apart.
  gap = gap_between(bodies[a], bodies[b])
  allowed = if gap > 0.0 { gap / step_seconds } else { max(gap * parting_rate, -parting_speed) }
  if closing <= allowed { return 0.0 }
  rebound = if closing > softest_clack { closing * marble_bounce } else { 0.0 }
  lightness = 1.0 / marble.mass(bodies[a].id) + 1.0 / marble.mass(bodies[b].id)
  impulse = toward * ((closing - allowed + rebound) / lightness)
  bodies[a].shove(-impulse)
  bodies[b].shove(impulse)
  closing
}

fn moves_of(wire: Wire, bodies: [Body], contacts: [Contact]) -> Moves {
  var moves: Moves = [Move {}; marble.count]
  for body in bodies {
    moves[body.id] = Move {
      side: body.side,
      along: curve.foot(wire.nodes, body.end(), body.along),
      position: body.end(),
      velocity: body.velocity,
    }
  }

  for contact in contacts {
    touching = bodies[contact.body]
    moves[touching.id].push = contact.needed / step_seconds
    fit_to_wire(wire, touching, edit moves[touching.id])
  }

  moves
}

// A contact takes the wire to be straight, which a kink isn't. So the wire as it ends the step has
// the last word on whether staying on would need a pull.
fn fit_to_wire(wire: Wire, body: Body, edit move: Move) {
  (radius, foot) = (marble.radius(body.id), wire.point(move.along))
  has_sunk_in = body.standoff == radius and plane.distance(move.position, foot) < radius
  if move.push < 0.0 and not has_sunk_in { return }
  outward = (move.position - foot).normalize() else body.normal
  if has_sunk_in {
    (move.push, move.position) = (max(move.push, 0.0), foot + outward * radius)
  }

  // A kink can turn inside out, and take the side that the marble was on away from it. At either
  // end of the wire, it's the stop that holds the marble back.
  if not wire.spans(move.along) { return }
  seat = foot + curve.normal(wire.nodes, move.along) * (body.side.sign * radius)
  rise = (seat - move.position).dot(outward)
  if rise < -seat_slack {
    move.push = marble.mass(body.id) * rise / (step_seconds * step_seconds)
  }
}
