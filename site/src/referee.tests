// A referee, who watches every step of a game. It goes by where the marbles are and how they move,
// and never asks the physics what it meant to do.
import ./body
import ./cabinet
import ./curve
import ./grip { Grip }
import ./marble { Id }
import ./place { step_seconds, steps_a_second }
import ./plane { Vector, distance, xy }
import ./player { Player }
import ./sculpture { Sculpture }
import ./stroke { Stroke }
import ./track { Shape }
import ./wire { Wire }

const longest_move = body.top_speed * step_seconds
const kink_radius = 25.0

// A marble that's on the wire or in the air. `foot` is the wire's point at `along`.
data Seen { id: Id, is_riding: Bool, center: Vector, velocity: Vector, along: F64, foot: Vector }

// What one step did to a marble.
data Change { was: Seen, now: Seen }

fn see(sculpture: Sculpture, id: Id) -> Seen? {
  (is_riding, velocity, along) = match sculpture.marbles.places[id] {
    :wire(ride) => (true, ride.velocity, ride.along)
    :air(flight) => (false, flight.velocity, flight.near)
    else => return none
  }

  (center, foot) = (sculpture.position(id), sculpture.wire.point(along))
  Seen { id, is_riding, center, velocity, along, foot }
}

// It's negative if the marble overlaps the wire.
fn Seen.clearance(self) -> F64 { distance(@center, @foot) - marble.radius(@id) }

fn Seen.away_from(self, point: Vector) -> Vector { (@center - point).normalize_or_zero() }

fn gap(a: Seen, b: Seen) -> F64 {
  distance(a.center, b.center) - marble.radius(a.id) - marble.radius(b.id)
}

// Takes a step, and says which rule it broke.
pub fn refereed_step(edit sculpture: Sculpture) -> Text? {
  before = List.filled_by(marble.count, id => see(sculpture, id))
  sculpture.step()
  var changes = List<Change>()
  for id in 0..marble.count {
    if before[id] is some(was) and see(sculpture, id) is some(now) {
      changes.push(Change { was, now })
    }
  }

  for change in changes {
    if change.fault(changes, sculpture.wire) is some(fault) {
      return "marble {change.now.id} {fault}"
    }
  }

  none
}

fn Change.fault(self, all: [Change], wire: Wire) -> Text? {
  if @is_stopped_dead() { return "was stopped dead" }
  if @was.is_riding and not @now.is_riding and @now.clearance() < -1e-6 {
    return "left the wire while overlapping it by {-@now.clearance()}"
  }

  if not is_made_of(@kick(), @pushes(all, wire)) { return "was pulled" }

  // A marble goes where its velocity takes it, unless a stop carries it or it's eased out of the
  // wire.
  if @is_at_a_stop(wire) { return none }
  coasted = Seen { ..@now, center: @was.center + @now.velocity * step_seconds }
  if @now.is_riding and coasted.clearance() > 0.3 { return "was put on the wire from a distance" }
  eased = max(-coasted.clearance(), 0.0)
  if distance(coasted.center, @now.center) > eased + 4.0 { "jumped" } else { none }
}

// That's the rules' last resort for keeping the order, so it means that a collision was missed.
fn Change.is_stopped_dead(self) -> Bool {
  @now.is_riding and @now.along == @was.along and @now.velocity == plane.zero
}

// The change in its velocity that falling doesn't account for.
fn Change.kick(self) -> Vector {
  falling = xy(0.0, body.gravity) - @was.velocity * marble.drag(@was.id)
  @now.velocity - plane.limited(@was.velocity + falling * step_seconds, body.top_speed)
}

// The ways in which the things that it touches can push it.
fn Change.pushes(self, all: [Change], wire: Wire) -> List<Vector> {
  var ways = @pushes_of(wire)
  for other in all {
    if other.was.id != @was.id and gap(@was, other.was) < 2.0 * longest_move {
      ways.push(@was.away_from(other.was.center))
    }
  }

  // A stop swings with the wire's end, so it's only roughly known which way it faces.
  if @is_at_a_stop(wire) {
    inward = curve.tangent(wire.nodes, @now.along) * (wire.end() / 2.0 - @now.along).sign()
    for swing in [-0.5, 0.5] {
      ways.push((inward + inward.perpendicular() * swing).normalize_or_zero())
    }
  }

  inside = cabinet.kept_inside(@was.center, marble.radius(@was.id))
  if inside.x != @was.center.x { ways.push(xy((inside.x - @was.center.x).sign(), 0.0)) }
  if inside.y > @was.center.y { ways.push(xy(0.0, 1.0)) }
  ways
}

// Smooth wire pushes straight out, and only on a marble that ends the step on it. A kink can touch
// a marble in several spots, and knock it off.
fn Change.pushes_of(self, wire: Wire) -> List<Vector> {
  is_smooth = not is_kinked(wire, @now.along)
  if is_smooth and not @now.is_riding { return [] }
  var ways: List<Vector> = [@now.away_from(@now.foot)]
  if @was.is_riding or @keeps_its_spot() { ways.push(@was.away_from(@was.foot)) }
  if is_smooth and @keeps_its_spot() { return ways }
  for i in -80..=80 {
    at = wire.point((@now.along + F64(i) / 20.0).clamp(curve.start, wire.end()))
    if distance(at, @now.center) < marble.radius(@now.id) + longest_move {
      ways.push(@now.away_from(at))
    }
  }

  ways
}

fn Change.is_at_a_stop(self, wire: Wire) -> Bool {
  not (curve.start + 1.5 < @now.along < wire.end() - 1.5)
}

// It's false for a marble that has gone over to another strand, or across a corner.
fn Change.keeps_its_spot(self) -> Bool { (@now.along - @was.along).abs() < 1.0 }

// Whether the wire near there bends about as tightly as a marble's surface does.
fn is_kinked(wire: Wire, along: F64) -> Bool {
  (nodes, middle) = (wire.nodes[..], along.round().to_int_clamped())
  for i in max(middle - 2, 1)..min(middle + 3, nodes.size - 1) {
    (into, out) = (nodes[i] - nodes[i - 1], nodes[i + 1] - nodes[i])
    turn = distance(into.normalize_or_zero(), out.normalize_or_zero())
    if min(into.length(), out.length()) < turn * kink_radius { return true }
  }

  false
}

// Whether pushes along these unit vectors can add up to the kick. In a plane, two are enough.
fn is_made_of(kick: Vector, ways: [Vector]) -> Bool {
  kick.length() < 1e-9
    or ways.any(way => way.dot(kick) > 0.999 * kick.length())
    or ways.any(
      a => ways.any(b => a.cross(b) > 0.0 and a.cross(kick) > 0.0 and kick.cross(b) > 0.0)
    )
}

test is_made_of {
  xy(0.0, 0.0), []                             => true
  xy(0.0, 2.0), []                             => false
  xy(0.0, 2.0), [xy(0.0, 1.0)]                 => true
  xy(0.0, -2.0), [xy(0.0, 1.0)]                => false
  xy(1.0, 2.0), [xy(0.0, 1.0), xy(1.0, 0.0)]   => true
  xy(1.0, -2.0), [xy(0.0, 1.0), xy(1.0, 0.0)]  => false
  xy(-1.0, -2.0), [xy(0.0, 1.0), xy(1.0, 0.0)] => false
}

pub fn drawn_game(shape: Shape, seed: Int) -> Text? {
  var sculpture = Sculpture(shape.track), player = Player(seed)
  for step in 0..20 * steps_a_second {
    player.step(edit sculpture)
    if refereed_step(edit sculpture) is some(fault) { return "in step {step}, {fault}" }
  }

  none
}

test "no rule is broken in a drawn game" {
  set_time_limit(120s)
  expect drawn_game(each(Shape.all), each(0..30)) is none
}

// A search found these. In the first two a marble was stopped dead, and in the third one jumped
// by 49. In the others, the wire's end whips about with a marble against its stop.
test "no rule is broken in the roughest games" {
  set_time_limit(120s)
  (shape, seed) = each(
    (Shape.classic, 129),
    (Shape.twins, 73),
    (Shape.twins, 50),
    (Shape.classic, 208),
    (Shape.twins, 155),
  )
  expect drawn_game(shape, seed) is none
}

test "no rule is broken by a pluck while a hand holds the wire up" {
  set_time_limit(120s)
  var sculpture = Sculpture(Shape.twins.track), pluck: Stroke? = none
  var hand = Grip { ..Grip(sculpture.wire, 10 * each(4..=13)), goal: xy(0.0, -grip.longest_pull) }
  pressed_at = each(2..=7) * steps_a_second
  for step in 0..pressed_at + 3 * steps_a_second {
    if step == pressed_at { pluck = stroke.pluck(sculpture) }
    if edit pluck is some(playing) and not playing.step(edit sculpture) { pluck = none }
    hand.step(edit sculpture.wire)
    expect refereed_step(edit sculpture) is none
  }
}
