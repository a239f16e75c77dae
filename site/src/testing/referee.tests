// A referee, who watches every step of a game. It goes by where the marbles are and how they move,
// and never asks the physics what it meant to do.
import ../body
import ../cabinet
import ../curve
import ../marble { Id }
import ../place { Place, Side, step_seconds, steps_a_second }
import ../plane { Vector, distance, xy }
import ../sculpture { Sculpture }
import ../track { Track }
import ../wire { Wire }
import ./player { Player }

const longest_move = body.top_speed * step_seconds
const kink_radius = 25.0
const sunk_depth = 3.0

// To a player, a marble in a hop that's no higher than this is still running along the wire.
const low_hop = 8.0

// A marble that's on the wire or in the air. `foot` is the wire's point at `along`.
pub data Seen {
  id: Id,
  is_riding: Bool,
  side: Side,
  center: Vector,
  velocity: Vector,
  along: F64,
  foot: Vector,
}

// Where any marble is as a step begins, even one that's in the tray or the lift.
data Start { id: Id, place: Place, at: Vector, is_flying_over: Bool }

// What one step did to a loose marble.
data Change { was: Seen, now: Seen }

pub fn see(sculpture: Sculpture, id: Id) -> Seen? {
  (is_riding, velocity, along) = match sculpture.marbles.places[id] {
    :wire(ride) => (true, ride.velocity, ride.along)
    :air(flight) => (false, flight.velocity, flight.near)
    else => return none
  }

  (center, foot) = (sculpture.position(id), sculpture.wire.point(along))
  height = (center - foot).dot(curve.normal(sculpture.wire.nodes, along))
  side = if height >= 0.0 { Side.running } else { Side.back }
  Seen { id, is_riding, side, center, velocity, along, foot }
}

// It's negative if the marble overlaps the wire.
pub fn Seen.clearance(self) -> F64 { distance(@center, @foot) - marble.radius(@id) }

fn Seen.away_from(self, point: Vector) -> Vector { (@center - point).normalize_or_zero() }

fn gap(a: Seen, b: Seen) -> F64 {
  distance(a.center, b.center) - marble.radius(a.id) - marble.radius(b.id)
}

fn share_a_stretch(a: Seen, b: Seen) -> Bool {
  (a.along - b.along).abs() < 4.0
    and a.side == b.side
    and max(a.clearance(), b.clearance()) <= low_hop
}

// This counts the strands straight above the marble. The top of a loop runs backward, so it cancels
// one.
fn is_under_wire(sculpture: Sculpture, id: Id) -> Bool {
  (at, nodes) = (sculpture.position(id), sculpture.wire.nodes[..])
  var winding = 0
  for i in 1..nodes.size {
    (a, b) = (nodes[i - 1], nodes[i])
    if (a.x <= at.x) != (b.x <= at.x) and a.mix(b, (at.x - a.x) / (b.x - a.x)).y < at.y {
      winding += if a.x < b.x { 1 } else { -1 }
    }
  }

  winding > 0
}

// It's none off the wire's ends, or near them, since a marble can go round those.
fn is_over_mid_wire(sculpture: Sculpture, id: Id) -> Bool? {
  (nodes, x) = (sculpture.wire.nodes[..], sculpture.position(id).x)
  is_loose = sculpture.marbles.places[id] is :wire(_) | :air(_)
  if not is_loose or not (nodes[5].x < x < nodes[nodes.size - 6].x - 30.0) { return none }
  not is_under_wire(sculpture, id)
}

fn is_mostly_clear(sculpture: Sculpture, id: Id) -> Bool {
  (center, wire) = (sculpture.position(id), sculpture.wire)
  distance(center, wire.point(curve.nearest(wire.nodes, center))) > marble.radius(id) / 2.0
}

pub data Referee {
  // For how long each marble has been sunk into another.
  sunk_steps: [Int; marble.count] = [0; marble.count],
  steps: Int = 0,
  was_over: [Bool; marble.count] = [false; marble.count],
}

// Looking along the whole wire is slow, so it's done at every eighth step.
fn Referee.find_fall(edit self, sculpture: Sculpture) -> Id? {
  @steps += 1
  if @steps % 8 != 0 { return none }
  for id in 0..marble.count {
    is_over = is_over_mid_wire(sculpture, id)
    if @was_over[id] and is_over == false { return id }

    // One that's going past the underside hasn't been over the wire until it's mostly clear.
    @was_over[id] = is_over == true and (@was_over[id] or is_mostly_clear(sculpture, id))
  }

  none
}

// Takes a step, and says which rule it broke.
pub fn Referee.step(edit self, edit sculpture: Sculpture) -> Text? {
  before = List.filled_by(marble.count, id => see(sculpture, id))
  starts = List.filled_by(marble.count, id => Start(sculpture, id))
  sculpture.step()
  for start in starts {
    if start.fault(sculpture) is some(fault) { return "marble {start.id} {fault}" }
  }

  if @find_fall(sculpture) is some(id) { return "marble {id} fell through the wire" }
  var changes = List<Change>()
  for id in 0..marble.count {
    if before[id] is some(was) and see(sculpture, id) is some(now) {
      changes.push(Change { was, now })
    }
  }

  for i, change in changes {
    if change.is_stopped_dead() { return "marble {change.now.id} was stopped dead" }
    if change.fault(before, sculpture.wire) is some(fault) {
      return "marble {change.now.id} {fault}"
    }

    for other in changes[..i] {
      if pair_fault(other, change, sculpture.wire) is some(fault) {
        return "marbles {other.now.id} and {change.now.id} {fault}"
      }
    }
  }

  @find_merger(changes.map(change => change.now)).map(id => "marble {id} has merged with another")
}

fn Start.new(sculpture: Sculpture, id: Id) -> Start {
  place = sculpture.marbles.places[id]
  is_flying_over = place is :air(_) and not is_under_wire(sculpture, id)
  Start { id, place, at: sculpture.position(id), is_flying_over }
}

fn Start.fault(self, sculpture: Sculpture) -> Text? {
  now = sculpture.position(@id)
  if not (-100.0 < now.x < cabinet.width + 100.0 and -100.0 < now.y < cabinet.height) {
    return "is out of the cabinet"
  }

  if distance(now, @at) > 2.0 * marble.radius(@id) and not @is_let_go_under_the_floor() {
    return "leapt more than its width"
  }

  if @is_flying_over and is_slipping_under(sculpture, @id) { "slipped through" } else { none }
}

// Such a marble is put straight onto the floor.
fn Start.is_let_go_under_the_floor(self) -> Bool {
  @place is :air(flight) and flight.velocity == plane.zero and @at.y > cabinet.floor_at(@at.x)
}

// Whether a flying marble's center is only just under the wire. Unlike find_fall, this looks almost
// as far as the wire's ends.
fn is_slipping_under(sculpture: Sculpture, id: Id) -> Bool {
  sculpture.marbles.places[id] is :air(flight)
    and 3.0 < flight.near < sculpture.wire.end() - 2.0
    and distance(flight.position, sculpture.wire.point(flight.near)) < 5.0
    and is_under_wire(sculpture, id)
}

// A marble can arrive inside another, from a hand or from the other strand of a crossing, but they
// have to part.
fn Referee.find_merger(edit self, loose: [Seen]) -> Id? {
  for one in loose {
    is_sunk = loose.any(other => other.id != one.id and are_sunk_together(one, other))
    @sunk_steps[one.id] = if is_sunk { @sunk_steps[one.id] + 1 } else { 0 }
  }

  loose.first_where(one => @sunk_steps[one.id] > steps_a_second / 4)?.id
}

// Two riders count even if the wire is between them.
fn are_sunk_together(a: Seen, b: Seen) -> Bool {
  are_riding_close = a.is_riding and b.is_riding and (a.along - b.along).abs() < 4.0
  gap(a, b) < -sunk_depth and (are_riding_close or share_a_stretch(a, b))
}

// Even a marble that's inside another mustn't come out on the other side.
fn pair_fault(a: Change, b: Change, wire: Wire) -> Text? {
  stayed_together = share_a_stretch(a.now, b.now)
    and share_a_stretch(a.was, b.was)
    and a.keeps_its_spot()
    and b.keeps_its_spot()
  if stayed_together and have_swapped(a, b, wire) {
    return "swapped with their centers {distance(a.now.center, b.now.center)} apart"
  }

  none
}

// It doesn't count if the marbles kept their places, and it was the wire that turned under them.
fn have_swapped(a: Change, b: Change, wire: Wire) -> Bool {
  if (a.was.along < b.was.along) == (a.now.along < b.now.along) { return false }
  forward = curve.tangent(wire.nodes, a.now.along)
  (b.was.center - a.was.center).dot(forward) * (b.now.center - a.now.center).dot(forward) < 0.0
}

fn Change.fault(self, before: [Seen?], wire: Wire) -> Text? {
  if @was.is_riding and not @now.is_riding and @now.clearance() < -1e-6 {
    return "left the wire while overlapping it by {-@now.clearance()}"
  }

  was_running = @was.side == :running
    and -1e-6 < @was.clearance() <= low_hop
    and curve.start < @was.along < wire.end()
  if was_running and (@now.along - @was.along).abs() > 12.0 and not is_kinked(wire, @was.along) {
    return "changed strand in a low hop"
  }

  // There's no telling which way a marble pushes one that's inside it.
  neighbors = before
    .filter_map(other => other)
    .filter(other => other.id != @was.id and gap(@was, other) < 2.0 * longest_move)
  is_inside_one = neighbors.any(other => gap(@was, other) < -sunk_depth)
  if not is_inside_one and not is_made_of(@kick(), @pushes(neighbors, wire)) { return "was pulled" }

  // A marble goes where its velocity takes it, unless a stop carries it or it's eased out of the
  // wire.
  if @is_at_a_stop(wire) { return none }
  coasted = Seen { ..@now, center: @was.center + @now.velocity * step_seconds }
  if @now.is_riding and coasted.clearance() > 0.3 { return "was put on the wire from a distance" }
  if @now.is_riding and coasted.clearance() > 1e-7 and is_made_of(@kick(), []) {
    return "stayed on, though it was falling away"
  }

  eased = max(-coasted.clearance(), 0.0)
  if distance(coasted.center, @now.center) > eased + 4.0 { "jumped" } else { none }
}

// That's the rules' last resort for keeping the order, so it means that a collision was missed.
fn Change.is_stopped_dead(self) -> Bool {
  @now.is_riding and @now.along == @was.along and @now.velocity == plane.zero
}

// The change in its velocity that falling doesn't account for.
fn Change.kick(self) -> Vector {
  falling = xy(0.0, body.gravity) - @was.velocity * marble.drag(@was.id)
  @now.velocity - plane.limited(@was.velocity + falling * step_seconds, body.top_speed)
}

// The ways in which the things that it touches can push it.
fn Change.pushes(self, neighbors: [Seen], wire: Wire) -> List<Vector> {
  var ways = @pushes_of(wire)
  for other in neighbors { ways.push(@was.away_from(other.center)) }

  // A marble can be resting on a corner's far wall as well or, from a loop's back, on the other
  // strand. On a track of someone's own, a valley's far wall can be any way along the wire.
  span = if @was.side == :back or wire.origin is :own { wire.end() } else { 14.0 }
  ways.extend(@pushes_of_running_side(wire, @now.along - span, @now.along - 0.9))
  ways.extend(@pushes_of_running_side(wire, @now.along + 0.9, @now.along + span))

  // A stop swings with the wire's end, so it's only roughly known which way it faces.
  if @is_at_a_stop(wire) {
    inward = curve.tangent(wire.nodes, @now.along) * (wire.end() / 2.0 - @now.along).sign()
    for swing in [-0.5, 0.5] {
      ways.push((inward + inward.perpendicular() * swing).normalize_or_zero())
    }
  }

  inside = cabinet.kept_inside(@was.center, marble.radius(@was.id))
  if inside.x != @was.center.x { ways.push(xy((inside.x - @was.center.x).sign(), 0.0)) }
  if inside.y > @was.center.y { ways.push(xy(0.0, 1.0)) }
  ways
}

// Smooth wire pushes straight out, and only on a marble that ends the step on it. A kink can touch
// a marble in several spots, and knock it off.
fn Change.pushes_of(self, wire: Wire) -> List<Vector> {
  is_smooth = not is_kinked(wire, @now.along)
  if is_smooth and not @now.is_riding { return [] }
  var ways: List<Vector> = [@now.away_from(@now.foot)]
  if @was.clearance() <= low_hop or @keeps_its_spot() { ways.push(@was.away_from(@was.foot)) }
  if is_smooth and @keeps_its_spot() { return ways }
  for i in -80..=80 {
    at = wire.point((@now.along + F64(i) / 20.0).clamp(curve.start, wire.end()))
    if distance(at, @now.center) < marble.radius(@now.id) + longest_move {
      ways.push(@now.away_from(at))
    }
  }

  ways
}

// The pushes from wherever it touches the running side, in this length of the wire.
fn Change.pushes_of_running_side(self, wire: Wire, from: F64, to: F64) -> List<Vector> {
  var ways = List<Vector>(), along = max(from, curve.start)
  while along < min(to, wire.end()) {
    at = wire.point(along)
    beyond = distance(at, @now.center) - marble.radius(@now.id) - longest_move
    way = @now.away_from(at)
    if beyond < 0.0 and way.dot(curve.normal(wire.nodes, along)) > 0.0 { ways.push(way) }
    along += max(beyond / 40.0, 0.05)
  }

  ways
}

fn Change.is_at_a_stop(self, wire: Wire) -> Bool {
  not (curve.start + 1.5 < @now.along < wire.end() - 1.5)
}

// It's false for a marble that has gone over to another strand, or across a corner.
fn Change.keeps_its_spot(self) -> Bool { (@now.along - @was.along).abs() < 1.0 }

// Whether the wire near there bends about as tightly as a marble's surface does.
fn is_kinked(wire: Wire, along: F64) -> Bool {
  (nodes, middle) = (wire.nodes[..], along.round().to_int_clamped())
  for i in max(middle - 2, 1)..min(middle + 3, nodes.size - 1) {
    (into, out) = (nodes[i] - nodes[i - 1], nodes[i + 1] - nodes[i])
    turn = distance(into.normalize_or_zero(), out.normalize_or_zero())
    if min(into.length(), out.length()) < turn * kink_radius { return true }
  }

  false
}

// Whether pushes along these unit vectors can add up to the kick. In a plane, two are enough.
fn is_made_of(kick: Vector, ways: [Vector]) -> Bool {
  kick.length() < 1e-9
    or ways.any(way => way.dot(kick) > 0.999 * kick.length())
    or ways.any(
      a => ways.any(b => a.cross(b) > 0.0 and a.cross(kick) > 0.0 and kick.cross(b) > 0.0)
    )
}

test is_made_of {
  xy(0.0, 0.0), []                             => true
  xy(0.0, 2.0), []                             => false
  xy(0.0, 2.0), [xy(0.0, 1.0)]                 => true
  xy(0.0, -2.0), [xy(0.0, 1.0)]                => false
  xy(1.0, 2.0), [xy(0.0, 1.0), xy(1.0, 0.0)]   => true
  xy(1.0, -2.0), [xy(0.0, 1.0), xy(1.0, 0.0)]  => false
  xy(-1.0, -2.0), [xy(0.0, 1.0), xy(1.0, 0.0)] => false
}

// Watches a drawn player for twenty seconds, and says which rule was broken.
pub fn game_on(track: Track, seed: Int) -> Text? {
  var sculpture = Sculpture(track), player = Player(seed), referee = Referee {}
  for step in 0..20 * steps_a_second {
    player.step(edit sculpture)
    if referee.step(edit sculpture) is some(fault) { return "in step {step}, {fault}" }
  }

  none
}
