import ./curve
import ./place { Flight, step_seconds, steps_a_second }
import ./plane { distance, xy }
import ./track { BuiltIn }
import ./testing/scenes { glass, run, steel, with_flyer, with_riders }

// This is level from node 5 on.
const level = Track { nodes: track.curl([(30.0, 42.0), (1200.0, 0.0)]), posts: [80] }

// This levels out, and from node 53 on, it curls up into a circle whose radius is 100.
const hoop = Track {
  nodes: track.curl([(400.0, 0.0), (100.0, 42.0), (300.0, 0.0), (558.5, 320.0)]),
  posts: [],
}

// Returns false if the marble isn't in such a place within ten seconds.
fn Sculpture.run_until(edit self, id: Id, is_there: fn(Place) -> Bool) -> Bool {
  for _ in 0..10 * steps_a_second {
    if is_there(@marbles.places[id]) { return true }
    @step()
  }

  false
}

fn Sculpture.sag(self, node: Int) -> F64 { @wire.nodes[node].y - @wire.relaxed[node].y }

fn Sculpture.gap(self, a: Id, b: Id) -> F64 {
  distance(@position(a), @position(b)) - marble.radius(a) - marble.radius(b)
}

test "every marble bends the wire, and a steel one digs a hollow" {
  var sculpture = with_riders(level, [(steel, 25.0, 0.0), (glass, 60.0, 0.0)])
  run(edit sculpture, 1.0)
  expect 1.0 < sculpture.sag(60) < 6.0
  expect 9.0 < sculpture.sag(25) < 25.0
  expect sculpture.sag(43) < sculpture.sag(25) / 3.0
}

test "a rolling steel marble gathers a slower follower, which a glass one leaves behind" {
  leader = each(steel, 2)
  var sculpture = with_riders(level, [(leader, 25.0, 120.0), (glass, 20.0, 90.0)])
  run(edit sculpture, 4.0)
  expect sculpture.position(leader).x > 650.0
  expect (sculpture.gap(leader, glass) < 5.0) == (leader == steel)
}

// By the textbook, a marble that could climb to n radii leaves a hoop at (1 + 2n) / 3, unless n is
// over 2.5. This hoop swings, which takes a quarter of the energy, so n is read as it leaves.
test "a marble leaves a hoop where the textbook says, or goes round if it's fast enough" {
  radius = 100.0 - marble.radius(glass)
  radii = each(1.75, 5.0)
  speed = (2.0 * body.gravity * radii * radius).sqrt()
  var sculpture = with_riders(hoop, [(glass, 53.0, speed)])
  bottom = sculpture.position(glass).y
  expect sculpture.run_until(glass, place => not (place is :wire(ride) and ride.along < 84.0))
  expect (sculpture.marbles.places[glass] is :air(_)) == (radii < 2.5)
  if sculpture.marbles.places[glass] is :air(flight) {
    height = (bottom - flight.position.y) / radius
    could_climb = height + flight.velocity.length_squared() / (2.0 * body.gravity * radius)
    expect height > 1.1 and height.is_near((1.0 + 2.0 * could_climb) / 3.0, 0.03)
  }
}

// This reads the force from the marble's own motion, and not from what the physics reports.
test "the wire never pulls a marble, and one that leaves it really is moving away" {
  (id, speed) = (each(steel, glass), each(0.0, 250.0, 500.0))
  var sculpture = with_riders(track.classic, [(id, 4.0, speed)])
  var departures = 0
  for _ in 0..12 * steps_a_second {
    before = sculpture.marbles.places[id]
    was = body.Body.of(sculpture.wire, id, before) else break
    sculpture.step()
    if before is not :wire(_) or not (3.0 < was.along < sculpture.wire.end() - 2.0) { continue }
    after = sculpture.marbles.places[id]
    velocity = after.velocity() else panic("it can only stay on or take to the air")
    free_fall = xy(0.0, body.gravity) - was.velocity * marble.drag(id)
    push = ((velocity - was.velocity) / step_seconds - free_fall).dot(was.normal)
    expect push > -1e-6
    if after is :air(flight) {
      departures += 1
      expect push < 1e-6
      expect distance(flight.position, sculpture.wire.point(flight.near)) > marble.radius(id) - 1e-6
    }
  }

  expect departures > 0
}

test "the opening procession goes round the loop, and comes to rest if it's left alone" {
  var sculpture = Sculpture(track.classic)
  run(edit sculpture, 5.5)
  expect List.filled_by(first_procession, id => sculpture.position(id).x).all(x => x > 1100.0)
  run(edit sculpture, 240.0)
  expect sculpture.marbles.places.count(place => place is :wire(_)) == first_procession
  expect sculpture.marbles.places.all(place => (place.velocity()?.length() else 0.0) < 30.0)
}

test "a marble that comes down on the loop's back slides off it, and lands on the running side" {
  var sculpture = with_flyer(xy(920.0, 280.0), plane.zero)
  expect sculpture.run_until(glass, place => place is :wire(ride) and ride.side == :back)
  expect sculpture.run_until(glass, place => place is :wire(ride) and ride.side == :running)
}

test "a marble that's thrown in under the loop's crossing isn't squeezed through the wire" {
  var sculpture = with_flyer(xy(990.0, 430.0), xy(each(-200.0, -300.0, -500.0), 0.0))
  expect not sculpture.run_until(glass, place => place is :floor(_))
}

test "a steel marble that's tossed against the loop's side doesn't drop through the wire below" {
  var sculpture = with_flyer(xy(779.0, 422.0), xy(300.0, 0.0), id: steel)
  expect not sculpture.run_until(steel, place => place is :floor(_))
}

fn loop_tops(which: BuiltIn) -> List<Vector> {
  wire = Wire(which.track)
  List
    .filled_by(wire.nodes.size - 2, i => i + 1)
    .filter(node => wire.is_loop_top(node))
    .map(node => wire.nodes[node])
}

test "however a marble is thrown at a loop from over the wire, the wire catches it" {
  set_time_limit(120s)
  (which, id, way) = (each(BuiltIn.all), each(steel, glass), each(1.0, -1.0))
  top = each(loop_tops(which))
  var lost = List<(Vector, Vector)>()
  for drop in 0..=120 by 20 {
    for across in [200.0, 300.0, 450.0, 600.0] {
      for down in [-200.0, 0.0, 200.0] {
        (from, velocity) = (top + xy(-way * 110.0, F64(drop)), xy(way * across, down))
        var sculpture = with_flyer(from, velocity, id: id, over: which.track)
        run(edit sculpture, 1.25)
        if sculpture.marbles.places[id] is not :wire(_) | :air(_) { lost.push((from, velocity)) }
      }
    }
  }

  expect lost == []
}

// It's as if the glass one had just come over from the other strand of a crossing.
test "a marble that arrives inside another doesn't go on through it" {
  way = each(1.0, -1.0)
  alone = with_riders(level, [(steel, 40.0, 0.0)])
  var places = copy alone.marbles.places
  position = alone.position(steel) + xy(-way * each(0.5, 2.0), each(-6.0, 5.0))
  near = curve.nearest(alone.wire.nodes, position)
  places[glass] = :air(Flight { position, velocity: xy(way * each(150.0, 600.0), 0.0), near })
  var sculpture = Sculpture(level, places: places)
  run(edit sculpture, 0.5)
  expect (sculpture.position(steel).x - sculpture.position(glass).x) * way > 25.0
}

test "the fastest marble can't go through the wire" {
  var sculpture = with_flyer(xy(1060.0, 100.0), xy(0.0, 1e6))
  expect sculpture.run_until(glass, place => place is not :air(_))
  expect sculpture.marbles.places[glass] is :wire(ride) and ride.side == :running
}

test "a marble that misses the wire bounces off the wall, and returns to the tray" {
  var sculpture = with_flyer(xy(1380.0, 500.0), xy(900.0, 0.0))
  expect sculpture.run_until(glass, place => place is :floor(roll) and roll.from_x < cabinet.width)
  expect sculpture.run_until(glass, place => place is :tray(_))
}

test "a marble that's tossed through the bell rings it once" {
  var sculpture = with_flyer(Wire(track.classic).bell() - xy(80.0, 15.0), xy(600.0, 0.0)), rings = 0
  for _ in 0..steps_a_second / 5 {
    sculpture.step()
    if sculpture.happenings.has(:rang) { rings += 1 }
  }

  expect rings == 1
}
