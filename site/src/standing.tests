import ./place { Flight, Place }
import ./plane { Vector, xy }
import ./track
import ./testing/landmarks { valley_node }
import ./testing/scenes { with_riders }

// A glass marble is at rest in the wide valley. It's 25 across.
const base = 7
const resting = with_riders(track.classic, [(base, F64(valley_node), 0.0)])

fn from_base(x: F64, y: F64) -> Vector { resting.position(base) + xy(x, y) }

fn loose(x: F64, y: F64, velocity: Vector = plane.zero) -> Place {
  :air(Flight { position: from_base(x, y), velocity, near: F64(valley_node) })
}

// How more glass marbles would count, if they were in these places.
fn standings(others: [Place]) -> Text {
  var places = copy resting.marbles.places
  for i, other in others { places[1 + i] = other }
  sculpture = Sculpture(track.classic, places: places)
  List.filled_by(others.size, i => Standing.of(sculpture, 1 + i).name).join(" ")
}

test "a stack is on all the way up, in any order, but not above a gap" {
  expect standings([loose(0.0, -25.0), loose(0.0, -50.0), loose(0.0, -75.0)]) == "on on on"
  expect standings([loose(0.0, -75.0), loose(0.0, -50.0), loose(0.0, -25.0)]) == "on on on"
  expect standings([loose(0.0, -25.0), loose(0.0, -53.0), loose(0.0, -78.0)]) == "on tossed tossed"
}

test "a marble that glances off a heap isn't on" {
  expect standings([loose(0.0, -25.0), loose(0.0, -50.0, velocity: xy(300.0, 0.0))]) == "on tossed"
}

test "a marble that touches another from under the wire isn't on" {
  expect standings([loose(0.0, 25.0)]) == "neither"
}

test "a marble in a hand isn't on, and nor is one that it seems to hold up" {
  expect standings([Place.hand(from_base(0.0, -25.0)), loose(0.0, -50.0)]) == "neither tossed"
}

test "marbles that are let go at the very same spot don't hold each other up" {
  expect standings([loose(0.0, -90.0), loose(0.0, -90.0)]) == "tossed tossed"
}

test "a marble that's passing the loop's underside isn't tossed, though it would land far below" {
  expect standings([loose(-62.0, -90.0)]) == "neither"
}
