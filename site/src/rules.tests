fn riding(along: F64, side: Side = :running) -> Place {
  :wire(Ride { side, along, velocity: plane.zero })
}

// The first marbles are in these places, and the rest are held out of the way.
fn marbles_at(first: [Place]) -> Marbles {
  var places: Places = [Place.hand(plane.zero); marble.count]
  for id, place in first { places[id] = place }
  Marbles(places)
}

fn idle(edit marbles: Marbles, steps: Int) {
  for _ in 0..steps { marbles.step([Move {}; marble.count]) }
}

test "a weightless marble stays on, and the slightest pull lets it go" {
  var marbles = marbles_at([riding(5.0)])
  marbles.step([Move { push: 0.0, along: 6.0 }; marble.count])
  expect marbles.places[0] == riding(6.0)
  marbles.step([Move { push: -1e-9, along: 7.0 }; marble.count])
  expect marbles.places[0] is :air(_)
}

test "a marble can't pass another, unless the wire is between them" {
  side = each(Side.running, Side.back)
  var marbles = marbles_at([riding(5.0), riding(7.0, side: side)])
  var moves = [Move { push: 1.0, along: 7.0 }; marble.count]
  moves[0].along = 9.0
  marbles.step(moves)
  expect marbles.places[0] == riding(if side == :running { 5.0 } else { 9.0 })
}

test "twelve marbles that fall on one spot line up in the tray, each touching the next" {
  position = xy(each(20.0, cabinet.drain.x, 1260.0), 700.0)
  var marbles = Marbles([Place.air(out_of_spout); marble.count])
  marbles.step([Move { position }; marble.count])
  expect marbles.places.all(place => place is :floor(_))
  idle(edit marbles, place.longest_roll)
  expect marbles.places.all(place => place is :tray(_))
  idle(edit marbles, 2 * steps_a_second)
  expect marbles.places[..3] == [Place.tray(0.0), Place.tray(30.5), Place.tray(55.5)]
  expect marbles.places[11] == :tray(291.5)
}

test "a marble that's put back among the others makes room for itself" {
  var marbles = marbles_at([Place.tray(0.0), Place.tray(30.5)])
  marbles.carry(2, cabinet.gate + xy(20.0, -12.5))
  marbles.drop(2)
  idle(edit marbles, steps_a_second)
  expect marbles.places[..3] == [Place.tray(0.0), Place.tray(55.5), Place.tray(30.5)]
}
