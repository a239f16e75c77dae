import ./plane { zero }

test "with room all the way, it goes just where it's wanted" {
  stop = each(Stop.after(8), Stop.within(0.5))
  expect furthest(zero, xy(64.0, -20.0), stop, _ => true) == xy(64.0, -20.0)
}

test "with no room, it stays where it is" {
  stop = each(Stop.after(8), Stop.within(0.5))
  expect furthest(xy(3.0, 4.0), xy(64.0, -20.0), stop, _ => false) == xy(3.0, 4.0)
}

test "it slides along a wall, and comes as near as its stop allows" {
  (stop, x) = each((Stop.after(3), 16.0), (Stop.within(2.0), 18.0), (Stop.after(8), 19.84765625))
  expect furthest(zero, xy(64.0, 30.0), stop, at => at.x < 20.0) == xy(x, 30.0)
}
