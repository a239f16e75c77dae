import ./plane { distance }

const level = List.filled_by(10, i => xy(F64(i) * 10.0, 50.0))

// This goes right along y = 0, turns round, and comes back along y = 20.
const hairpin = List.filled_by(20, i => if i < 10 {
  xy(F64(i) * 10.0, 0.0)
} else {
  xy(F64(19 - i) * 10.0, 20.0)
})

expect distance(point(level, 3.25), xy(32.5, 50.0)) < 1e-9
expect distance(normal(level, 3.25), xy(0.0, -1.0)) < 1e-9

test "a search stops at the curve's ends" {
  expect nearest(level, xy(-500.0, 0.0)) == 1.0
  expect nearest(level, xy(500.0, 0.0)) == 8.0
}

test "foot keeps to its strand, though another is nearer" {
  expect foot(hairpin, xy(35.0, 15.0), 2.0).is_near(3.5, 1e-3)
  expect nearest(hairpin, xy(35.0, 15.0)).is_near(15.5, 1e-3)
}

test "foot finds the tip of a sharp bend from outside it" {
  expect foot(hairpin, xy(each(102.0, 108.0, 120.0), 10.0), each(8.8, 9.4, 10.3)).is_near(9.5, 0.01)
}

test "each strand that passes has its own approach" {
  nodes = List.filled_by(hairpin.size - 2, i => i + 1)
  expect nodes.filter(node => is_approach(hairpin, xy(31.0, 15.0), node)) == [3, 16]
  expect nodes.filter(node => is_approach(hairpin, xy(-500.0, 15.0), node)) == [1, 18]
}
