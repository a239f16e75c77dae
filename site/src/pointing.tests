import ./plane { xy }

test "a press that has slid more than 8 pixels is a drag, even if it comes back" {
  var press = Press(xy(100.0, 100.0), 2.0)
  press.slide(xy(116.0, 100.0))
  expect press.is_tap
  press.slide(xy(100.0, 117.0))
  press.slide(xy(100.0, 100.0))
  expect not press.is_tap
}

expect nearest([(1, 9.0), (2, 5.0), (3, 5.0)], 5.0) == 2
expect nearest([(1, 9.0)], 5.0) is none
