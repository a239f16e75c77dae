import ./place { steps_a_second }
import ./plane { xy }
import ./track { BuiltIn }

// Two fingers take the wire at these nodes, and drag it while the opening four come through.
// None of them should come to the floor from between the ends of the wire.
fn pinched(which: BuiltIn, left: (Int, Vector), right: (Int, Vector)) -> Text? {
  var sculpture = Sculpture(which.track), hands = Pointers()
  for finger, (node, drag) in [left, right] {
    at = sculpture.wire.nodes[node]
    hands.press(edit sculpture, finger, at, :wire(node))
    hands.move(edit sculpture, finger, at + drag)
  }

  for _ in 0..5 * steps_a_second {
    hands.step(edit sculpture)
    sculpture.step()
    for id, here in sculpture.marbles.places {
      if here is :floor(roll) and 200.0 < roll.from_x < 1100.0 { return "marble {id} fell" }
    }
  }

  none
}

test "marbles don't fall through a valley that two fingers have pinched" {
  expect pinched(:classic, (58, xy(90.0, 0.0)), (68, xy(-90.0, 0.0))) is none
}

test "marbles don't fall through the wire, wherever and however it's pinched on their way down" {
  set_time_limit(120s)
  (node, apart) = (4 * each(8..=15), each(6, 10))
  (left, right) = each(
    (xy(90.0, 0.0), xy(-90.0, 0.0)),
    (xy(60.0, 60.0), xy(-60.0, -60.0)),
    (xy(60.0, 60.0), xy(-90.0, 0.0)),
  )
  expect pinched(each(BuiltIn.all), (node, left), (node + apart, right)) is none
}
