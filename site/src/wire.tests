import ./place { steps_a_second }
import ./track
import ./testing/landmarks { valley_node }
import ./testing/scenes { run_empty }

fn Wire.is_at_rest(self) -> Bool {
  List.filled_by(@nodes.size, i => @offset(i)).all(offset => offset.length() < 0.2)
}

test "a struck wire rings, and then goes back to its shape" {
  var wire = Wire(track.classic)
  wire.shove(curve.blend(wire.nodes, 95.0), xy(0.0, 900.0))
  var highest = 0.0, lowest = 0.0
  for _ in 0..steps_a_second {
    wire.step()
    (highest, lowest) = (min(highest, wire.offset(95).y), max(lowest, wire.offset(95).y))
  }

  expect lowest > 10.0 and highest < -5.0
  run_empty(edit wire, 5)
  expect wire.is_at_rest()
}

test "a hand can't pull the wire through the floor" {
  var wire = Wire(track.classic)
  for _ in 0..steps_a_second {
    wire.hold(valley_node, xy(0.0, 150.0))
    wire.step()
  }

  expect wire.offset(valley_node).y > 60.0
  expect wire.nodes.all(node => node.y < cabinet.floor_at(node.x))
}
