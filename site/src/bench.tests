import random
import ./plane { xy }
import ./soundness { built_in }
import ./track { BuiltIn }
import ./testing/inspector { faults, loop_count }
import ./testing/landmarks { valley, valley_node }

fn Bench.drag_along(edit self, path: [Vector]) {
  @press(1, path[0], @handle_at(path[0], 30.0) else return)
  for to in path[1..] { @move(1, to) }
  @release(1)
}

test "a drag is one change, and a tap only moves the ring" {
  var bench = Bench(built_in(:classic))
  expect distance(bench.ring(), valley) < 10.0
  bench.drag_along([xy(350.0, 143.0), xy(355.0, 146.0)])
  expect distance(bench.ring(), xy(350.0, 143.0)) < 10.0
  expect bench.shape == built_in(:classic) and not bench.can_undo()
  bench.drag_along([valley, valley - xy(0.0, 20.0), valley - xy(0.0, 50.0)])
  expect distance(bench.ring(), valley - xy(0.0, 50.0)) < 15.0
  bench.undo()
  expect bench.shape == built_in(:classic) and not bench.can_undo()
}

test "the wire, the bell and the knobs can be taken, and nothing else" {
  (bench, wire) = (Bench(built_in(:classic)), Wire(track.classic))
  expect bench.handle_at(wire.nodes[40], 10.0) == :wire(40)
  expect bench.handle_at(wire.bell() - xy(0.0, 20.0), 10.0) == :wire(wire.nodes.size - 2)
  expect bench.handle_at(wire.knob(2), 10.0) == :post(2)
  expect bench.handle_at(xy(900.0, 100.0), 30.0) is none
}

test "a second finger doesn't disturb the first, and a button ends its drag" {
  var bench = Bench(built_in(:classic))
  bench.press(1, valley, :wire(valley_node))
  bench.move(1, valley - xy(0.0, 30.0))
  raised = copy bench.shape
  bench.press(2, valley, :post(0))
  bench.move(2, xy(0.0, 0.0))
  bench.release(2)
  expect bench.shape == raised and bench.is_holding() and bench.can_undo()
  expect bench.change_loop(0, :remove) is none
  bench.move(1, valley)
  expect loop_count(bench.shape.track) == 0
  bench.undo()
  expect bench.shape == raised
}

test "a run of keys is one change, until the keys turn to something else" {
  var bench = Bench(built_in(:classic)), shapes = List<SoundTrack>()
  for post in [0, 1, 0] {
    shapes.push(bench.shape)
    for _ in 0..2 { bench.nudge_post(post, true) }
  }

  shapes.push(bench.shape)
  for _ in 0..2 { expect bench.nudge_wire(xy(0.0, -10.0)) is none }
  for shape in shapes.reversed() {
    bench.undo()
    expect bench.shape == shape
  }

  expect not bench.can_undo()
}

test "a loop that's refused changes nothing, and the refusal says why" {
  var bench = Bench(built_in(:twins))
  expect bench.add_loop() == :no_room
  expect bench.shape == built_in(:twins) and not bench.can_undo()
  bench.drag_along([xy(1190.0, 296.0)])
  expect bench.add_loop() is none
  three = copy bench.shape
  bench.drag_along([xy(210.0, 269.0)])
  expect bench.add_loop() == :too_many and bench.shape == three
}

test "Undo goes back through every shape, to exactly the first" {
  set_time_limit(120s)
  start = built_in(each(BuiltIn.all))
  var bench = Bench(start), rng = random.new(7), shapes: List<SoundTrack> = [start]
  for _ in 0..80 {
    (wire, way) = (Wire(bench.shape.track), xy(rng.float() - 0.5, rng.float() - 0.5) * 300.0)
    (node, knob) = (wire.nodes[rng.below(wire.nodes.size)], wire.knob(rng.below(4)))
    match rng.below(4) {
      0 => bench.drag_along([node, node + way / 2.0, node + way])
      1 => bench.drag_along([knob, knob + way / 2.0, knob + way])
      2 => _ = bench.add_loop()
      else => if not bench.loops().is_empty() {
        _ = bench.change_loop(0, LoopChange.all[rng.below(3)])
      }
    }

    expect faults(bench.shape.track) == []
    if bench.shape != shapes.last() { shapes.push(bench.shape) }
  }

  expect shapes.size > 40
  for shape in shapes[..shapes.size - 1].reversed() {
    expect bench.can_undo()
    bench.undo()
    expect bench.shape == shape
  }

  expect not bench.can_undo()
}

test "Undo doesn't forget the first of many changes" {
  var bench = Bench(built_in(:classic))
  for i in 0..1200 {
    knob = Wire(bench.shape.track).knob(0)
    bench.drag_along([knob, knob + xy(if i % 2 == 0 { 30.0 } else { -30.0 }, 0.0)])
  }

  var undone = 0
  while bench.can_undo() {
    bench.undo()
    undone += 1
  }

  expect undone == 1200 and bench.shape == built_in(:classic)
}
