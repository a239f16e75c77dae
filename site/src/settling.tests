// Every loose marble ends up on, or back in the tray. Its flight needn't end, since to the physics
// a marble that lies on a heap is in the air.
import ./cabinet
import ./marble
import ./place { steps_a_second }
import ./plane { xy }
import ./sculpture { Sculpture }
import ./track { BuiltIn }
import ./testing/player { Player }
import ./testing/scenes { run, strays_after, with_riders }

fn after_a_game(which: BuiltIn, seed: Int) -> Sculpture {
  var sculpture = Sculpture(which.track), player = Player(seed)
  for _ in 0..30 * steps_a_second {
    player.step(edit sculpture)
    sculpture.step()
  }

  player.walk_away(edit sculpture)
  sculpture
}

test "soon after any game every marble is on or in the tray, and still is a minute later" {
  set_time_limit(120s)
  var sculpture = after_a_game(each(BuiltIn.all), each(0..8))
  expect strays_after(edit sculpture, 15) == []
  run(edit sculpture, 60.0)
  expect strays_after(edit sculpture, 1) == []
}

test "a marble that's let go anywhere, even outside the cabinet, ends up on or in the tray" {
  set_time_limit(120s)
  (which, id) = (each(BuiltIn.all), each(0, 1))
  for x in -40..=1480 by 40 {
    for y in -40..=760 by 80 {
      var sculpture = with_riders(which.track, [])
      sculpture.carry(id, xy(F64(x), F64(y)))
      sculpture.marbles.drop(id)
      expect (x, y, strays_after(edit sculpture, 5)) == (x, y, [])
    }
  }
}

test "marbles that have come back to the tray can all be sent out again" {
  var sculpture = with_riders(each(BuiltIn.all).track, [])
  to = each(xy(700.0, 620.0), cabinet.gate, cabinet.drain)
  for id in 0..marble.count {
    sculpture.carry(id, to)
    sculpture.marbles.drop(id)
  }

  run(edit sculpture, 4.0)
  expect sculpture.marbles.in_tray() == 12
  var have_ridden = Set<Int>()
  for _ in 0..8 * steps_a_second {
    _ = sculpture.marbles.send()
    sculpture.step()
    for id, here in sculpture.marbles.places {
      if here is :wire(_) { _ = have_ridden.add(id) }
    }
  }

  expect have_ridden.size == 12
}
