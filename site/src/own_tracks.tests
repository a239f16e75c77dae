// The rules hold on tracks of one's own, as they do on the built-in ones.
import ./grip { Grip }
import ./loops
import ./marble
import ./place { steps_a_second }
import ./plane { distance, xy }
import ./sculpture { Sculpture }
import ./soundness { built_in }
import ./track { Track }
import ./testing/bender { drawn_track, pulled }
import ./testing/extremes { Extreme }
import ./testing/landmarks { valley_node }
import ./testing/referee { Referee, game_on }
import ./testing/scenes { run, strays_after }

test "no rule is broken in a drawn game on a drawn track" {
  set_time_limit(120s)
  seed = each(0..10)
  expect game_on(drawn_track(seed).track, seed) is none
}

test "no rule is broken in a drawn game on a track that goes to the limits" {
  set_time_limit(120s)
  expect game_on(each(Extreme.all).sound().track, 1) is none
}

// A wider search found these, in which hands squeezed a marble out through a deep valley's far
// wall.
test "a narrow valley's far wall holds a marble, however far along the wire it is" {
  set_time_limit(120s)
  seed = each(208, 273, 287, 329, 388)
  expect game_on(drawn_track(seed).track, seed) is none
}

// The referee watches while the tray's eight are sent for.
fn with_all_sent(track: Track, seconds: Int) -> Sculpture {
  var sculpture = Sculpture(track), referee = Referee {}, orders = 8
  for _ in 0..seconds * steps_a_second {
    if orders > 0 and sculpture.marbles.send() { orders -= 1 }
    expect referee.step(edit sculpture) is none
  }

  sculpture
}

test "with all twelve sent to any extreme, each ends up on or in the tray, and none in another" {
  set_time_limit(120s)
  var sculpture = with_all_sent(each(Extreme.all).sound().track, 15)
  expect strays_after(edit sculpture, 15) == []
  for b in 0..marble.count {
    for a in 0..b {
      gap = distance(sculpture.position(a), sculpture.position(b))
        - marble.radius(a)
        - marble.radius(b)
      expect gap > -3.0 or sculpture.marbles.places[a] is :tray(_)
    }
  }
}

test "no marble drops through Big Dipper once it has been dragged as far as it will go" {
  set_time_limit(120s)
  var shape = pulled(built_in(:classic), valley_node, xy(0.0, 400.0))
  shape = pulled(shape, shape.track.nodes.size - 2, xy(300.0, 0.0))
  shape = pulled(shape, shape.track.nodes.size - 22, xy(-600.0, 0.0))
  var sculpture = with_all_sent(shape.track, 60)
  expect strays_after(edit sculpture, 15) == []
}

test "a hill's sides spring apart, after one is pulled through the other and into a heap" {
  set_time_limit(120s)
  var sculpture = Sculpture(Extreme.comb.sound().track)
  for id in 4..marble.count {
    sculpture.carry(id, xy(343.0, 200.0))
    sculpture.marbles.drop(id)
    run(edit sculpture, 0.3)
  }

  // This is the side of the first hill that faces away from the heap.
  var hand = Grip { ..Grip(sculpture.wire, each(42, 46)), goal: xy(grip.longest_pull, 0.0) }
  for _ in 0..2 * steps_a_second {
    hand.step(edit sculpture.wire)
    sculpture.step()
  }

  expect loops.of(sculpture.wire.nodes).size > 0
  run(edit sculpture, 5.0)
  expect loops.of(sculpture.wire.nodes).size == 0
}
