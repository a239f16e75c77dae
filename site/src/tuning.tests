import random
import ./bending
import ./plane { xy }
import ./posts { move_post }
import ./soundness { built_in }
import ./track { BuiltIn }
import ./testing/bender { changed, drawn_track }
import ./testing/inspector { faults }
import ./testing/landmarks { valley_node }
import ./testing/referee { game_on }
import ./testing/tuner { arrived, expect_as_left, tuned_track, with_drawn_moves, with_posts_moved }

test "with no post moved, or with each put back, the track is exactly what it was" {
  sound = built_in(each(BuiltIn.all))
  var wire = arrived(with_posts_moved(sound.track, [(1, xy(0.0, each(0.0, 30.0)))]))
  move_post(edit wire, 1, zero)
  expect of(wire) == sound
}

test "a hand on the wire is no part of the shape, and a sliding post is where it's heading" {
  var wire = with_posts_moved(track.classic, [(2, xy(0.0, -60.0))])
  at_once = of(wire)
  for _ in 0..100 {
    wire.hold(valley_node, xy(0.0, 80.0))
    wire.step()
  }

  expect wire.offset(valley_node).y > 30.0 and -50.0 < wire.posts[2].shift.y < -10.0
  expect of(wire) == at_once and of(arrived(wire)) == at_once
}

test "on a built-in track, each post can be kept at the end of its range, every way" {
  set_time_limit(120s)
  way = each(xy(0.0, -1.0), xy(0.0, 1.0), xy(-1.0, 0.0), xy(1.0, 0.0))
  wire = with_posts_moved(each(BuiltIn.all).track, [(each(0..4), way * 100.0)])
  expect_as_left(of(wire), wire)
}

test "a post that has been pressed hard against the bell's limit can be kept there" {
  var wire = Wire(each(BuiltIn.all).track)
  height = each(-20.0, -10.0, 0.0, 10.0, 20.0)
  for halvings in 0..20 {
    move_post(edit wire, 3, xy(wire.posts[3].goal.x + 40.0 / F64(2.pow(halvings)), height))
  }

  expect_as_left(of(wire), wire)
}

test "the knobs don't creep, however often a track is tuned and kept" {
  var sound = built_in(:classic)
  for round in 0..20 {
    shift = xy(0.0, if round % 2 == 0 { -60.0 } else { 60.0 })
    sound = of(with_posts_moved(sound.track, [(2, shift)]))
  }

  for post in 0..4 {
    expect distance(Wire(sound.track).knob(post), Wire(track.classic).knob(post)) < 0.5
  }
}

test "a built-in track's posts can tip its wire backward, which is refused" {
  wire = with_posts_moved(track.classic, [(2, xy(40.0, 60.0)), (3, xy(-40.0, -60.0))])
  expect faults(wire.settled().shape()) == ["it runs backward"]
  expect of(wire) fails BadTuning.backward
}

test "a first post that's near the lift can be kept where it's moved to" {
  near = bending.with_post_near(built_in(:classic), 0, track.classic.nodes[6] + xy(0.0, 72.0))
  expect near.track.posts[0] == 6
  down = xy(0.0, each(5.0, 30.0))
  wire = with_posts_moved(near.track, [(0, down), (1, xy(0.0, each(0.0, 30.0)))])
  expect wire.posts[0].goal == down
  expect_as_left(of(wire), wire)
}

test "wherever a built-in track's posts are dragged, it's kept as it stands unless it's unsound" {
  set_time_limit(120s)

  // On Big Dipper, the last three are unsound.
  wire = with_drawn_moves(
    each(BuiltIn.all).track,
    each(List.filled_by(100, seed => seed) + [114, 202, 312]),
  )
  sound = of(wire) catch _ {
    expect faults(wire.settled().shape()) != []
    return
  }

  expect_as_left(sound, wire)
}

test "two posts that stand side by side can be kept, however they're pushed together or apart" {
  set_time_limit(120s)
  close = bending.with_post_near(built_in(:classic), 0, xy(800.0, 590.0))
  expect close.track.posts[..2] == [44, 46]
  along = (track.classic.nodes[46] - track.classic.nodes[44]).normalize_or_zero()
  way = each(along, -along, along.perpendicular(), -along.perpendicular())
  wire = with_posts_moved(close.track, [(1, way * each(8.0, 10.0, 20.0, 25.0, 40.0))])
  expect_as_left(of(wire), wire)
}

test "a track of one's own is kept as it stands, and hardly ever refused" {
  set_time_limit(120s)
  var kept = 0, refused = 0
  for seed in 0..30 {
    own = drawn_track(seed).track
    for game in 0..10 {
      wire = with_drawn_moves(own, 10 * seed + game)
      sound = of(wire) catch why {
        expect why != :uphill_start
        refused += 1
        continue
      }

      expect_as_left(sound, wire)
      kept += 1
    }
  }

  expect kept >= 297 and refused <= 3
}

test "no rule is broken in a drawn game on a tuned track" {
  set_time_limit(120s)
  seed = each(0..6)
  expect BuiltIn.of(tuned_track(seed).track) is none
  expect game_on(tuned_track(seed).track, seed) is none
}

test "a tuned track can be bent further on the workbench" {
  set_time_limit(120s)
  seed = each(0..6)
  var shape = tuned_track(seed), rng = random.new(u64(seed)), changes = 0
  for _ in 0..20 {
    next = changed(shape, edit rng)
    expect faults(next.track) == []
    if next != shape { changes += 1 }
    shape = next
  }

  expect changes >= 5
}
