// However the posts are moved, the wire starts at the lift, and the track can be kept.
import test_tabs { wait }
import ./place { steps_a_second }
import ./plane { distance, xy }
import ./posts { move_post }
import ./sculpture { Sculpture }
import ./soundness { SoundTrack, built_in }
import ./track { BuiltIn, Track }
import ./tuning
import ./wire { Wire }
import ./testing/bender { drawn_track }
import ./testing/reading { figures, knob_at, knobs, wire_points }
import ./testing/tuner { arrived, expect_as_left, with_drawn_moves, with_posts_moved }
import ./testing/visitor { open_page, press_on_post, run_slid }

// Each is further than a post can go.
const pushes = [
  xy(0.0, -99.0), xy(99.0, -99.0), xy(99.0, 0.0), xy(99.0, 99.0),
  xy(0.0, 99.0), xy(-99.0, 99.0), xy(-99.0, 0.0), xy(-99.0, -99.0),
]

fn with_first_posts(sound: SoundTrack, first: [Int]) -> Track {
  shape = Track { ..sound.track, posts: first + sound.track.posts[first.size..] }
  SoundTrack.of(shape)?.track else panic("the posts can't stand there")
}

fn off_the_lift(wire: Wire) -> F64 { distance(arrived(wire).point(1.0), xy(69.1, 58.0)) }

test "wherever the first post stands and is pushed, the wire starts at the lift and can be kept" {
  set_time_limit(120s)
  sound = built_in(each(BuiltIn.all))
  slid = with_first_posts(sound, [each([2, 3, 4, 5, 7, 9, 12, 16, sound.track.posts[0]])])
  for push in pushes {
    wire = with_posts_moved(slid, [(0, push)])
    expect off_the_lift(wire) <= 2.0
    expect_as_left(tuning.of(wire), wire)
  }
}

test "on any track, with two posts by the lift and all four dragged about, the wire starts there" {
  set_time_limit(120s)
  seed = each(0..8)
  slid = with_first_posts(drawn_track(seed), [2 + seed, 4 + seed])
  for game in 0..8 {
    expect off_the_lift(with_drawn_moves(slid, 8 * seed + game)) <= 2.0
  }
}

test "a wire that only just starts downhill can be kept, however its first post squeezes it" {
  set_time_limit(120s)
  nodes = track.curl([(90.0, 0.0), (60.0, 70.0), (60.0, 0.0), (100.0, -60.0), (500.0, 0.0)])
  dip = SoundTrack.of(Track { nodes, posts: [each(6, 8, 10, 14), 30, 40, 50] })
    else panic("it's unsound")
  expect nodes[10].y < nodes[9].y
  for push in pushes {
    wire = with_posts_moved(dip.track, [(0, push)])
    expect_as_left(tuning.of(wire), wire)
  }
}

test "sent marbles land on the wire, wherever the first post stands and is pushed" {
  set_time_limit(120s)
  slid = with_first_posts(built_in(:classic), [each(2, 3, 5, 9)])
  var sculpture = Sculpture(slid), orders = 8
  move_post(edit sculpture.wire, 0, each(pushes))
  for _ in 0..6 * steps_a_second {
    if orders > 0 and sculpture.marbles.send() { orders -= 1 }
    sculpture.step()
    expect sculpture.marbles.places.all(place => place is not :floor(_))
  }

  expect sculpture.marbles.places.all(place => place is :wire(_) | :air(_))
}

test "a post at the lift leaves the wire's start there, and sent marbles land on it"
    with test_tabs {
  set_time_limit(120s)
  tab = open_page()
  run_slid(tab, 23)
  wait(3s)
  start = wire_points(tab)[0]
  press_on_post(tab, 1, "up", 6)
  press_on_post(tab, 1, "right", 4)
  wait(1s)
  expect distance(wire_points(tab)[0], start) <= 2.0
  for _ in 0..8 { tab.click("Send a marble") }
  wait(15s)
  expect figures(tab).starts_with("Out 12, In the tray 0,")
}

test "a post at the lift can't be moved in a game, and the next one can" with test_tabs {
  tab = open_page()
  run_slid(tab, 23)
  usual = knobs(tab)
  press_on_post(tab, 1, each("up", "down", "left", "right"), 3)
  press_on_post(tab, 2, "up", 3)
  wait(1s)
  expect knob_at(tab, 1) == usual[0]
  expect distance(knob_at(tab, 2), usual[1] - xy(0.0, 30.0)) < 0.1
}
