// The referee watches games on the built-in tracks. own_tracks.tests has those on other tracks.
import ./grip { Grip }
import ./place { steps_a_second }
import ./plane { xy }
import ./sculpture { Sculpture }
import ./stroke { Stroke }
import ./track { BuiltIn, Track }
import ./testing/referee { Referee, game_on }
import ./testing/scenes { run, strays_after }
import ./testing/yanker { Yanker }

test "no rule is broken in a drawn game" {
  set_time_limit(120s)
  expect game_on(each(BuiltIn.all).track, each(0..30)) is none
}

// A wider search found these. A change to the physics makes them into other games.
const roughest_games: List<(BuiltIn, Int)> = [
  // Marbles were stopped dead, or jumped.
  (:classic, 129), (:twins, 73), (:twins, 50), (:camelback, 273),
  // The wire's end whips about with a marble against its stop.
  (:classic, 208), (:twins, 155),
  // The wire turns under two marbles that overlap.
  (:classic, 442), (:twins, 57),
  // A marble reaches the floor as it pushes another, and one grazes the wire's underside.
  (:twins, 49), (:twins, 165),
  // A corner squeezes two marbles into each other.
  (:classic, 359),
]

test "no rule is broken in the roughest games" {
  set_time_limit(120s)
  (which, seed) = each(roughest_games)
  expect game_on(which.track, seed) is none
}

test "no rule is broken by a pluck while a hand holds the wire up" {
  set_time_limit(120s)
  var sculpture = Sculpture(BuiltIn.twins.track), pluck: Stroke? = none, referee = Referee {}
  var hand = Grip { ..Grip(sculpture.wire, 10 * each(4..=13)), goal: xy(0.0, -grip.longest_pull) }
  pressed_at = each(2..=7) * steps_a_second
  for step in 0..pressed_at + 3 * steps_a_second {
    if step == pressed_at { pluck = stroke.pluck(sculpture) }
    if edit pluck is some(playing) and not playing.step(edit sculpture) { pluck = none }
    hand.step(edit sculpture.wire)
    expect referee.step(edit sculpture) is none
  }
}

// The referee watches a hundred of a Yanker's moves. Half a minute later, no marble may be astray.
fn yanked_game(track: Track, seed: Int) -> Text? {
  var sculpture = Sculpture(track), yanker = Yanker(seed), referee = Referee {}
  for move in 0..100 {
    for _ in 0..yanker.act(edit sculpture) {
      yanker.step(edit sculpture)
      if referee.step(edit sculpture) is some(fault) { return "after move {move}, {fault}" }
    }
  }

  yanker.walk_away(edit sculpture)
  run(edit sculpture, 29.0)
  strays_after(edit sculpture, 1).first().map(id => "marble {id} is stranded")
}

test "no rule is broken and no marble is stranded, however two hands yank the wire" {
  set_time_limit(120s)
  expect yanked_game(each(BuiltIn.all).track, each(0..3)) is none
}

test "a wire that's crumpled into a corner doesn't fire a marble across the cabinet" {
  set_time_limit(120s)
  (which, seed) = each((BuiltIn.camelback, 4), (BuiltIn.camelback, 16), (BuiltIn.twins, 22))
  expect yanked_game(which.track, seed) is none
}
