import ./place { steps_a_second }
import ./sculpture { with_riders }
import ./track

// The score after one glass marble has set off from `along`.
fn score_of(along: F64, speed: F64, seconds: Int) -> Score {
  var sculpture = with_riders(track.classic, [(1, along, speed)]), score = Score {}
  for _ in 0..seconds * steps_a_second {
    sculpture.step()
    score.record(sculpture)
  }

  score
}

test "a loop counts once in either direction, and not if the marble falls short" {
  expect score_of(58.0, 750.0, 2).loops == 1
  expect score_of(108.0, -800.0, 2).loops == 1
  expect score_of(62.0, 450.0, 4).loops == 0
}

test "the bell rings once for a marble that reaches it, and not for one that turns back" {
  expect score_of(136.0, 500.0, 1).rings == 1
  expect score_of(136.0, 150.0, 1).rings == 0
}

expect Score { loops: 70 }.progress(:loops) == 50

test "on every track the first four marbles loop by themselves, but none reaches the bell" {
  var sculpture = Sculpture(each(track.Shape.all).track), score = Score {}
  for _ in 0..15 * steps_a_second {
    sculpture.step()
    score.record(sculpture)
  }

  expect score.loops >= 4 and score.rings == 0
}
