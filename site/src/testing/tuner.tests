// Someone who moves the posts during a game, and keeps the track as it stands.
import random
import ../curve
import ../link
import ../plane { Vector, distance, xy }
import ../posts { move_post }
import ../soundness { SoundTrack, built_in }
import ../track { BuiltIn, Track }
import ../tuning
import ../wire { Wire }
import ./bender { drawn_track }
import ./inspector { faults, widest_gap }
import ./scenes { run_empty }

pub fn with_posts_moved(track: Track, moves: [(Int, Vector)]) -> Wire {
  var wire = Wire(track)
  for (post, shift) in moves { move_post(edit wire, post, shift) }
  wire
}

// A few drags, most of which go to the end of a post's range or until it stops short.
pub fn with_drawn_moves(track: Track, seed: Int) -> Wire {
  var wire = Wire(track), rng = random.new(u64(seed))
  for _ in 0..1 + rng.below(5) {
    move_post(edit wire, rng.below(4), xy(rng.float() - 0.5, rng.float() - 0.5) * 160.0)
  }

  wire
}

// The posts slide there step by step, as they do in a game.
pub fn arrived(take wire: Wire) -> Wire {
  run_empty(edit wire, 1)
  wire
}

// It has been tuned and kept a few times over, so its links are as uneven as they can get.
pub fn tuned_track(seed: Int) -> SoundTrack {
  var sound = if seed % 2 == 0 { built_in(BuiltIn.all[seed % 3]) } else { drawn_track(seed) }
  for round in 0..4 {
    sound = tuning.of(with_drawn_moves(sound.track, 4 * seed + round)) catch _ { continue }
  }

  sound
}

// Its points are so close together that the line through them is as good as the curve.
fn outline(nodes: [Vector]) -> List<Vector> {
  var points: List<Vector> = [curve.point(nodes, 1.0)]
  for node in 1..nodes.size - 2 {
    pieces = (distance(nodes[node], nodes[node + 1]) / 5.0).to_int_clamped() + 1
    for i in 1..=pieces {
      points.push(curve.point(nodes, F64(node) + F64(i) / F64(pieces)))
    }
  }

  points
}

// The kept track is sound, has the shape that the posts gave this wire, and fits in a link.
pub fn expect_as_left(sound: SoundTrack, wire: Wire) {
  (left, back) = (arrived(wire), Wire(sound.track))
  expect faults(sound.track) == []
  expect widest_gap(outline(back.nodes), outline(left.relaxed)) <= 2.0
  for post in 0..4 { expect distance(back.knob(post), left.knob(post)) <= 8.0 }
  expect link.read(link.of(sound)) == sound
}
