// Someone at the workbench, for the tests, who makes whatever changes a seed decides.
import random { Rng }
import ../bending { Pull }
import ../looping
import ../loops
import ../plane { Vector, xy }
import ../soundness { SoundTrack, built_in }
import ../track { BuiltIn }

type Change = drag | nudge | slide | add | remove | enlarge | shrink

pub fn pulled(from: SoundTrack, node: Int, by: Vector) -> SoundTrack {
  var pull = Pull(from, node)
  pull.move(by)
  pull.shape
}

pub fn without_loops(from: SoundTrack) -> SoundTrack {
  one = loops.of(from.track.nodes).first() else return from
  without_loops(looping.without_loop(from, one) else panic("the loop can't be removed"))
}

pub fn changed(from: SoundTrack, edit rng: Rng) -> SoundTrack {
  (nodes, found) = (from.track.nodes[..], loops.of(from.track.nodes))
  node = 1 + rng.below(nodes.size - 2)
  way = xy(rng.float() - 0.5, rng.float() - 0.5)
  one = found.get(rng.below(3))
  match Change.all[rng.below(Change.all.size)] {
    :drag => pulled(from, node, way * 1000.0)
    :nudge => pulled(from, node, way * 300.0)
    :slide => bending.with_post_near(from, rng.below(4), nodes[node])
    :add => looping.with_loop_at(from, node) else from
    :remove => looping.without_loop(from, one else return from) else from
    :enlarge => looping.with_loop_resized(from, one else return from, true) else from
    :shrink => looping.with_loop_resized(from, one else return from, false) else from
  }
}

// The higher the seed, the more the track has been changed, up to a hundred times.
pub fn drawn_track(seed: Int) -> SoundTrack {
  var rng = random.new(u64(seed)), shape = built_in(BuiltIn.all[seed % 3])
  for _ in 0..10 + 10 * (seed % 10) { shape = changed(shape, edit rng) }
  shape
}
