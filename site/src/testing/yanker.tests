// A second player, who adds what Player lacks. Player drags to one spot and holds it there. This
// one keeps hold with two hands and yanks them to and fro, twice as often, which crumples the wire.
import random { Rng }
import ../cabinet
import ../marble
import ../place { steps_a_second }
import ../plane { xy }
import ../pointers { Pointers, target_at }
import ../sculpture { Sculpture }

const hand_count = 2

pub type Yanker { rng: Rng, hands: Pointers = Pointers() }

pub fn Yanker.new(seed: Int) -> Yanker { Yanker { rng: random.new(u64(seed)) } }

// Does one thing, and returns how many steps to wait before the next.
pub fn Yanker.act(edit self, edit sculpture: Sculpture) -> Int {
  hand = @rng.below(hand_count)
  anywhere = xy(@rng.float() * cabinet.width, @rng.float() * 580.0)
  match @rng.below(6) {
    0 | 1 => @take_hold(edit sculpture, hand)
    2 | 3 => @hands.move(edit sculpture, hand, anywhere)
    4 => _ = @hands.release(edit sculpture, hand)
    else => _ = sculpture.marbles.send()
  }

  @rng.below(steps_a_second / 2)
}

fn Yanker.take_hold(edit self, edit sculpture: Sculpture, hand: Int) {
  at = match @rng.below(4) {
    0 => sculpture.wire.knob(@rng.below(sculpture.wire.posts.size))
    1 => sculpture.position(@rng.below(marble.count))
    else => sculpture.wire.nodes[@rng.below(sculpture.wire.nodes.size)]
  }

  @hands.press(edit sculpture, hand, at, target_at(sculpture, at, 30.0) else return)
}

// Works the wire for one step, as the page does just before the sculpture takes it.
pub fn Yanker.step(edit self, edit sculpture: Sculpture) { @hands.step(edit sculpture) }

pub fn Yanker.walk_away(edit self, edit sculpture: Sculpture) {
  for hand in 0..hand_count { _ = @hands.release(edit sculpture, hand) }
}
