// A player for the tests, who does all that the page allows, as a seed decides.
import random { Rng }
import ../cabinet
import ../marble
import ../place { steps_a_second }
import ../plane { Vector, xy }
import ../pointers { Pointers, target_at }
import ../sculpture { Sculpture }
import ../stroke { Stroke }

const fingers = 3

type Act = send | pump | pluck | tap | yank | move_post | drop | let_go

pub type Player {
  rng: Rng,
  hands: Pointers = Pointers(),
  playing: Stroke? = none,
  steps_to_wait: Int = 0,
}

pub fn Player.new(seed: Int) -> Player { Player { rng: random.new(u64(seed)) } }

// Works the wire for one step, as the page does just before the sculpture takes it.
pub fn Player.step(edit self, edit sculpture: Sculpture) {
  @steps_to_wait -= 1
  if @steps_to_wait < 0 {
    @act(edit sculpture)
    @steps_to_wait = @rng.below(steps_a_second)
  }

  if edit @playing is some(current) and not current.step(edit sculpture) { @playing = none }
  @hands.step(edit sculpture)
}

pub fn Player.walk_away(edit self, edit sculpture: Sculpture) {
  for finger in 0..fingers { @let_go(edit sculpture, finger) }
}

fn Player.act(edit self, edit sculpture: Sculpture) {
  finger = @rng.below(fingers)
  anywhere = xy(@rng.float() * cabinet.width, @rng.float() * cabinet.height)
  a_marble = sculpture.position(@rng.below(marble.count))
  a_node = sculpture.wire.nodes[@rng.below(sculpture.wire.nodes.size)]
  a_knob = sculpture.wire.knob(@rng.below(sculpture.wire.posts.size))
  match Act.all[@rng.below(Act.all.size)] {
    :send => _ = sculpture.marbles.send()
    :pump => @begin(stroke.pump(sculpture))
    :pluck => @begin(stroke.pluck(sculpture))
    :tap => {
      @drag(edit sculpture, finger, a_node, a_node)
      @let_go(edit sculpture, finger)
    }
    :yank => {
      from = if @rng.below(2) == 0 { a_node } else { a_marble }
      @drag(edit sculpture, finger, from, anywhere)
    }
    :move_post => @drag(edit sculpture, finger, a_knob, anywhere)
    :drop => {
      @drag(edit sculpture, finger, a_marble, anywhere)
      @let_go(edit sculpture, finger)
    }
    :let_go => @let_go(edit sculpture, finger)
  }
}

// The finger stays down, so buttons get pressed while it holds the wire.
fn Player.drag(edit self, edit sculpture: Sculpture, finger: Int, from: Vector, to: Vector) {
  @let_go(edit sculpture, finger)
  target = target_at(sculpture, from, 30.0) else return
  @hands.press(edit sculpture, finger, from, target)
  @hands.move(edit sculpture, finger, to)
}

fn Player.let_go(edit self, edit sculpture: Sculpture, finger: Int) {
  flick = @hands.release(edit sculpture, finger)
  @begin(flick)
}

fn Player.begin(edit self, take next: Stroke?) {
  if next is not none { @playing = next }
}
