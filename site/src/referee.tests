// A referee, who watches every step of a game. It goes by where the marbles are and how they move,
// and never asks the physics what it meant to do.
import ./marble { Id }
import ./place { steps_a_second }
import ./plane { Vector }
import ./player { Player }
import ./sculpture { Sculpture }
import ./track { Shape }

// A marble that's on the wire or in the air. `foot` is the wire's point at `along`.
data Seen { id: Id, is_riding: Bool, center: Vector, velocity: Vector, along: F64, foot: Vector }

// What one step did to a marble.
data Change { was: Seen, now: Seen }

fn see(sculpture: Sculpture, id: Id) -> Seen? {
  (is_riding, velocity, along) = match sculpture.marbles.places[id] {
    :wire(ride) => (true, ride.velocity, ride.along)
    :air(flight) => (false, flight.velocity, flight.near)
    else => return none
  }

  (center, foot) = (sculpture.position(id), sculpture.wire.point(along))
  Seen { id, is_riding, center, velocity, along, foot }
}

// Takes a step, and says which rule it broke.
pub fn refereed_step(edit sculpture: Sculpture) -> Text? {
  before = List.filled_by(marble.count, id => see(sculpture, id))
  sculpture.step()
  var changes = List<Change>()
  for id in 0..marble.count {
    if before[id] is some(was) and see(sculpture, id) is some(now) {
      changes.push(Change { was, now })
    }
  }

  for change in changes {
    if change.is_stopped_dead() { return "marble {change.now.id} was stopped dead" }
  }

  none
}

// That's the rules' last resort for keeping the order, so it means that a collision was missed.
fn Change.is_stopped_dead(self) -> Bool {
  @now.is_riding and @now.along == @was.along and @now.velocity == plane.zero
}

pub fn drawn_game(shape: Shape, seed: Int) -> Text? {
  var sculpture = Sculpture(shape.track), player = Player(seed)
  for step in 0..20 * steps_a_second {
    player.step(edit sculpture)
    if refereed_step(edit sculpture) is some(fault) { return "in step {step}, {fault}" }
  }

  none
}

test "no rule is broken in a drawn game" {
  set_time_limit(120s)
  expect drawn_game(each(Shape.all), each(0..30)) is none
}
