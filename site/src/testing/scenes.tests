// Sets marbles out on a sculpture, and lets it run.
import ../curve
import ../marble { Id }
import ../place { Flight, Place, Ride, step_seconds, steps_a_second }
import ../plane { Vector }
import ../rules { Places }
import ../sculpture { Sculpture }
import ../standing { Standing }
import ../track { Track }
import ../wire { Wire }

// The numbers of a marble of each kind.
pub const steel = 0
pub const glass = 1

// Each of these marbles is on the wire, with its spot and speed. The rest are in the tray.
pub fn with_riders(track: Track, riders: [(Id, F64, F64)]) -> Sculpture {
  var places: Places = [Place.tray(0.0); marble.count]
  for (id, along, speed) in riders {
    velocity = curve.tangent(track.nodes, along) * speed
    places[id] = :wire(Ride { side: :running, along, velocity })
  }

  Sculpture(track, places: places)
}

pub fn with_flyer(
  position: Vector,
  velocity: Vector,
  id: Id = glass,
  over: Track = track.classic,
) -> Sculpture {
  var places: Places = [Place.tray(0.0); marble.count]
  places[id] = :air(Flight { position, velocity, near: 1.0 })
  Sculpture(over, places: places)
}

pub fn run(edit sculpture: Sculpture, seconds: F64) {
  for _ in 0..(seconds / step_seconds).to_int_clamped() { sculpture.step() }
}

// The wire has no marbles on it.
pub fn run_empty(edit wire: Wire, seconds: Int) {
  for _ in 0..seconds * steps_a_second { wire.step() }
}

fn strays(sculpture: Sculpture) -> List<Int> {
  List
    .filled_by(marble.count, id => id)
    .filter(
      id => sculpture.marbles.places[id] is not :tray(_) and Standing.of(sculpture, id) != :on
    )
}

// Marbles that are rolling make small hops, so this waits for a moment when none is astray.
pub fn strays_after(edit sculpture: Sculpture, at_most_seconds: Int) -> List<Int> {
  for _ in 0..at_most_seconds * steps_a_second {
    if strays(sculpture).is_empty() { break }
    sculpture.step()
  }

  strays(sculpture)
}
