// The main body of marbles, which is what the Pump and Pluck buttons act on.
import ./body
import ./curve
import ./track
import ./marble
import ./plane { Vector }
import ./sculpture { Sculpture }

// Any slower than this, and the marbles have too little swing to pump.
const swinging_speed = 110.0

pub data Procession {
  // The node at the bottom of the valley that they're in.
  valley: Int,
  // How many nodes past that their center of mass is, and its speed toward the wire's end.
  lead: F64,
  speed: F64,
  // The y that they could climb to, if they turned all of their speed into height.
  reach: F64,
}

// Each of these sums is weighted by mass.
type Tally { mass: F64 = 0.0, moment: F64 = 0.0, momentum: F64 = 0.0, reach: F64 = 0.0 }

// The marbles in whichever valley has the most weight. It's none if no marble is on or over the
// wire.
pub fn Procession.of(sculpture: Sculpture) -> Procession? {
  shape = sculpture.wire.relaxed
  var valleys = Map<Int, Tally>()
  for id in 0..marble.count {
    (along, velocity) = match sculpture.marbles.places[id] {
      :wire(ride) => (ride.along, ride.velocity)
      :air(flight) => (flight.near, flight.velocity)
      else => continue
    }

    edit tally = valleys.get_or_insert(valley_below(shape, along), Tally {})
    tally.mass += marble.mass(id)
    tally.moment += marble.mass(id) * along
    tally.momentum += marble.mass(id) * velocity.dot(curve.tangent(shape, along))
    climb = velocity.length_squared() / (2.0 * body.gravity)
    tally.reach += marble.mass(id) * (sculpture.position(id).y - climb)
  }

  (valley, most) = try valleys.map((node, tally) => (node, tally)).max_by(entry => entry.1.mass)
  Procession {
    valley,
    lead: most.moment / most.mass - F64(valley),
    speed: most.momentum / most.mass,
    reach: most.reach / most.mass,
  }
}

fn valley_below(shape: [Vector], along: F64) -> Int {
  var node = along.round().to_int_clamped()
  while node > 1 and shape[node - 1].y > shape[node].y { node -= 1 }
  while node < shape.size - 2 and shape[node + 1].y > shape[node].y { node += 1 }
  node
}

pub fn Procession.middle(self) -> Int { @valley + @lead.round().to_int_clamped() }

pub fn Procession.is_stalled(self) -> Bool { @lead.abs() < 3.0 and @speed.abs() < swinging_speed }

// Whether they're about to cross the bottom of the valley. That's where they press on
// the wire hardest, so that's when lifting it does the most work on them.
pub fn Procession.is_sweeping(self) -> Bool {
  @speed.abs() >= swinging_speed and -0.07 < @lead * track.spacing / @speed < 0.2
}
