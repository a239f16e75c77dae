// What's kept only to draw motion, such as how far a marble has turned and where it has just been.
import ./caption { Caption }
import ./marble
import ./plane { Vector, distance }
import ./procession { Procession }
import ./sculpture { Sculpture }
import ./curve

const trail_frames = 12
const sinking_rate = 0.9

pub data Wake { trail: List<Vector>, angle: F64 = 0.0, direction: F64 = 1.0 }

// `reach` is the procession's, steadied for drawing.
pub type Wakes {
  pub readonly all: List<Wake>,
  pub readonly reach: F64? = none,
  pub readonly caption: Caption = Caption {},
}

pub fn Wakes.new(sculpture: Sculpture) -> Wakes {
  Wakes { all: List.filled_by(marble.count, id => Wake { trail: [sculpture.position(id)] }) }
}

// In every valley the wire borrows energy and gives it back, so the reach is shown sinking slowly.
fn steadied(shown: F64, reach: F64, seconds: F64) -> F64 {
  min(reach, shown + (reach - shown) * sinking_rate * seconds)
}

pub fn Wakes.follow(edit self, sculpture: Sculpture, seconds: F64) {
  @reach = Procession.of(sculpture).map(now => steadied(@reach else now.reach, now.reach, seconds))
  if @reach is some(y) { @caption.follow(sculpture, y) }
  for id in 0..marble.count {
    edit wake = @all[id]
    (last, here) = (wake.trail[0], sculpture.position(id))
    wake.direction = match sculpture.marbles.places[id] {
      :wire(ride) => {
        forward = curve.tangent(sculpture.wire.nodes, ride.along)
        ride.velocity.normalize_or_zero().dot(forward) * ride.side.sign
      }
      :air(_) => wake.direction
      :floor(_) | :tray(_) => (here.x - last.x).sign()
      :lift(_) | :hand(_) => 0.0
    }

    wake.angle += wake.direction * distance(last, here) / marble.radius(id)
    wake.trail.insert(0, here)
    wake.trail.truncate(trail_frames)
  }
}
