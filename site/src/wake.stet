// What's kept only to draw a marble's motion: how far it has turned, and where it has just been.
import ./marble
import ./plane { Vector, distance }
import ./sculpture { Sculpture }
import ./curve

const trail_frames = 12

pub data Wake { trail: List<Vector>, angle: F64 = 0.0, direction: F64 = 1.0 }

pub type Wakes { pub readonly all: List<Wake> }

pub fn Wakes.new(sculpture: Sculpture) -> Wakes {
  Wakes { all: List.filled_by(marble.count, id => Wake { trail: [sculpture.position(id)] }) }
}

pub fn Wakes.follow(edit self, sculpture: Sculpture) {
  for id in 0..marble.count {
    edit wake = @all[id]
    (last, here) = (wake.trail[0], sculpture.position(id))
    wake.direction = match sculpture.marbles.places[id] {
      :wire(ride) => {
        forward = curve.tangent(sculpture.wire.nodes, ride.along)
        ride.velocity.normalize_or_zero().dot(forward) * ride.side.sign
      }
      :air(_) => wake.direction
      :floor(_) | :tray(_) => (here.x - last.x).sign()
      :lift(_) | :hand(_) => 0.0
    }

    wake.angle += wake.direction * distance(last, here) / marble.radius(id)
    wake.trail.insert(0, here)
    wake.trail.truncate(trail_frames)
  }
}
