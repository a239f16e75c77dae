// What has been achieved since the sculpture was set going.
import ./marble
import ./plane { distance }
import ./sculpture { Sculpture }

// A marble has been tossed once there's this much air between it and the wire.
const toss_height = 40.0

pub data Score { loops: Int = 0, rings: Int = 0, best_toss: Int = 0, most_riding: Int = 0 }

// Adds what happened in the sculpture's latest step.
pub fn Score.record(edit self, sculpture: Sculpture) {
  @loops += sculpture.happenings.count(happening => happening is :looped(_))
  @rings += sculpture.happenings.count(happening => happening is :rang)
  @best_toss = max(@best_toss, tossed(sculpture))
  @most_riding = max(@most_riding, sculpture.marbles.places.count(place => place is :wire(_)))
}

fn tossed(sculpture: Sculpture) -> Int {
  var count = 0
  for id in 0..marble.count {
    :air(flight) = sculpture.marbles.places[id] else continue
    clearance = distance(flight.position, sculpture.wire.point(flight.near)) - marble.radius(id)
    if clearance > toss_height { count += 1 }
  }

  count
}

pub table Feat | title: Str          | target: Int {
  bell         | "Ring the bell"     | 1
  toss         | "Toss six at once"  | 6
  loops        | "Loop fifty times"  | 50
  crowd        | "Put all twelve on" | marble.count
}

pub fn Score.progress(self, feat: Feat) -> Int {
  so_far = match feat {
    :bell => @rings
    :toss => @best_toss
    :loops => @loops
    :crowd => @most_riding
  }

  min(so_far, feat.target)
}
