// The wire and its marbles together.
import ./body
import ./cabinet
import ./curve
import ./lookout { Lookout }
import ./marble { Id }
import ./physics { Happening }
import ./place { Place, Ride }
import ./plane { Vector }
import ./rules { Marbles, Moves, Places }
import ./track { Track }
import ./wire { Wire }

// This many marbles begin on the wire, with a steel one in front.
const first_procession = 4

pub data Sculpture {
  wire: Wire,
  marbles: Marbles,
  lookout: Lookout = Lookout(),
  // These are from the latest step only.
  happenings: List<Happening> = [],
}

pub fn Sculpture.new(track: Track, places: Places = opening_places()) -> Sculpture {
  Sculpture { wire: Wire(track), marbles: Marbles(places) }
}

fn opening_places() -> Places {
  var places: Places = [Place.tray(0.0); marble.count]
  for id in 0..first_procession {
    along = 2.2 + row_length(id, first_procession - 1) / track.spacing
    places[id] = :wire(Ride { side: :running, along, velocity: plane.zero })
  }

  for id in first_procession..marble.count { places[id] = :tray(row_length(first_procession, id)) }
  places
}

// The distance between two marbles' centers, when they and those between are in a row.
fn row_length(first: Id, last: Id) -> F64 {
  var length = 0.0
  for id in first..last { length += marble.radius(id) + marble.radius(id + 1) }
  length
}

// What the physics will propose for the next step. Only claims and tests ask.
pub fn Sculpture.next_moves(self) -> Moves {
  var trial = copy @wire, watching = copy @lookout, happenings = List<Happening>()
  physics.step(edit trial, @marbles.places, edit watching, edit happenings)
}

pub fn Sculpture.step(edit self) {
  spec before = old @marbles.places
  spec moves = old @next_moves()
  claim rules.keeps_order(before, @marbles.places)
  claim every id in 0..marble.count {
    rules.leaves_only_if_pulled(before[id], moves[id], @marbles.places[id])
  }

  claim every id in 0..marble.count { rules.heads_home(before[id], @marbles.places[id]) }
  claim every id in 0..marble.count {
    after = @marbles.places[id]
    rules.rolls_or_waits(before[id], moves[id], after)
      and rules.rolls_if_clear(before, moves, id, after)
      and rules.flies_until_it_lands(id, before[id], moves[id], after)
      and rules.waits_for_a_player(before[id], after)
  }

  @happenings.clear()
  @marbles.step(physics.step(edit @wire, @marbles.places, edit @lookout, edit @happenings))
}

// A marble in the hand stays in the cabinet. Held against the wire, it sits on the running side.
pub fn Sculpture.carry(edit self, id: Id, to: Vector) {
  radius = marble.radius(id)
  along = curve.nearest(@wire.nodes, to)
  position = if plane.distance(@wire.point(along), to) < radius {
    body.center(@wire, Ride { side: :running, along, velocity: plane.zero }, radius)
  } else {
    to
  }

  @marbles.carry(id, cabinet.kept_inside(position, radius))
}

pub fn Sculpture.position(self, id: Id) -> Vector {
  radius = marble.radius(id)
  match @marbles.places[id] {
    :tray(from_gate) => cabinet.in_tray(from_gate, radius)
    :lift(progress) => cabinet.in_lift(progress, radius)
    :hand(position) => position
    :wire(ride) => body.center(@wire, ride, radius)
    :air(flight) => flight.position
    :floor(roll) => cabinet.on_floor(roll, radius)
  }
}
