// Sound tracks that go to the limits, for the tests. A link could bring any of them.
import ../soundness { SoundTrack }
import ../track { Bend, Track }

pub type Extreme = shaft | comb | chute | level | floor | ceiling | stub

// Down one wall of a narrow valley, and up the other.
fn slot(depth: F64) -> List<Bend> { [(depth, 0.0), (90.0, 176.0), (depth, 0.0)] }

fn Extreme.bends(self) -> List<Bend> {
  match self {
    :shaft => [(200.0, 0.0), (60.0, -46.0)] + slot(300.0) + [(60.0, -60.0), (200.0, 0.0)]
    // This is about the longest wire that there's room for.
    :comb => [(90.0, 0.0), (30.0, -46.0)]
      + List.filled(7, slot(400.0) + [(90.0, -176.0)]).flat_map(bends => bends)
      + slot(400.0)
    // The marbles heap up against the bell.
    :chute => [(45.0, 0.0), (100.0, 22.0), (1100.0, 0.0)]
    :level => [(300.0, 0.0), (120.0, 42.0), (900.0, 0.0)]
    :floor => [(800.0, 0.0), (120.0, 43.0), (400.0, 0.0), (150.0, 60.0), (200.0, 0.0)]
    :ceiling => [
      (140.0, 0.0), (100.0, 84.0), (130.0, 0.0), (100.0, -84.0), (400.0, 0.0), (100.0, 84.0),
      (100.0, 0.0),
    ]
    :stub => [(170.0, 0.0)]
  }
}

pub fn Extreme.sound(self) -> SoundTrack {
  nodes = track.curl(@bends())
  posts = if self == :stub { [3, 5, 7, 9] } else { [10, 20, nodes.size - 12, nodes.size - 3] }
  SoundTrack.of(Track { nodes, posts })
    else panic("{@name} is {soundness.flaw(Track { nodes, posts })?.name else ""}")
}
