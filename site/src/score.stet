// What has been achieved since the sculpture was set going.
import ./marble
import ./sculpture { Sculpture }
import ./standing { Standing }

pub data Score { loops: Int = 0, rings: Int = 0, best_toss: Int = 0, most_on: Int = 0 }

spec fn count_of(sculpture: Sculpture, wanted: Standing) -> Int {
  range_list(0, marble.count).count(id => Standing.of(sculpture, id) == wanted)
}

// Adds what happened in the sculpture's latest step.
pub fn Score.record(edit self, sculpture: Sculpture) {
  claim @most_on == max(old @most_on, count_of(sculpture, :on))
  claim @best_toss == max(old @best_toss, count_of(sculpture, :tossed))

  // A player never loses progress, and never has all twelve on without getting the feat.
  claim every feat: Feat { @progress(feat) >= old @progress(feat) }
  claim if every id in 0..marble.count { Standing.of(sculpture, id) == :on } {
    @progress(:crowd) == 12
  }

  @loops += sculpture.happenings.count(happening => happening is :looped(_))
  @rings += sculpture.happenings.count(happening => happening is :rang)
  standings = List.filled_by(marble.count, id => Standing.of(sculpture, id))
  @best_toss = max(@best_toss, standings.count(standing => standing == :tossed))
  @most_on = max(@most_on, standings.count(standing => standing == :on))
}

pub table Feat | title: Str          | target: Int {
  bell         | "Ring the bell"     | 1
  toss         | "Toss six at once"  | 6
  loops        | "Loop fifty times"  | 50
  crowd        | "Put all twelve on" | marble.count
}

pub fn Score.progress(self, feat: Feat) -> Int {
  so_far = match feat {
    :bell => @rings
    :toss => @best_toss
    :loops => @loops
    :crowd => @most_on
  }

  min(so_far, feat.target)
}
