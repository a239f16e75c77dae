// What has been achieved since the sculpture was set going.
import ./marble
import ./sculpture { Sculpture }
import ./standing { Standing }

pub data Score { loops: Int = 0, rings: Int = 0, best_toss: Int = 0, most_on: Int = 0 }

// Adds what happened in the sculpture's latest step.
pub fn Score.record(edit self, sculpture: Sculpture) {
  @loops += sculpture.happenings.count(happening => happening is :looped(_))
  @rings += sculpture.happenings.count(happening => happening is :rang)
  standings = List.filled_by(marble.count, id => Standing.of(sculpture, id))
  @best_toss = max(@best_toss, standings.count(standing => standing == :tossed))
  @most_on = max(@most_on, standings.count(standing => standing == :on))
}

pub table Feat | title: Str          | target: Int {
  bell         | "Ring the bell"     | 1
  toss         | "Toss six at once"  | 6
  loops        | "Loop fifty times"  | 50
  crowd        | "Put all twelve on" | marble.count
}

pub fn Score.progress(self, feat: Feat) -> Int {
  so_far = match feat {
    :bell => @rings
    :toss => @best_toss
    :loops => @loops
    :crowd => @most_on
  }

  min(so_far, feat.target)
}
