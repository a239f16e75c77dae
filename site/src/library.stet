// The tracks that there are to choose from, and which one is chosen.
import ./play
import ./soundness { SoundTrack, built_in }
import ./track { Shape }

pub type Choice = built_in(Shape) | unsaved

pub var choice = Choice.built_in(:classic)
pub var unsaved: SoundTrack? = none

pub fn choose_built_in(shape: Shape) {
  @choice = :built_in(shape)
  play.choose(built_in(shape))
}

// It takes the place of any other that's unsaved.
pub fn choose_unsaved(track: SoundTrack) {
  (@choice, @unsaved) = (:unsaved, track)
  play.choose(track)
}
