// The tracks that there are to choose from, and which one is chosen.
import storage
import widgets/toasts
import ./name { Name }
import ./play
import ./shelf { Kept }
import ./soundness { SoundTrack, built_in }
import ./track { BuiltIn }

pub type Choice = built_in(BuiltIn) | unsaved | saved(key: Text)

pub var choice = Choice.built_in(:classic)
pub var unsaved: SoundTrack? = none
pub var kept = shelf.read_all()

live other_tabs = storage.watch(shelf.prefix, on.outside_change: read_again())

pub fn read_again() { @kept = shelf.read_all() }

pub fn find_kept(key: Str) -> Kept? { @kept.first_where(one => one.key == key) }

// The game goes on if another tab replaces its track, but it's no longer the one that's saved.
pub fn is_playing(one: Kept) -> Bool { @choice == :saved(one.key) and one.track == play.track }

pub fn choose_built_in(which: BuiltIn) {
  @choice = :built_in(which)
  play.choose(built_in(which))
}

// It takes the place of any other that's unsaved.
pub fn choose_unsaved(track: SoundTrack) {
  (@choice, @unsaved) = (:unsaved, track)
  play.choose(track)
}

pub fn choose_saved(listed: Kept) {
  read_again()
  if find_kept(listed.key)?.track is some(track) {
    @choice = :saved(listed.key)
    play.choose(track)
  } else {
    turn_away("Couldn't open the track “{listed.name}”, so here is Big Dipper.")
  }
}

// A track that can't be opened gives way to Big Dipper.
pub fn turn_away(why: Str) {
  toasts.show(why, kind: :error, duration: 0s)
  choose_built_in(:classic)
}

// Which entry of the list is chosen, and the track that Start over gives.
pub data Selection { choice: Choice, track: SoundTrack }

pub fn selection() -> Selection { Selection { choice: @choice, track: play.track } }

// Brings the list and the game up to date after a save. `source` is what was selected when Save was
// pressed. Save may have waited for an answer since, while a link could bring another track.
pub fn note_saved(name: Name, saved: SoundTrack, source: Selection) {
  read_again()

  // A track that has arrived meanwhile mustn't get the saved one's name or posts.
  is_still_playing = play.track == source.track
  if is_still_playing {
    @choice = :saved(name.key)
    play.start_next_on(saved)
  }

  // "Unsaved" has no other copy, so it goes only if it's what was saved. It stays if a built-in or
  // saved track was chosen, even one of the same shape, or if another has taken its place.
  has_named_unsaved = source.choice == :unsaved and @unsaved == source.track
  if has_named_unsaved { @unsaved = none }
}
