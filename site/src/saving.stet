// Saving the current track under a name.
import widgets/dialog
import ./library
import ./name { Name }
import ./play
import ./shelf
import ./tuning

// Saves the track as it stands, and the game goes on. Returns false if a track would have been
// replaced, and the answer was no.
pub fn save(name: Name) -> Bool {
  track = tuning.of(play.sculpture.wire)
  source = library.selection()
  if shelf.keep(name, track, may_replace: false) is :taken(other) {
    agrees = await dialog.confirm(
      "Replace “{other}”?",
      detail: "Its saved shape will be lost.",
      accept: "Yes, replace it",
      decline: "No",
      is_destructive: true,
    )
    if not agrees { return false }
    _ = shelf.keep(name, track, may_replace: true)
  }

  library.note_saved(name, track, source)
  true
}
