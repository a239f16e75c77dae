// Copying a link to the current track.
import browser
import router
import widgets/toasts
import ./link
import ./play
import ./tuning

// Copies a link to the track as it stands, or says why it can't. If it's the browser that refuses,
// this returns the address, to be shown instead.
pub fn copy_link() -> Text? {
  track = tuning.of(play.sculpture.wire) catch bad {
    toasts.show("Couldn't copy a link. {bad.words()}", kind: :error, duration: 10s)
    return none
  }

  address = "{window.origin}{router.url.cut('#').0}#{link.of(track)}"
  if not await Clipboard.write(address) { return address }
  toasts.show("Link copied.", kind: :success)
  none
}
