// What becomes of a link that arrives in the address. Nothing calls this code: its task starts with
// the page, since app.stet imports it.
import router
import widgets/dialog
import widgets/toasts
import ./library
import ./link
import ./soundness { SoundTrack }
import ./workshop

task watch_for_links {
  restart on router.fragment()

  fragment = router.fragment()
  if not fragment.starts_with(link.prefix) { return }

  // Otherwise a reload would bring the link's track back, whatever had been played since.
  router.replace("/")
  offer_link(fragment)
}

// This isn't part of the task, which stops as the link leaves the address.
action offer_link(fragment: Text) {
  restart if running

  track = link.read(fragment) else {
    if workshop.is_open {
      toasts.show("Couldn't open the track in that link.", kind: :error, duration: 0s)
    } else {
      library.turn_away("Couldn't open the track in that link, so here is Big Dipper.")
    }

    return
  }

  if loss_to(track) is some(loss) {
    // A link's arrival counts as a no to any question that's open, so this one waits for it to end.
    await sleep(0s)
    agrees = await dialog.confirm(
      "Open the track in that link?",
      detail: loss,
      accept: "Yes, open it",
      decline: "No",
      is_destructive: true,
    )
    if not agrees { return }
  }

  open_linked(track)
}

// What opening this track would cost, in words.
fn loss_to(linked: SoundTrack) -> Text? {
  match (workshop.has_changes, library.unsaved is some(unsaved) and unsaved != linked) {
    (true, true) => "Your changes on the workbench and your “Unsaved” track will be lost."
    (true, false) => "Your changes on the workbench will be lost."
    (false, true) => "Your “Unsaved” track will be lost."
    (false, false) => none
  }
}

fn open_linked(track: SoundTrack) {
  if workshop.is_open { workshop.close() }
  library.choose_unsaved(track)
}
