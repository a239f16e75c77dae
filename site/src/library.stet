// The tracks that there are to choose from, and which one is chosen.
import router
import storage
import widgets/dialog
import widgets/toasts
import ./link
import ./name { Name }
import ./play
import ./shelf { Kept }
import ./soundness { SoundTrack, built_in }
import ./track { BuiltIn }
import ./tuning
import ./workshop

pub type Choice = built_in(BuiltIn) | unsaved | saved(key: Text)

pub var choice = Choice.built_in(:classic)
pub var unsaved: SoundTrack? = none
pub var kept = shelf.read_all()

live other_tabs = storage.watch(shelf.prefix, on.outside_change: read_again())

fn read_again() { @kept = shelf.read_all() }

fn find_kept(key: Str) -> Kept? { @kept.first_where(one => one.key == key) }

// The game goes on if another tab replaces its track, but it's no longer the one that's saved.
pub fn is_playing(one: Kept) -> Bool { @choice == :saved(one.key) and one.track == play.track }

pub fn choose_built_in(which: BuiltIn) {
  @choice = :built_in(which)
  play.choose(built_in(which))
}

// It takes the place of any other that's unsaved.
pub fn choose_unsaved(track: SoundTrack) {
  (@choice, @unsaved) = (:unsaved, track)
  play.choose(track)
}

pub fn choose_saved(listed: Kept) {
  read_again()
  if find_kept(listed.key)?.track is some(track) {
    @choice = :saved(listed.key)
    play.choose(track)
  } else {
    turn_away("Couldn't open the track “{listed.name}”, so here is Big Dipper.")
  }
}

task watch_for_links {
  restart on router.fragment()

  fragment = router.fragment()
  if not fragment.starts_with(link.prefix) { return }

  // Otherwise a reload would bring the link's track back, whatever had been played since.
  router.replace("/")
  offer_link(fragment)
}

// This isn't part of the task, which stops as the link leaves the address.
action offer_link(fragment: Text) {
  restart if running

  track = link.read(fragment) else {
    if workshop.is_open {
      toasts.show("Couldn't open the track in that link.", kind: :error, duration: 0s)
    } else {
      turn_away("Couldn't open the track in that link, so here is Big Dipper.")
    }

    return
  }

  if loss_to(track) is some(loss) {
    // A link's arrival counts as a no to any question that's open, so this one waits for it to end.
    await sleep(0s)
    agrees = await dialog.confirm(
      "Open the track in that link?",
      detail: loss,
      accept: "Yes, open it",
      decline: "No",
      is_destructive: true,
    )
    if not agrees { return }
  }

  open_linked(track)
}

// What opening this track would cost, in words.
fn loss_to(linked: SoundTrack) -> Text? {
  match (workshop.has_changes, @unsaved is some(unsaved) and unsaved != linked) {
    (true, true) => "Your changes on the workbench and your “Unsaved” track will be lost."
    (true, false) => "Your changes on the workbench will be lost."
    (false, true) => "Your “Unsaved” track will be lost."
    (false, false) => none
  }
}

pub fn open_linked(track: SoundTrack) {
  if workshop.is_open { workshop.close() }
  choose_unsaved(track)
}

fn turn_away(why: Str) {
  toasts.show(why, kind: :error, duration: 0s)
  choose_built_in(:classic)
}

// Saves the track as it stands, and the game goes on. Returns false if a track would have been
// replaced, and the answer was no.
pub fn save(name: Name) -> Bool {
  track = tuning.of(play.sculpture.wire)
  (untuned, was_unsaved) = (play.track, @choice == :unsaved)
  if shelf.keep(name, track, false) is :taken(other) {
    agrees = await dialog.confirm(
      "Replace “{other}”?",
      detail: "Its saved shape will be lost.",
      accept: "Yes, replace it",
      decline: "No",
      is_destructive: true,
    )
    if not agrees { return false }
    _ = shelf.keep(name, track, true)
  }

  read_again()
  if play.track == untuned {
    @choice = :saved(name.key)
    play.start_next_on(track)
  }

  if was_unsaved and @unsaved == untuned { @unsaved = none }
  true
}

pub action delete(listed: Kept) {
  skip if running

  agrees = await dialog.confirm(
    "Delete “{listed.name}”?",
    detail: "It can't be brought back.",
    accept: "Yes, delete it",
    decline: "No",
    is_destructive: true,
  )
  if agrees { delete_now(listed) }
}

fn delete_now(listed: Kept) {
  // The game ends only if the list is found to mark this very track as chosen.
  claim before play.start_over() {
    any is_playing(one) returned true { one.key == listed.key }
  }

  // Another tab may have replaced it since it was listed.
  was_playing = find_kept(listed.key) is some(now) and is_playing(now)
  if not shelf.erase(listed.key) {
    toasts.show("This browser wouldn't delete “{listed.name}”.", kind: :error)
    return
  }

  read_again()
  if was_playing { choose_built_in(:classic) }
}
