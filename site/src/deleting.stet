// Deleting a saved track.
import widgets/dialog
import widgets/toasts
import ./library { is_playing }
import ./play
import ./shelf { Kept }

pub action delete(listed: Kept) {
  skip if running

  agrees = await dialog.confirm(
    "Delete “{listed.name}”?",
    detail: "It can't be brought back.",
    accept: "Yes, delete it",
    decline: "No",
    is_destructive: true,
  )
  if agrees { delete_now(listed) }
}

fn delete_now(listed: Kept) {
  // The game ends only if the list is found to mark this very track as chosen.
  claim before play.start_over() {
    any is_playing(one) returned true { one.key == listed.key }
  }

  // Another tab may have replaced it since it was listed.
  was_playing = library.find_kept(listed.key) is some(now) and is_playing(now)
  if not shelf.erase(listed.key) {
    toasts.show("This browser wouldn't delete “{listed.name}”.", kind: :error)
    return
  }

  library.read_again()
  if was_playing { library.choose_built_in(:classic) }
}
