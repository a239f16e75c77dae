// The tracks that are saved in this browser. Each has a key of its own in storage, so that nothing
// that befalls one can harm another.
import json { Json }
import page
import ./name { Name }
import ./soundness { SoundTrack }
import ./track { Track }

const most_kept = 8

pub const prefix = "marble-track/"

// This area outlasts a crash of the browser.
const area = page.StorageArea.unsent

data Saved { name: Text, track: Track }
Saved is Json { is_saved = true }

// `track` is none if what's saved is unreadable or unsound.
pub data Kept { key key: Text, name: Text, track: SoundTrack? }

// They're in the order of their names.
pub fn read_all() -> List<Kept> {
  Storage.keys(area).filter_map(stored => read(try stored.strip_prefix(prefix)))
}

fn read(key: Str) -> Kept? {
  text = try Storage.get(area, prefix + key)
  damaged = Kept { key, name: key, track: none }
  saved = json.try_decode<Saved>(text) else return damaged
  name = Name(saved.name) catch _ { return damaged }
  if name.key != key { return damaged }
  Kept { key, name: name.text, track: SoundTrack.of(saved.track) }
}

pub type Room = free | taken(by: Text) | full

fn room_for(kept: [Kept], name: Name) -> Room {
  claim (result is :taken(_)) == kept.any(one => one.key == name.key)
  claim (result is :free) == (kept.size < 8 and kept.all(one => one.key != name.key))

  if kept.first_where(one => one.key == name.key) is some(same) { return :taken(same.name) }
  if kept.size < most_kept { :free } else { :full }
}

pub table NotSaved | words: Str {
  full             | "Eight tracks are saved already. Delete one, or use its name to replace it."
  browser_refused  | "This browser wouldn't save the track. Its storage may be full or turned off."
}

// Returns the room that it found. It looks at the shelf afresh, since another tab may have changed
// it.
pub fn keep(name: Name, sound: SoundTrack, may_replace: Bool) -> Room {
  claim before write(written, track) {
    identical(written, name)
      and identical(track, sound)
      and (last room_for(_, name) returned :free
        or (may_replace and last room_for(_, name) returned :taken(_)))
  }

  claim if succeeds and (result is :free or may_replace) { write returned true }

  room = room_for(read_all(), name)
  if room is :full { fail NotSaved.full }
  if room is :taken(_) and not may_replace { return room }
  if not write(name, sound) { fail NotSaved.browser_refused }
  room
}

// Returns false, and leaves any track of that name as it was, if the browser refuses.
fn write(name: Name, sound: SoundTrack) -> Bool {
  Storage.set(area, prefix + name.key, json.encode(Saved { name: name.text, track: sound.track }))
}

pub fn erase(key: Str) -> Bool { Storage.set(area, prefix + key, none) }
