// The tracks that are saved in this browser. Each has a key of its own in storage, so that nothing
// that befalls one can harm another.
import json { Json }
import page
import ./name { Name }
import ./soundness { SoundTrack }
import ./track { Track }

pub const most_kept = 8

pub const prefix = "marble-track/"

// This area outlasts a crash of the browser.
const area = page.StorageArea.unsent

data Saved { name: Text, track: Track }
Saved is Json { is_saved = true }

// `track` is none if what's saved is unreadable or unsound.
pub data Kept { key key: Text, name: Text, track: SoundTrack? }

// They're in the order of their names.
pub fn read_all() -> List<Kept> {
  Storage.keys(area).filter_map(stored => read(try stored.strip_prefix(prefix)))
}

pub fn read(key: Str) -> Kept? {
  text = try Storage.get(area, prefix + key)
  damaged = Kept { key, name: key, track: none }
  saved = json.try_decode<Saved>(text) else return damaged
  name = Name(saved.name) catch _ { return damaged }
  if name.key != key { return damaged }
  Kept { key, name: name.text, track: SoundTrack.of(saved.track) }
}

pub type Room = free | taken(by: Text) | full

pub fn room_for(kept: [Kept], name: Name) -> Room {
  claim (result is :taken(_)) == kept.any(one => one.key == name.key)
  claim (result is :free) == (kept.size < 8 and kept.all(one => one.key != name.key))

  if kept.first_where(one => one.key == name.key) is some(same) { return :taken(same.name) }
  if kept.size < most_kept { :free } else { :full }
}

// Returns false, and leaves any track of that name as it was, if the browser refuses.
pub fn write(name: Name, sound: SoundTrack) -> Bool {
  Storage.set(area, prefix + name.key, json.encode(Saved { name: name.text, track: sound.track }))
}

pub fn erase(key: Str) -> Bool { Storage.set(area, prefix + key, none) }
