import ./bending
import ./soundness { built_in }
import ./testing/bender { drawn_track }
import ./testing/extremes { Extreme }
import ./testing/forger { forged_link, straight }
import ./testing/inspector { faults }

test "a link gives back exactly the track that it was made from" {
  set_time_limit(120s)
  for sound in BuiltIn.all.map(built_in) + List.filled_by(20, drawn_track) {
    expect read(of(sound)) == sound
    slid = bending.with_post_nudged(sound, 1, true)
    expect read(of(slid)) == slid
  }
}

test "a link can hold the longest wire, and the shortest" {
  link = of(each(Extreme.all).sound())
  expect read(link).map(of) == link and link.size < 3000
}

expect read(forged_link(track.classic))?.track == track.classic

test "a wire that goes below the floor is refused" {
  expect read(forged_link(straight(40)))?.track.nodes.size == 40
  expect read(forged_link(straight(each(70, 65_535)))) is none
}

test "a link that's cut short anywhere, or runs on, is refused" {
  link = of(built_in(:twins))
  for size in 0..link.size { expect read(link[..size]) is none }
  expect read(link + each("A", "AAAA", "=", " ")) is none
}

test "whatever a link's letters are changed to, it's refused or it's sound" (
  changes: List<(u16, u8)>,
) {
  var letters = of(built_in(:classic)).into_bytes()
  for (at, letter) in changes[..min(changes.size, 2)] {
    letters[Int(at) % letters.size] = 'A' + letter % 26
  }

  if read(letters.utf8_lossy()) is some(sound) { expect faults(sound.track) == [] }
}
