import ./bending
import ./soundness { built_in }
import ./testing/bender { drawn_track }
import ./testing/extremes { Extreme }
import ./testing/inspector { faults }

// The link for a wire that goes straight on from the lift, for this many nodes.
pub fn straight_link(count: Int) -> Text {
  var bytes = List<u8>()
  for number in [count, 5, 10, 15, 20, 32_768, 32_768] { bytes.put_be16(u16(number)) }
  for _ in 1..count {
    for step in [11_415, 10_278] { bytes.put_be16(u16(32_768 + step)) }
  }

  "track=" + codec.base64_url(bytes)
}

test "a link gives back exactly the track that it was made from" {
  set_time_limit(120s)
  for sound in Shape.all.map(built_in) + List.filled_by(20, drawn_track) {
    expect read(of(sound)) == sound
    slid = bending.with_post_nudged(sound, 1, true)
    expect read(of(slid)) == slid
  }
}

test "a link can hold the longest wire, and the shortest" {
  link = of(each(Extreme.all).sound())
  expect read(link).map(of) == link and link.size < 3000
}

test "a wire that goes below the floor is refused" {
  expect read(straight_link(40))?.track.nodes.size == 40
  expect read(straight_link(each(70, 65_535))) is none
}

test "a link that's cut short anywhere, or runs on, is refused" {
  link = of(built_in(:twins))
  for size in 0..link.size { expect read(link[..size]) is none }
  expect read(link + each("A", "AAAA", "=", " ")) is none
}

test "whatever a link's letters are changed to, it's refused or it's sound" (
  changes: List<(u16, u8)>,
) {
  var letters = of(built_in(:classic)).into_bytes()
  for (at, letter) in changes[..min(changes.size, 2)] {
    letters[Int(at) % letters.size] = 'A' + letter % 26
  }

  if read(letters.utf8_lossy()) is some(sound) { expect faults(sound.track) == [] }
}
