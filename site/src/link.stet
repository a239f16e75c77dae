// A track, written for the end of an address. That's "track=" and then, in base64, a row of 16-bit
// numbers: the count of nodes, the four posts, and each node's step across and down from the last.
import codec
import ./plane { xy }
import ./soundness { SoundTrack, post_count }
import ./splice { parts_a_unit }
import ./track { BuiltIn, Track }

pub const prefix = "track="

// The first step is from here, which is near the lift.
const origin = xy(58.0, 48.0)

// This is added to a step, which may be up or to the left.
const zero_step = 32_768

fn parts(length: F64) -> Int { (length * parts_a_unit).round().to_int_clamped() }

pub fn of(sound: SoundTrack) -> Text {
  var bytes = List<u8>(), last = origin
  for number in [sound.track.nodes.size] + sound.track.posts { bytes.put_be16(u16(number)) }
  for node in sound.track.nodes {
    bytes.put_be16(u16(parts(node.x) - parts(last.x) + zero_step))
    bytes.put_be16(u16(parts(node.y) - parts(last.y) + zero_step))
    last = node
  }

  prefix + codec.base64_url(bytes)
}

// It's none if the link is unreadable, or its track is unsound.
pub fn read(fragment: Str) -> SoundTrack? {
  // A node takes less than six letters.
  if fragment.size > 6 * soundness.most_nodes { return none }
  bytes = try codec.from_base64_exact(try fragment.strip_prefix(prefix), codec.base64_url_safe)
  count = Int(try bytes.be16(0))

  // A link that's been cut short could otherwise pass for a shorter wire.
  if bytes.size != 2 * (1 + post_count + 2 * count) { return none }
  numbers = bytes.chunks(2).map(pair => Int(pair[0]) * 256 + pair[1])
  var shape = Track { nodes: [], posts: numbers[1..1 + post_count] }, last = origin
  for step in numbers[1 + post_count..].chunks(2) {
    last += xy(F64(step[0] - zero_step), F64(step[1] - zero_step)) / parts_a_unit
    shape.nodes.push(last)
  }

  // The built-in tracks aren't in whole parts of a unit, so theirs are a hair off.
  exact = BuiltIn.all.first_where(known => in_parts(known.track) == in_parts(shape))
  SoundTrack.of(Track { ..shape, nodes: exact?.track.nodes else shape.nodes })
}

fn in_parts(shape: Track) -> List<(Int, Int)> {
  shape.nodes.map(node => (parts(node.x), parts(node.y)))
}
