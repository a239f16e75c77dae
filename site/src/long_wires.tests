// However long a wire is, and whatever its shape, it doesn't hang the page.
import codec
import json
import test_tabs { open_blank_tab }
import ./link
import ./plane { Vector, xy }
import ./track { Track }
import ./testing/reading { chosen, open_page }

// It comes straight down from the lift, and then goes round and round one circle.
fn circling(count: Int) -> Track {
  var nodes: List<Vector> = [xy(58.0, 48.0)]
  for step in 0..count - 1 {
    angle = (42.0).to_radians() - 0.3 * F64(max(step - 30, 0))
    nodes.push(nodes[step] + xy(angle.cos(), angle.sin()) * 15.0)
  }

  Track { nodes, posts: [10, 12, 14, 16] }
}

// Copy link takes only a sound track.
fn forged_link(shape: Track) -> Text {
  var bytes = List<u8>(), last = xy(58.0, 48.0) * 1024.0
  for number in [shape.nodes.size] + shape.posts { bytes.put_be16(u16(number)) }
  for node in shape.nodes {
    at = (node * 1024.0).map(parts => parts.round())
    for step in [at.x - last.x, at.y - last.y] {
      bytes.put_be16(u16(32_768 + step.to_int_clamped()))
    }

    last = at
  }

  "track=" + codec.base64_url(bytes)
}

expect link.read(forged_link(track.classic))?.track == track.classic

test "a link whose wire goes round and round is refused" with test_tabs {
  tab = open_blank_tab()
  tab.visit("/#" + forged_link(circling(each(32_000, 65_535))))
  expect tab.is_visible("Couldn't open the track in that link, so here is Big Dipper.")
  expect chosen(tab) == ["Big Dipper"]
}

test "a saved track whose wire goes round and round is refused" with test_tabs {
  tab = open_page()
  saved = `{"name":"Round","track":` + json.encode(circling(each(32_000, 65_535))) + "}"
  tab.store(:unsent, "marble-track/round", saved)
  tab.click("Camelback")
  tab.click("Round")
  expect tab.is_visible("Couldn't open the track “Round”, so here is Big Dipper.")
  expect chosen(tab) == ["Big Dipper"]
}
