import ./plane
import ./posts { move_post }
import ./wake { Wakes }
import ./testing/bender { drawn_track }
import ./testing/extremes { Extreme }
import ./testing/scenes { run }

// Points all over everything that's drawn near the line.
fn drawn_points(sculpture: Sculpture) -> List<Vector> {
  wire = sculpture.wire
  var points = List.filled_by(4 * (wire.nodes.size - 3), i => wire.point(1.0 + F64(i) / 4.0))
  for degrees in 0..360 by 20 {
    way = plane.xy(F64(degrees).to_radians().cos(), F64(degrees).to_radians().sin())
    for id in 0..marble.count {
      points.push(sculpture.position(id) + way * marble.radius(id))
    }

    for post in 0..4 { points.push(wire.knob(post) + way * 14.0) }
    points.push(wire.bell() + way * 30.0)
  }

  for i, post in wire.posts {
    for step in 0..=60 {
      points.push(wire.nodes[post.node].mix(wire.knob(i), F64(step) / 60.0))
      points.push(wire.knob(i) + plane.xy(0.0, F64(step) * 10.0))
    }
  }

  points
}

fn is_clear(points: [Vector], layout: Layout, x: F64, y: F64, margin: F64) -> Bool {
  (half, top, bottom) =
    (layout.half_width + margin, y - layout.above - margin, y + layout.below + margin)
  76.0 + half < x < cabinet.width - half
    and y >= layout.above
    and not points.any(at => (at.x - x).abs() < half and top < at.y < bottom)
}

test "at any height the caption is clear, or else is left out for want of room" {
  set_time_limit(120s)
  var sculpture =
    Sculpture(each(List.filled_by(8, drawn_track) + Extreme.all.map(one => one.sound())).track)
  move_post(edit sculpture.wire, 1, plane.xy(30.0, -30.0))
  run(edit sculpture, 3.0)
  var caption = Caption {}
  points = drawn_points(sculpture)
  for height in 30..640 by 15 {
    y = F64(height)
    caption.follow(sculpture, y)
    for (layout, spot) in [
      (Layout.one_line, caption.one_line),
      (Layout.two_lines, caption.two_lines),
    ] {
      if spot is some(x) {
        expect is_clear(points, layout, x, y, 3.0)
      } else {
        for x in 0..1440 by 10 { expect not is_clear(points, layout, F64(x), y, 45.0) }
      }
    }
  }
}

test "once play settles, the caption keeps still" {
  set_time_limit(120s)
  var sculpture = Sculpture(drawn_track(each(0..4)).track), wakes = Wakes(sculpture), moves = 0
  for frame in 0..60 * 20 {
    was = wakes.caption
    run(edit sculpture, 0.05)
    wakes.follow(sculpture, 0.05)
    if frame > 40 * 20 and wakes.caption != was { moves += 1 }
  }

  expect moves <= 2
}
