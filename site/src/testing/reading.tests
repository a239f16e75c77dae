// Reads back what the page shows.
import test_tabs { BoundingBox, BrowserTab, css }
import ../cabinet
import ../plane { Vector, distance, xy }

pub const stage = css("#stage")

// The page numbers the posts from 1.
pub fn knob(post: Int) -> Text { css(knob_selector(post)) }

fn knob_selector(post: Int) -> Text { "[aria-label='Post {post}']" }

fn parse_point(text: Str) -> Vector {
  numbers = text.split(',').list().map(number => number.to_float() else panic("not a number"))
  xy(numbers[0], numbers[1])
}

// Where an element has been translated to.
pub fn drawn_at(tab: BrowserTab, selector: Str) -> Vector {
  transform = tab.attribute(css(selector), "transform") else panic("it has no transform")
  parse_point(transform.replace("translate(", "").replace(")", ""))
}

pub fn marble_at(tab: BrowserTab, id: Int) -> Vector { drawn_at(tab, "#marble-{id}") }

pub fn knob_at(tab: BrowserTab, post: Int) -> Vector { drawn_at(tab, knob_selector(post)) }

// They're in order from the lift.
pub fn knobs(tab: BrowserTab) -> List<Vector> { List.filled_by(4, i => knob_at(tab, i + 1)) }

pub fn wire_points(tab: BrowserTab, line: Str = ".wire") -> List<Vector> {
  points = tab.attribute(css(line), "points") else panic("the wire has no points")
  points.split(' ').list().map(point => parse_point(point))
}

pub fn distance_to_wire(tab: BrowserTab, from: Vector) -> F64 {
  wire_points(tab).map(point => distance(point, from)).min() else panic("the wire is empty")
}

fn grown(box: BoundingBox, margin: F64) -> BoundingBox {
  (width, height) = (box.width + 2.0 * margin, box.height + 2.0 * margin)
  BoundingBox { x: box.x - margin, y: box.y - margin, width, height }
}

// The kinds of thing that cross "They could climb this high", as the browser has laid it out. A box
// leaves out its shape's stroke, which is all that there is of a rod, so each is grown a little.
pub fn across_caption(tab: BrowserTab) -> List<Text> {
  (words, frame) = (tab.bounding_box(css(".reach text")), tab.bounding_box(stage))
  scale = frame.width / cabinet.width
  wire = wire_points(tab).map(at => BoundingBox {
    x: frame.x + at.x * scale,
    y: frame.y + at.y * scale,
    width: 0.0,
    height: 0.0,
  })

  var found = List<Text>()
  for kind in ["wire", "marble", "spring", "knob", "rod", "foot", "dome", "collar"] {
    boxes = if kind == "wire" { wire } else { tab.bounding_boxes(css(".{kind}")) }
    if boxes.any(box => grown(box, 4.0 * scale).overlaps(words)) { found.push(kind) }
  }

  found
}

// The wire and its knobs as they're drawn on the workbench, or before a game's first frame.
pub fn drawn_shape(tab: BrowserTab) -> List<Vector> { wire_points(tab) + knobs(tab) }

pub fn figures(tab: BrowserTab) -> Text { tab.texts(css(".figures div")).join(", ") }

pub fn snapshot(tab: BrowserTab) -> (List<Vector>, List<Vector>, Text) {
  (drawn_shape(tab), List.filled_by(12, id => marble_at(tab, id)), figures(tab))
}

pub const built_ins: List<Text> = ["Big Dipper", "Camelback", "Twin Loops"]

pub fn listed(tab: BrowserTab) -> List<Text> { tab.texts(css("[aria-label=Track] [aria-pressed]")) }

pub fn chosen(tab: BrowserTab) -> List<Text> {
  tab.texts(css("[aria-label=Track] [aria-pressed=true]"))
}
