// Helpers that read the drawing back, for the page's tests.
import test_tabs { BrowserTab, css, open_tab }
import ./plane { Vector, distance, xy }

// Fewer frames make a test quicker, and the sculpture takes the same steps.
pub fn open_page() -> BrowserTab {
  tab = open_tab("/")
  tab.set_frame_rate(21)
  tab
}

fn parse_point(text: Str) -> Vector {
  numbers = text.split(',').list().map(number => number.to_float() else panic("not a number"))
  xy(numbers[0], numbers[1])
}

// Where an element has been translated to.
pub fn drawn_at(tab: BrowserTab, selector: Str) -> Vector {
  transform = tab.attribute(css(selector), "transform") else panic("it has no transform")
  parse_point(transform.replace("translate(", "").replace(")", ""))
}

pub fn marble_at(tab: BrowserTab, id: Int) -> Vector { drawn_at(tab, "#marble-{id}") }

pub fn distance_to_wire(tab: BrowserTab, from: Vector) -> F64 {
  points = tab.attribute(css(".wire"), "points") else panic("the wire has no points")
  distances = points.split(' ').list().map(point => distance(parse_point(point), from))
  distances.min() else panic("the wire is empty")
}
