// Points, written for SVG's attributes.
import ./plane { Vector }

pub fn point(at: Vector) -> Text { "{at.x.round_to(1)},{at.y.round_to(1)}" }

pub fn points(all: [Vector]) -> Text { all.map(point).join(" ") }

pub fn translate(to: Vector) -> Text { "translate({point(to)})" }
