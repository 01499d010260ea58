// Helpers for writing SVG's attributes.
import ../rules/vector { Vector }

// A tenth of a unit is finer than a pixel, and keeps the paths short.
pub fn point(place: Vector) -> Text { "{place.x.round_to(1)} {place.y.round_to(1)}" }

pub fn line(from: Vector, to: Vector) -> Text { "M{point(from)}L{point(to)}" }

pub fn polyline(places: [Vector]) -> Text {
  if places.is_empty() { "" } else { "M" + places.map(point).join("L") }
}

// The hue that stands for a bearing, from coral in the north to blue in the south.
pub fn hue(bearing: Int) -> Int { (bearing + 35) % 360 }

expect polyline([Vector { x: 1.26 }, Vector { x: -2.0, y: 3.5 }]) == "M1.3 0L-2 3.5"
