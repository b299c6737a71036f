// Writes the world in SVG's terms, where y runs down.
import ./geometry { Bounds, Point }

pub fn view_box(bounds: Bounds) -> Text {
  "{bounds.left} {-bounds.top} {bounds.width()} {bounds.height()}"
}

// A lone point is written twice, so that it's drawn as a dot.
pub fn point_list(points: [Point]) -> Text {
  written = points.map(point => "{point.x},{-point.y}").join(" ")
  if points.size == 1 { "{written} {written}" } else { written }
}

expect point_list([Point(1, 2), Point(3, -4)]) == "1,-2 3,4"
expect point_list([Point(1, 2)]) == "1,-2 1,-2"
