// Ready-made strokes, from which the example and the tests are drawn.
import math { tau }
import ./geometry { Point }
import ./stroke { Ink, Stroke }

pub fn line(ink: Ink, corners: [(Int, Int)]) -> Stroke {
  Stroke.through(ink, corners.map(((x, y)) => Point(x, y)))
}

// Part of an ellipse. `from` and `to` are in turns, counterclockwise from its right side.
pub fn arc(ink: Ink, center: (Int, Int), radii: (Int, Int), from: F64, to: F64) -> Stroke {
  steps = (max(radii.0, radii.1) * 2 / 3).clamp(8, 48)
  corners = List.filled_by(steps + 1, step => {
    angle = tau * (from + (to - from) * F64(step) / F64(steps))
    Point.nearest(
      F64(center.0) + F64(radii.0) * angle.cos(),
      F64(center.1) + F64(radii.1) * angle.sin(),
    )
  })

  Stroke.through(ink, corners)
}

pub fn circle(ink: Ink, center: (Int, Int), radius: Int) -> Stroke {
  arc(ink, center, (radius, radius), 0.25, 1.25)
}
