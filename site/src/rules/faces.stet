// Finds the shapes that may be faces.
import ./geometry { Bounds, Point }
import ./outlines { find_outlines }
import ./stroke { Stroke }

// The boxes around a figure's ovals, half ovals and heads. `repeated` strokes aren't faces or
// features, but one may close an outline, since a piece of a chin can pass for a mark.
pub fn find_faces(
  lines: [Stroke],
  repeated: [Stroke],
  figure: Bounds,
  wobble: Int,
) -> List<Bounds> {
  strokes = lines + repeated
  var faces = lines.filter(is_half_oval).map(line => line.bounds())
  for outline in find_outlines(strokes, wobble) {
    if outline.all(i => i >= lines.size) { continue }
    points = outline.flat_map(i => strokes[i].points)
    area = Bounds.around(points)
    if is_oval(points, area) or is_head(outline, area, lines, figure) { faces.push(area) }
  }

  faces
}

// An oval is at most twice as tall as it's wide, and stays near the ellipse that fits its box.
fn is_oval(points: [Point], area: Bounds) -> Bool {
  (center, width, height) = (area.center(), area.width(), area.height())
  0 < height <= width * 2 and points.all(point => {
    (across, up) = (F64(point.x - center.x) / F64(width), F64(point.y - center.y) / F64(height))
    0.42 <= across.hypot(up) <= 0.58
  })
}

// A chin under a hat is the lower half of an oval, and a dome is the upper half.
fn is_half_oval(line: Stroke) -> Bool {
  area = line.bounds()
  is_oval(line.points, Bounds { ..area, top: area.top + area.height() })
    or is_oval(line.points, Bounds { ..area, bottom: area.bottom - area.height() })
}

// A squat closed shape, high up and with features in it, is a head even if its sides are straight.
fn is_head(outline: [Int], area: Bounds, lines: [Stroke], figure: Bounds) -> Bool {
  if area.bottom < figure.center().y or not area.is_squat() { return false }
  inside = area.padded(-1)
  features = List
    .filled_by(lines.size, i => i)
    .count(i => not outline.has(i) and lines[i].points.all(point => inside.has(point)))
  features >= 2
}
