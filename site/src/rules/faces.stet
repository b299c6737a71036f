// Finds the shapes that may be faces. A child may draw one in a single stroke, or in a few.
import ./geometry { Bounds, Point }
import ./stroke { Stroke }

const most_pieces = 4

// An open stroke, taken one way round.
type Side { stroke: Int, from: Point, to: Point }

// The boxes around a figure's ovals, half ovals and heads. `repeated` strokes aren't faces or
// features, but one may close an outline, since a piece of a chin can pass for a mark.
pub fn find_faces(
  lines: [Stroke],
  repeated: [Stroke],
  figure: Bounds,
  wobble: Int,
) -> List<Bounds> {
  strokes = lines + repeated
  var faces = lines.filter(is_half_oval).map(line => line.bounds())
  for outline in find_outlines(strokes, wobble) {
    if outline.all(i => i >= lines.size) { continue }
    points = outline.flat_map(i => strokes[i].points)
    area = Bounds.around(points)
    if is_oval(points, area) or is_head(outline, area, lines, figure) { faces.push(area) }
  }

  faces
}

// Each closed shape is given as the positions of its strokes.
pub fn find_outlines(strokes: [Stroke], wobble: Int) -> Set<List<Int>> {
  var outlines = Set<List<Int>>(), sides = List<Side>()
  for stroke, line in strokes {
    if line.is_filled {
      outlines.add([stroke])
    } else if line.points is [from, .., to] and from.distance(to) > wobble {
      sides.extend([Side { stroke, from, to }, Side { stroke, from: to, to: from }])
    }
  }

  sides.sort_by(side => side.from.y)
  for side in sides {
    if loop_from(side, sides, wobble * 2) is some(outline) { outlines.add(outline) }
  }

  outlines
}

// Follows strokes from end to end until they come back. Where there's a choice, it takes one that
// closes the loop, or else the nearest. The sides are in order of the height that they start at.
fn loop_from(first: Side, sides: [Side], reach: Int) -> List<Int>? {
  var strokes: List<Int> = [first.stroke], end = first.to
  while strokes.size < most_pieces {
    above = sides[sides.partition_point(side => side.from.y < end.y - reach)..]
    level = above[..above.partition_point(side => side.from.y <= end.y + reach)]
    next = try level
      .filter(side => meet(side.from, end, reach) and not strokes.has(side.stroke))
      .min_by(
        side => (not meet(side.to, first.from, reach), side.from.squared_distance(end), side.stroke)
      )
    strokes.push(next.stroke)
    end = next.to
    if meet(end, first.from, reach) { return strokes.sorted() }
  }

  none
}

fn meet(a: Point, b: Point, reach: Int) -> Bool { a.squared_distance(b) <= reach * reach }

// An oval is at most twice as tall as it's wide, and stays near the ellipse that fits its box.
fn is_oval(points: [Point], area: Bounds) -> Bool {
  (center, width, height) = (area.center(), area.width(), area.height())
  0 < height <= width * 2 and points.all(point => {
    (across, up) = (F64(point.x - center.x) / F64(width), F64(point.y - center.y) / F64(height))
    0.42 <= across.hypot(up) <= 0.58
  })
}

// A chin under a hat is the lower half of an oval, and a dome is the upper half.
fn is_half_oval(line: Stroke) -> Bool {
  area = line.bounds()
  is_oval(line.points, Bounds { ..area, top: area.top + area.height() })
    or is_oval(line.points, Bounds { ..area, bottom: area.bottom - area.height() })
}

// A squat closed shape, high up and with features in it, is a head even if its sides are straight.
fn is_head(outline: [Int], area: Bounds, lines: [Stroke], figure: Bounds) -> Bool {
  if area.bottom < figure.center().y or not area.is_squat() { return false }
  inside = area.padded(-1)
  features = List
    .filled_by(lines.size, i => i)
    .count(i => not outline.has(i) and lines[i].points.all(point => inside.has(point)))
  features >= 2
}
