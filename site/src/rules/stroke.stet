// A stroke is one line of crayon, from where it touched the paper to where it left.
import json { Json }
import ./geometry { Bounds, Point }

// A stroke's points are kept about this far apart, so that it can bend at any height.
pub const point_spacing = 8

// A press this close to the middle of a line is on its ink.
pub const ink_reach = 6

// `tint` colors in a closed shape.
pub table Ink | label: Str | color: Literal | tint: Literal {
  black       | "Black"    | "#33304a"      | "#fffaf0"
  red         | "Red"      | "#e2483d"      | "#ffd9d2"
  orange      | "Orange"   | "#f08a24"      | "#ffe2b8"
  yellow      | "Yellow"   | "#eab308"      | "#fff2ad"
  green       | "Green"    | "#2f9e5b"      | "#d3f2d5"
  blue        | "Blue"     | "#2f74d0"      | "#d6e8ff"
  purple      | "Purple"   | "#8a4fcf"      | "#eadcfc"
  pink        | "Pink"     | "#ec5f9f"      | "#ffdeed"
  brown       | "Brown"    | "#8a5634"      | "#e3b98f"
}

pub Ink is Json

pub data Stroke { ink: Ink, points: List<Point>, is_filled: Bool = false }

// A stroke that ends near its start is colored in.
pub fn Stroke.new(ink: Ink, take points: List<Point>) -> Stroke {
  Stroke { ink, is_filled: is_closed(points), points }
}

// A stroke of straight lines from each corner to the next.
pub fn Stroke.through(ink: Ink, corners: [Point]) -> Stroke {
  claim result.points.first() == corners.first() and result.points.last() == corners.last()

  var points = List<Point>()
  for corner in corners { extend_line(edit points, corner) }
  Stroke(ink, points)
}

fn is_closed(points: [Point]) -> Bool {
  [first, .., last] = points else return false
  bounds = Bounds.around(points)
  first.distance(last) * 3 < min(bounds.width(), bounds.height())
}

// Continues a line all the way to `target`.
pub fn extend_line(edit points: List<Point>, target: Point) {
  claim points.starts_with(old points) and points.last() == target
  claim if (old points).is_empty() { points == [target] }

  last = points.last() else return points.push(target)
  if last == target { return }
  steps = max(1, last.distance(target) / point_spacing)
  for step in 1..=steps { points.push(last.toward(target, step, steps)) }
}

// Continues a line to a pointer, unless it has only trembled.
pub fn follow_pointer(edit points: List<Point>, pointer: Point) {
  if points.last() is some(last) and last.distance(pointer) < point_spacing { return }
  extend_line(edit points, pointer)
}

pub fn Stroke.bounds(self) -> Bounds { Bounds.around(@points) }

// The same line, with points all along the parts that a pull has stretched.
pub fn Stroke.respaced(self) -> Stroke { Stroke.through(@ink, @points) }

// Its points and all that's between them.
pub fn Stroke.all_along(self) -> List<Point> {
  var points = @points.first_items(1).list()
  for i in 1..@points.size {
    (from, to) = (@points[i - 1], @points[i])
    steps = from.distance(to)
    for step in 1..=steps { points.push(from.toward(to, step, steps)) }
  }

  points
}

pub fn Stroke.distance_to(self, point: Point) -> Int? {
  @all_along().map(own => own.distance(point)).min()
}

pub fn Stroke.passes_near(self, point: Point, reach: Int) -> Bool {
  @points.any(own => own.squared_distance(point) <= reach * reach)
}

// Whether this is all of `original`, at the same size and in the same colors, moved by dx and dy.
pub spec fn Stroke.is_moved(self, original: Stroke, dx: Int, dy: Int) -> Bool {
  @ink == original.ink
    and @is_filled == original.is_filled
    and @points.size == original.points.size
    and every i in 0..@points.size {
      @points[i].x == original.points[i].x + dx and @points[i].y == original.points[i].y + dy
    }
}

pub fn Stroke.moved(self, dx: Int, dy: Int) -> Stroke {
  claim result.is_moved(self, dx, dy)
  claim if dx == 0 and dy == 0 { result == self }

  Stroke { ..self, points: @points.map(point => Point(point.x + dx, point.y + dy)) }
}
