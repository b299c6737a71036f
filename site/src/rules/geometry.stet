// Points and boxes. Coordinates are whole numbers, so that moving something and moving it back is
// exact. x runs right from the middle of the stage, and y runs up from the ground.

// Nothing is drawn farther out than this, however far the camera backs away.
pub const paper_edge = 20_000

pub data Point { x: Int, y: Int }

pub fn Point.new(x: Int, y: Int) -> Point { Point { x, y } }

pub fn Point.nearest(x: F64, y: F64) -> Point {
  Point(x.round().to_int_clamped(), y.round().to_int_clamped())
}

pub fn Point.on_paper(self) -> Point {
  Point(@x.clamp(-paper_edge, paper_edge), @y.clamp(-paper_edge, paper_edge))
}

pub fn Point.squared_distance(self, other: Point) -> Int {
  (@x - other.x) * (@x - other.x) + (@y - other.y) * (@y - other.y)
}

pub fn Point.distance(self, other: Point) -> Int { @squared_distance(other).isqrt() }

// The point that's `step` of `steps` along the way to `other`.
pub fn Point.toward(self, other: Point, step: Int, steps: Int) -> Point {
  Point(@x + (other.x - @x) * step / steps, @y + (other.y - @y) * step / steps)
}

// At most `limit` of the points, taken evenly from first to last.
pub fn sample(points: [Point], limit: Int) -> List<Point> {
  count = min(points.size, limit)
  List.filled_by(count, i => points[i * points.size / count])
}

// Whether the larger is at most half as large again as the smaller, give or take `slack`.
pub fn are_similar(a: Int, b: Int, slack: Int) -> Bool { max(a, b) <= min(a, b) * 3 / 2 + slack }

pub data Bounds { left: Int, right: Int, bottom: Int, top: Int }

pub fn Bounds.around(points: [Point]) -> Bounds {
  claim result.left <= result.right and result.bottom <= result.top
  claim every point in points { result.has(point) }
  claim if not points.is_empty() {
    (any point in points { point.x == result.left })
      and (any point in points { point.x == result.right })
      and (any point in points { point.y == result.bottom })
      and (any point in points { point.y == result.top })
  }

  var bounds = Bounds.at(points.first() else Point(0, 0))
  for point in points { bounds = bounds.joined(Bounds.at(point)) }
  bounds
}

fn Bounds.at(point: Point) -> Bounds {
  Bounds { left: point.x, right: point.x, bottom: point.y, top: point.y }
}

pub fn Bounds.width(self) -> Int { @right - @left }
pub fn Bounds.height(self) -> Int { @top - @bottom }
pub fn Bounds.is_squat(self) -> Bool { @height() * 2 <= @width() * 3 }
pub fn Bounds.center(self) -> Point { Point(@left + @width() / 2, @bottom + @height() / 2) }

pub fn Bounds.has(self, point: Point) -> Bool {
  @left <= point.x <= @right and @bottom <= point.y <= @top
}

pub fn Bounds.encloses(self, other: Bounds) -> Bool {
  @left <= other.left and other.right <= @right and @bottom <= other.bottom and other.top <= @top
}

pub fn Bounds.meets(self, other: Bounds) -> Bool {
  @left <= other.right and other.left <= @right and @bottom <= other.top and other.bottom <= @top
}

// How far the other is to its left or right, or 0 if it's neither.
pub fn Bounds.gap_across(self, other: Bounds) -> Int {
  max(0, max(@left - other.right, other.left - @right))
}

pub fn Bounds.padded(self, margin: Int) -> Bounds {
  Bounds {
    left: @left - margin,
    right: @right + margin,
    bottom: @bottom - margin,
    top: @top + margin,
  }
}

pub fn Bounds.joined(self, other: Bounds) -> Bounds {
  Bounds {
    left: min(@left, other.left),
    right: max(@right, other.right),
    bottom: min(@bottom, other.bottom),
    top: max(@top, other.top),
  }
}

test "bounds reach the farthest point on each side" {
  bounds = Bounds.around([Point(5, 20), Point(-15, 40), Point(0, 10)])
  expect bounds == Bounds { left: -15, right: 5, bottom: 10, top: 40 }
  expect bounds.center() == Point(-5, 25)
  expect not bounds.has(Point(7, 20)) and bounds.padded(2).has(Point(7, 20))
}
