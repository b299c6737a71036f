// Chooses where two figures hold each other.
import ./doodle { Doodle, has_ink_at }
import ./geometry { Point, sample }

// A hand that was drawn this close to something was meant to hold it.
pub const touching_distance = 40

// Every pair of points is tried, so a huge scribble is sampled.
const most_samples = 1200

// The point of each doodle by which it holds the other, at or above its own floor. If they touch in
// several places, it's the lowest, since all that's above a grip rises with it.
pub fn find_grips(first: Doodle, second: Doodle, floors: (Int, Int)) -> (Point, Point) {
  proved require floors.0 <= first.bounds.top and floors.1 <= second.bounds.top
  claim are_on_ink(first, result.0, second, result.1)
  claim result.0.y >= floors.0 and result.1.y >= floors.1

  others = points_to_hold(second, floors.1)
  pairs = points_to_hold(first, floors.0).filter_map(point => {
    (point, try others.min_by(other => point.squared_distance(other)))
  })

  // Two people often stand foot to foot, but it's their hands that should be joined.
  raised = pairs.filter(((a, b)) => not (is_foot(first, a) and is_foot(second, b)))
  lowest_touch(raised) else lowest_touch(pairs) else (peak(first), peak(second))
}

fn peak(doodle: Doodle) -> Point { Point(doodle.bounds.center().x, doodle.bounds.top) }

pub spec fn are_on_ink(first: Doodle, a: Point, second: Doodle, b: Point) -> Bool {
  if first.has_ink() and second.has_ink() {
    has_ink_at(first.strokes, a) and has_ink_at(second.strokes, b)
  }
}

fn lowest_touch(pairs: [(Point, Point)]) -> (Point, Point)? {
  claim if result is some(pair) { pairs.has(pair) } else { pairs.is_empty() }

  nearest = try pairs.map(((a, b)) => a.distance(b)).min()
  touching = pairs.filter(((a, b)) => a.distance(b) <= max(nearest, touching_distance))
  lowest = try touching.map(((a, _)) => a.y).min()
  touching.min_by(((a, b)) => (a.y > lowest + touching_distance * 2, a.distance(b), a.y))
}

fn is_foot(doodle: Doodle, point: Point) -> Bool {
  (point.y - doodle.bounds.bottom) * 4 < doodle.bounds.height()
}

fn points_to_hold(doodle: Doodle, floor: Int) -> List<Point> {
  proved require floor <= doodle.bounds.top
  claim result.is_empty() == not doodle.has_ink()
  claim every point in result { has_ink_at(doodle.strokes, point) and point.y >= floor }

  points = doodle.strokes.flat_map(stroke => stroke.points)
  sample(points.filter(point => point.y >= floor), most_samples)
}
