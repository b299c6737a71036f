// Chooses where two figures hold each other.
import ./doodle { Doodle, has_ink_at }
import ./geometry { Point, sample }
import ./growth { plainest }

// A hand that was drawn this close to something was meant to hold it.
const touching_distance = 40

// Every pair of points is tried, so a huge scribble is sampled.
const most_samples = 1200

// The point of each doodle by which it holds the other. If they touch in several places, it's the
// lowest, since all that's above a grip rises with it.
pub fn find_grips(first: Doodle, second: Doodle) -> (Point, Point) {
  claim are_on_ink(first, result.0, second, result.1)
  claim leaves_footing(first, result.0.y) and leaves_footing(second, result.1.y)

  others = points_to_hold(second, first)
  pairs = points_to_hold(first, second).filter_map(point => {
    (point, try others.min_by(other => point.squared_distance(other)))
  })

  // Two people often stand foot to foot, but it's their hands that should be joined.
  raised = pairs.filter(((a, b)) => not (is_foot(first, a) and is_foot(second, b)))
  lowest_touch(raised) else lowest_touch(pairs) else (peak(first), peak(second))
}

fn peak(doodle: Doodle) -> Point { Point(doodle.bounds.center().x, doodle.bounds.top) }

// Whether a figure that's on the ground has something to stretch below a grip at this height.
pub spec fn leaves_footing(doodle: Doodle, height: Int) -> Bool {
  if doodle.bounds.bottom <= 60 and doodle.has_body() { doodle.has_free_slice(:sliver, height) }
}

pub spec fn are_on_ink(first: Doodle, a: Point, second: Doodle, b: Point) -> Bool {
  if first.has_ink() and second.has_ink() {
    has_ink_at(first.strokes, a) and has_ink_at(second.strokes, b)
  }
}

fn lowest_touch(pairs: [(Point, Point)]) -> (Point, Point)? {
  claim if result is some(pair) { pairs.has(pair) } else { pairs.is_empty() }

  nearest = try pairs.map(((a, b)) => a.distance(b)).min()
  touching = pairs.filter(((a, b)) => a.distance(b) <= max(nearest, touching_distance))
  lowest = try touching.map(((a, _)) => a.y).min()
  touching.min_by(((a, b)) => (a.y > lowest + touching_distance * 2, a.distance(b), a.y))
}

fn is_foot(doodle: Doodle, point: Point) -> Bool {
  (point.y - doodle.bounds.bottom) * 4 < doodle.bounds.height()
}

fn points_to_hold(doodle: Doodle, other: Doodle) -> List<Point> {
  claim result.is_empty() == not doodle.has_ink()
  claim every point in result {
    has_ink_at(doodle.strokes, point) and leaves_footing(doodle, point.y)
  }

  lowest = lowest_hold(doodle, other)
  points = doodle.strokes.flat_map(stroke => stroke.points)
  sample(points.filter(point => point.y >= lowest), most_samples)
}

// A figure grows only below its grip. So one that's on the ground or beside the other is held above
// its ankles, or it would float. One that starts higher up may be held by its very end.
fn lowest_hold(doodle: Doodle, other: Doodle) -> Int {
  claim result <= doodle.bounds.top
  claim every height: Int { height < result or leaves_footing(doodle, height) }

  (bottom, kinds) = (doodle.bounds.bottom, doodle.slices.kinds)
  knee = doodle.bounds.height() / 4
  ankle = min(knee, max(other.bounds.height() / 4, touching_distance))
  if not doodle.is_on_ground() and bottom - other.bounds.bottom > ankle { return bottom }
  shoe = kinds.find(plainest(kinds)) else return bottom
  hold = bottom + max(ankle, min(shoe + 1, knee))

  // A round skirt may reach above the knee. But an apple is lifted, and doesn't stand on its stalk.
  footing = doodle.footing() else return hold
  if doodle.is_on_ground() and footing <= doodle.bounds.top - knee {
    max(hold, footing)
  } else {
    hold
  }
}
