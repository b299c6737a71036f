// A mark is a short stroke, or a few that belong together, such as a button and its holes.
import ./geometry { Bounds, Point, sample }
import ./stroke { Ink, Stroke, point_spacing }

// Shapes are compared at this many points at most, so that a dense scribble doesn't take long.
const most_samples = 24

// `strokes` are positions in the figure's list of strokes. `length` counts their points.
pub data Mark { strokes: List<Int>, bounds: Bounds, ink: Ink, length: Int }

// The marks that are made of those `spare` strokes no taller than `tallest`, from the lowest up.
pub fn find_marks(strokes: [Stroke], spare: [Int], tallest: Int) -> List<Mark> {
  var parts = spare.map(i => {
    Mark {
      strokes: [i],
      bounds: strokes[i].bounds(),
      ink: strokes[i].ink,
      length: strokes[i].points.size,
    }
  })

  parts.retain(part => part.bounds.height() <= tallest)

  // The largest go first, so that a button is there to take in its holes.
  parts.sort_by(part => -(part.bounds.width() + part.bounds.height()))
  var marks = List<Mark>()
  for part in parts {
    if edit marks.first_where(mark => mark.takes_in(part.bounds, tallest)) is some(mark) {
      mark.strokes.extend(part.strokes)
      mark.strokes.sort()
      mark.bounds = mark.bounds.joined(part.bounds)
      mark.length += part.length
    } else {
      marks.push(part)
    }
  }

  marks.sorted_by(mark => mark.middle())
}

// A wide mark, such as a stripe, only takes in a stroke that goes over it again. No mark takes in
// one that sticks far out of one side, as a stripe does from an arm.
fn Mark.takes_in(self, part: Bounds, tallest: Int) -> Bool {
  if not @bounds.padded(4).has(part.center()) { return false }
  shift = @bounds.joined(part).center().x - @bounds.center().x
  (@bounds.width() <= tallest or are_similar(@bounds.width(), part.width(), 0))
    and shift.abs() <= max(@bounds.width(), @bounds.height()) / 8 + 4
}

// The height of its center.
pub fn Mark.middle(self) -> Int { @bounds.center().y }

pub fn Mark.has_size_of(self, other: Bounds, wobble: Int) -> Bool {
  are_similar(@bounds.width(), other.width(), wobble)
    and are_similar(@bounds.height(), other.height(), wobble)
}

pub fn Mark.looks_like(self, other: Mark, strokes: [Stroke], wobble: Int) -> Bool {
  @has_size_of(other.bounds, wobble)
    and are_similar(@length, other.length, wobble / 2)
    and @has_shape_of(other, strokes, wobble)
}

// Whether the larger is at most half as large again as the smaller, give or take `slack`.
fn are_similar(a: Int, b: Int, slack: Int) -> Bool { max(a, b) <= min(a, b) * 3 / 2 + slack }

// Whether each has ink wherever the other does, once both are stretched to one size. Their boxes
// are padded, or the slight tilt of a stripe would be stretched into a slope.
fn Mark.has_shape_of(self, other: Mark, strokes: [Stroke], wobble: Int) -> Bool {
  (own_box, other_box) = (@bounds.padded(wobble / 2), other.bounds.padded(wobble / 2))
  size = Point(max(own_box.width(), other_box.width()), max(own_box.height(), other_box.height()))
  own = @stretched_points(strokes, own_box, size)
  others = other.stretched_points(strokes, other_box, size)
  reach = max(max(size.x, size.y) / 4, wobble + point_spacing / 2)
  is_covered(own, others, reach) and is_covered(others, own, reach)
}

fn Mark.stretched_points(self, strokes: [Stroke], box: Bounds, size: Point) -> List<Point> {
  @strokes.flat_map(i => strokes[i].points).map(point => {
    x = (point.x - box.left) * size.x / box.width()
    Point(x, (point.y - box.bottom) * size.y / box.height())
  })
}

fn is_covered(points: [Point], cover: [Point], reach: Int) -> Bool {
  sample(points, most_samples)
    .all(point => cover.any(it => it.squared_distance(point) <= reach * reach))
}

// Whether either is a lone line that ends on the other, as a shin does on a thigh.
pub fn Mark.is_joined_to(self, upper: Mark, strokes: [Stroke], wobble: Int) -> Bool {
  reach = min(wobble, (upper.middle() - @middle()) / 3)
  upper.bounds.bottom - @bounds.top <= reach
    and (@ends_on(upper, strokes, reach) or upper.ends_on(self, strokes, reach))
}

fn Mark.ends_on(self, other: Mark, strokes: [Stroke], reach: Int) -> Bool {
  [only] = @strokes else return false
  [first, .., last] = strokes[only].points else return false
  not strokes[only].is_filled
    and other.strokes.any(i => [first, last].any(end => strokes[i].passes_near(end, reach)))
}
