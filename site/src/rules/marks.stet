// A mark is a short stroke, or a few that belong together, such as a button and its holes.
import ./geometry { Bounds, Point, are_similar, sample }
import ./hollows { Hollow, cover_closed_strokes, find_homes }
import ./stroke { Ink, Stroke, point_spacing }

// Shapes are compared at this many points at most, so that a dense scribble doesn't take long.
const most_samples = 24

// `strokes` are positions in the figure's list of strokes. `length` counts their points.
pub data Mark { strokes: List<Int>, bounds: Bounds, ink: Ink, length: Int }

// Whether it's one or more of the `drawn` strokes, each taken once, in a box that just holds them.
pub spec fn Mark.is_made_of(self, drawn: [Stroke]) -> Bool {
  has_no_repeats(@strokes)
    and @bounds.bottom <= @bounds.top
    and (every i in @strokes {
      0 <= i < drawn.size and every point in drawn[i].points { @bounds.has(point) }
    })
    and (any i in @strokes { drawn[i].bounds().left == @bounds.left })
    and (any i in @strokes { drawn[i].bounds().right == @bounds.right })
    and (any i in @strokes { drawn[i].bounds().bottom == @bounds.bottom })
    and (any i in @strokes { drawn[i].bounds().top == @bounds.top })
    and (any i in @strokes { drawn[i].ink == @ink })
}

// Whether it has every stroke that's within the box round any closed stroke of its own.
pub spec fn Mark.has_all_inside(self, drawn: [Stroke]) -> Bool {
  opaque
  every i in @strokes {
    if drawn.get(i) is some(outline) and outline.is_filled {
      every j, stroke in drawn {
        @strokes.has(j) or not outline.bounds().encloses(stroke.bounds())
      }
    }
  }
}

pub spec fn has_no_repeats(positions: [Int]) -> Bool {
  every j in 0..positions.size {
    every i in 0..j { positions[i] != positions[j] }
  }
}

pub spec fn Mark.shares_no_stroke(self, other: Mark) -> Bool {
  every i in @strokes {
    every j in other.strokes { i != j }
  }
}

pub spec fn share_no_stroke(marks: [Mark]) -> Bool {
  every i, one in marks {
    every j, other in marks { i == j or one.shares_no_stroke(other) }
  }
}

pub spec fn has_stroke(marks: [Mark], i: Int) -> Bool {
  any mark in marks { mark.strokes.has(i) }
}

// The height of its center, for claims. Unlike `middle`, it can't overflow.
pub spec fn Mark.level(self) -> Int { @bounds.bottom + (@bounds.top - @bounds.bottom) / 2 }

pub spec fn go_upward(marks: [Mark]) -> Bool {
  every j in 0..marks.size {
    every i in 0..j { marks[i].level() <= marks[j].level() }
  }
}

// The marks that are made of those `spare` strokes no taller than `tallest`, from the lowest up.
pub fn find_marks(strokes: [Stroke], spare: [Int], hollows: [Hollow], tallest: Int) -> List<Mark> {
  proved require has_no_repeats(spare)
  claim share_no_stroke(result) and go_upward(result)
  claim every mark in result {
    mark.is_made_of(strokes) and every i in mark.strokes { spare.has(i) }
  }

  claim every i in spare {
    strokes[i].bounds().height() > tallest or has_stroke(result, i)
  }

  var singles = spare.map(i => single_mark(strokes, i))
  prove share_no_stroke(singles)
  singles.retain(single => single.bounds.height() <= tallest)
  prove share_no_stroke(singles)

  // The largest go first, so that a button is there to take in its holes.
  singles.sort_by(single => -(single.bounds.width() + single.bounds.height()))
  homes = find_homes(hollows.filter(hollow => hollow.bounds.height() <= tallest))
  bundled(singles, strokes, homes, tallest).sorted_by(mark => mark.middle())
}

fn single_mark(strokes: [Stroke], i: Int) -> Mark {
  claim result.strokes == [i]
    and result.bounds == strokes[i].bounds()
    and result.is_made_of(strokes)

  stroke = strokes[i]
  Mark { strokes: [i], bounds: stroke.bounds(), ink: stroke.ink, length: stroke.points.size }
}

// Each mark of a single stroke goes with the rest of its hollow, or to the first mark that takes it
// in, or else starts a new one.
fn bundled(singles: [Mark], strokes: [Stroke], homes: Map<Int, Int>, tallest: Int) -> List<Mark> {
  proved require share_no_stroke(singles) and every single in singles { single.is_made_of(strokes) }
  claim share_no_stroke(result) and every mark in result { mark.is_made_of(strokes) }
  claim every i: Int { has_stroke(result, i) == has_stroke(singles, i) }

  var marks = List<Mark>()
  for at, single in singles {
    invariant share_no_stroke(marks) and every mark in marks { mark.is_made_of(strokes) }
    invariant every i: Int { has_stroke(marks, i) == has_stroke(singles[..at], i) }

    prove every i in single.strokes { not has_stroke(singles[..at], i) }
    prove every mark in marks { single.shares_no_stroke(mark) }
    if find_host(marks, single, homes, tallest) is some(host) {
      marks[host].take_in(single, strokes)
    } else {
      marks.push(single)
    }
  }

  marks
}

fn find_host(marks: [Mark], single: Mark, homes: Map<Int, Int>, tallest: Int) -> Int? {
  if homes.get(single.strokes[0]) is some(home)
      and marks.find_where(mark => mark.strokes.any(i => homes.get(i) == home)) is some(host) {
    return host
  }

  marks.find_where(mark => mark.takes_in(single.bounds, tallest))
}

fn Mark.take_in(edit self, single: Mark, drawn: [Stroke]) {
  proved require @is_made_of(drawn) and single.is_made_of(drawn) and single.shares_no_stroke(self)
  claim @is_made_of(drawn)
  claim every i: Int {
    @strokes.has(i) == ((old @strokes).has(i) or single.strokes.has(i))
  }

  @strokes.extend(single.strokes)
  @strokes.sort()
  @bounds = @bounds.joined(single.bounds)
  @length += single.length
}

// A wide mark, such as a stripe, only takes in a stroke that goes over it again. No mark takes in
// one that sticks far out of one side, as a stripe does from an arm.
fn Mark.takes_in(self, single: Bounds, tallest: Int) -> Bool {
  if not @bounds.padded(4).has(single.center()) { return false }
  shift = @bounds.joined(single).center().x - @bounds.center().x
  (@bounds.width() <= tallest or are_similar(@bounds.width(), single.width(), 0))
    and shift.abs() <= max(@bounds.width(), @bounds.height()) / 8 + 4
}

pub fn Mark.is_in(self, hollow: Hollow) -> Bool { @strokes.any(i => hollow.strokes.has(i)) }

// Whether it has all that's inside its outlines. Where two overlap, only one gets what's in both.
pub fn Mark.is_whole(self, hollows: [Hollow]) -> Bool {
  hollows.all(hollow => {
    not hollow.walls.all(i => @strokes.has(i)) or hollow.strokes.all(i => @strokes.has(i))
  })
}

pub proof fn whole_mark_has_all_inside(mark: Mark, hollows: [Hollow], drawn: [Stroke]) {
  require cover_closed_strokes(hollows, drawn) and mark.is_whole(hollows)
  claim mark.has_all_inside(drawn)
}

// The height of its center.
pub fn Mark.middle(self) -> Int { @bounds.center().y }

pub fn Mark.has_size_of(self, other: Bounds, wobble: Int) -> Bool {
  are_similar(@bounds.width(), other.width(), wobble)
    and are_similar(@bounds.height(), other.height(), wobble)
}

pub fn Mark.looks_like(self, other: Mark, strokes: [Stroke], wobble: Int) -> Bool {
  @has_size_of(other.bounds, wobble)
    and are_similar(@length, other.length, wobble / 2)
    and @has_shape_of(other, strokes, wobble)
}

// Whether each has ink wherever the other does, once both are stretched to one size. Their boxes
// are padded, or the slight tilt of a stripe would be stretched into a slope.
fn Mark.has_shape_of(self, other: Mark, strokes: [Stroke], wobble: Int) -> Bool {
  (own_box, other_box) = (@bounds.padded(wobble / 2), other.bounds.padded(wobble / 2))
  size = Point(max(own_box.width(), other_box.width()), max(own_box.height(), other_box.height()))
  own = @stretched_points(strokes, own_box, size)
  others = other.stretched_points(strokes, other_box, size)
  reach = max(max(size.x, size.y) / 4, wobble + point_spacing / 2)
  is_covered(own, others, reach) and is_covered(others, own, reach)
}

fn Mark.stretched_points(self, strokes: [Stroke], box: Bounds, size: Point) -> List<Point> {
  @strokes.flat_map(i => strokes[i].points).map(point => {
    x = (point.x - box.left) * size.x / box.width()
    Point(x, (point.y - box.bottom) * size.y / box.height())
  })
}

fn is_covered(points: [Point], cover: [Point], reach: Int) -> Bool {
  sample(points, most_samples)
    .all(point => cover.any(it => it.squared_distance(point) <= reach * reach))
}

// Whether either is a lone line that ends on the other, as a shin does on a thigh.
pub fn Mark.is_joined_to(self, upper: Mark, strokes: [Stroke], wobble: Int) -> Bool {
  reach = min(wobble, (upper.middle() - @middle()) / 3)
  upper.bounds.bottom - @bounds.top <= reach
    and (@ends_on(upper, strokes, reach) or upper.ends_on(self, strokes, reach))
}

fn Mark.ends_on(self, other: Mark, strokes: [Stroke], reach: Int) -> Bool {
  [only] = @strokes else return false
  [first, .., last] = strokes[only].points else return false
  not strokes[only].is_filled
    and other.strokes.any(i => [first, last].any(end => strokes[i].passes_near(end, reach)))
}
