// Stripes, rungs and buttons lie along one part of a figure, such as a shirt or a pair of rails. A
// foot, a hand and a head may be just as evenly spaced, but each is on a different part.
import ./geometry { Bounds }
import ./hollows { Hollow }
import ./marks { Mark }
import ./stroke { Stroke, point_spacing }

// The boxes around a figure's lines, and the shapes that a mark may be in.
pub type Parts { lines: List<Bounds>, shapes: List<Hollow>, tallest: Int, wobble: Int }

// The `spare` strokes are those that don't repeat, when marks of up to `tallest` are looked for. A
// hollow is a part if it's too tall to be a mark, or is a closed stroke that's spare.
pub fn Parts.new(
  strokes: [Stroke],
  spare: [Int],
  hollows: [Hollow],
  tallest: Int,
  wobble: Int,
) -> Parts {
  var lines = List<Bounds>()
  for piece in spare.map(i => strokes[i].bounds()).sorted_by(it => it.bottom) {
    if edit lines.first_where(line => is_continued(line, piece, wobble)) is some(line) {
      line = line.joined(piece)
    } else {
      lines.push(piece)
    }
  }

  shapes = hollows.filter(hollow => {
    hollow.bounds.height() > tallest
      or (hollow.walls is [only] and strokes[only].is_filled and spare.has(only))
  })

  Parts { lines, shapes, tallest, wobble }
}

// An upright line, such as a rail, may be drawn in pieces.
fn is_continued(line: Bounds, piece: Bounds, wobble: Int) -> Bool {
  min(line.height(), piece.height()) > wobble * 2
    and piece.bottom - wobble <= line.top < piece.center().y
    and line.joined(piece).width() <= wobble
}

// Whether these marks, which go from the lowest up, are all on one part. They are if they're on or
// between the lines that run past them all, unless they belong to shorter ones.
pub fn Parts.has_on_one(self, marks: [Mark]) -> Bool {
  (lowest, highest) = (marks[0].middle(), marks[marks.size - 1].middle())
  other_shapes = @shapes.filter(shape => not spans(shape.bounds, lowest, highest))
  if marks.any(mark => other_shapes.any(shape => @holds(shape, mark))) { return false }

  // A rail may stop just short of its last rung.
  (low, high) = (lowest + @wobble / 2, highest - @wobble / 2)
  sides = @lines.filter(line => spans(line, low, high))
  var part = sides.first() else return @stand_alone(marks, low, high)
  for side in sides { part = part.joined(side) }
  if belong_to(marks, @lines.filter(line => not spans(line, low, high)), part) { return false }

  // They may all be a little to one side of it, but not some on it and some off.
  gaps = marks.map(mark => part.gap_across(mark.bounds))
  nearest = gaps.min() else panic("there are marks")
  gaps.all(gap => gap <= min(@wobble, nearest + point_spacing))
}

// A shape that's short enough to be a mark may be just a neighbor that overlaps this one.
fn Parts.holds(self, shape: Hollow, mark: Mark) -> Bool {
  if shape.bounds.height() > @tallest {
    mark.is_in(shape)
  } else {
    shape.bounds.encloses(mark.bounds)
  }
}

fn spans(line: Bounds, low: Int, high: Int) -> Bool { line.bottom <= low and high <= line.top }

// Whether every mark belongs to one of the `shorter` lines more than to `part`, as a foot, an arm
// and a hat do beside a staff. It does if it's alone on that line, or touches it and not the part.
fn belong_to(marks: [Mark], shorter: [Bounds], part: Bounds) -> Bool {
  marks.all(mark => shorter.any(line => {
    touches(mark, line)
      and (part.gap_across(mark.bounds) > 0 or marks.count(other => touches(other, line)) == 1)
  }))
}

fn touches(mark: Mark, line: Bounds) -> Bool { line.meets(mark.bounds.padded(point_spacing)) }

// Marks with nothing else at their heights are a part by themselves. But bundles of strokes with no
// room between them may be a whole person: legs, a body with its arms, and a face.
fn Parts.stand_alone(self, marks: [Mark], low: Int, high: Int) -> Bool {
  for i in 1..marks.size {
    (lower, upper) = (marks[i - 1], marks[i])
    is_bundle = lower.strokes.size > 1 or upper.strokes.size > 1
    if is_bundle and upper.bounds.bottom - lower.bounds.top < @wobble { return false }
  }

  @lines.all(line => line.top <= low or high <= line.bottom)
}
