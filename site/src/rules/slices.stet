// Cuts a drawing into horizontal slices, each one unit thick, and says how plain each one is.
import ./faces { find_faces }
import ./geometry { Bounds, Point }
import ./patterns { Pattern }
import ./stroke { Stroke }
import ./wobble { wobble_of }

const most_plain_lines = 8

// From plainest to busiest. In a plain slice there are a few lines, all nearly upright. Light
// detail is lines that slant, or too many of them. A sliver is a short band of either. It counts as
// detail, unless it's all that a linked figure has to stand on.
pub type Kind = plain | light_detail | sliver | detail

pub fn Kind.is_as_plain_as(self, other: Kind) -> Bool { Int(self) <= Int(other) }

// Neighboring slices of one kind.
pub data Band { kind: Kind, bottom: Int, top: Int }

pub fn Band.height(self) -> Int { @top - @bottom }

// kinds[i] is the slice between the heights bottom + i and bottom + i + 1.
pub data Slices { bottom: Int, kinds: List<Kind> }

// Whether none of the slices between these heights is plain.
spec fn Slices.are_busy(self, bottom: Int, top: Int) -> Bool {
  every i, kind in @kinds { kind != :plain or not (bottom <= @bottom + i < top) }
}

// Whether no plain slice is within 4 units of either end of the line, or crosses it where it leans.
pub spec fn Slices.see_detail_of(self, points: [Point]) -> Bool {
  points.is_empty() or @see_detail_between(points, 0, points.size - 1)
}

spec fn Slices.see_detail_between(self, points: [Point], first: Int, last: Int) -> Bool {
  0 <= first <= last < points.size
    and @are_busy(points[first].y - 4, points[first].y + 4)
    and @are_busy(points[last].y - 4, points[last].y + 4)
    and @see_leaning_between(points, first, last)
}

spec fn Slices.see_leaning_between(self, points: [Point], first: Int, last: Int) -> Bool {
  every i in max(0, first)..min(last, points.size - 1) {
    (from, to) = (points[i].y, points[i + 1].y)
    if leans(points, i) { @are_busy(min(from, to), max(from, to)) }
  }
}

// Whether the three steps around the one after point i are over about 40 degrees from upright.
spec fn leans(points: [Point], i: Int) -> Bool {
  points.get(max(0, i - 1)) is some(from)
    and points.get(min(points.size - 1, i + 2)) is some(to)
    and (to.x - from.x).abs() * 6 > (to.y - from.y).abs() * 5
}

spec fn Slices.are_no_plainer_than(self, before: Slices) -> Bool {
  @bottom == before.bottom
    and @kinds.size == before.kinds.size
    and every i, kind in @kinds { kind != :plain or before.kinds[i] == :plain }
}

// Of the strokes of a figure that fills `bounds`, those in its `patterns` are `repeated`, and the
// rest are `lines`.
pub fn Slices.examine(
  lines: [Stroke],
  repeated: [Stroke],
  bounds: Bounds,
  patterns: [Pattern],
) -> Slices {
  claim result.bottom == bounds.bottom and result.kinds.size == bounds.top - bounds.bottom
  claim every line in lines { result.see_detail_of(line.points) }

  wobble = wobble_of(lines, bounds)
  var slices = Slices { bottom: bounds.bottom, kinds: List.filled(bounds.height(), Kind.plain) }
  var line_counts = List.filled(bounds.height(), 0)
  for face in find_faces(lines, repeated, bounds, wobble) { slices.mark(face, :detail) }
  for at, line in lines {
    invariant every done in lines[..at] { slices.see_detail_of(done.points) }

    slices.mark_line(line.points, wobble, edit line_counts)
  }

  slices.mark_by_count(line_counts, patterns)
  for pattern in patterns { slices.mark_margins(pattern, patterns, wobble) }
  slices.drop_slivers(:plain, :light_detail, patterns, wobble)
  slices.drop_slivers(:light_detail, :sliver, patterns, wobble)
  slices
}

pub fn Slices.bands(self) -> List<Band> {
  claim every band in result { band.top <= @bottom + @kinds.size }

  var bands = List<Band>(), bottom = @bottom
  chunks = @kinds.chunks_by(kind => kind)
  for at, alike in chunks {
    invariant bottom + chunks[at..].sum(chunk => Int(chunk.size)) == @bottom + @kinds.size

    bands.push(Band { kind: alike[0], bottom, top: bottom + alike.size })
    bottom += alike.size
  }

  bands
}

// Makes the slices through `area` at least as busy as `kind`.
fn Slices.mark(edit self, area: Bounds, kind: Kind) {
  claim @are_no_plainer_than(old self)
  claim kind == :plain or @are_busy(area.bottom, area.top)

  for i in max(0, area.bottom - @bottom)..min(@kinds.size, area.top - @bottom) {
    if Int(@kinds[i]) < Int(kind) { @kinds[i] = kind }
  }
}

// line_counts[i] is how many lines cross slice i.
fn Slices.mark_line(edit self, points: [Point], wobble: Int, edit line_counts: List<Int>) {
  proved require wobble >= 8
  claim @are_no_plainer_than(old self) and @see_detail_of(points)

  found = pieces(points)
  for at, piece in found {
    invariant every done in found[..at] { @see_detail_between(points, done.first, done.last) }

    @mark_piece(points, piece, wobble)
    area = Bounds.around(points[piece.first..=piece.last])
    for y in area.bottom..area.top { line_counts[y - @bottom] += 1 }
  }
}

fn Slices.mark_piece(edit self, points: [Point], piece: Piece, wobble: Int) {
  proved require wobble >= 8 and piece.first <= piece.last
  claim @are_no_plainer_than(old self) and @see_detail_between(points, piece.first, piece.last)

  // The ends and corners of a line are detail for this far, so that joints don't come apart.
  joint_margin = wobble / 2
  own = points[piece.first..=piece.last]
  if piece.heading == :across or is_round(own) {
    return @mark(Bounds.around(own).padded(joint_margin), :detail)
  }

  @mark(Bounds.around([points[piece.first]]).padded(joint_margin), :detail)
  @mark(Bounds.around([points[piece.last]]).padded(joint_margin), :detail)
  spec with_ends = self
  for i in piece.first..piece.last {
    invariant @are_no_plainer_than(with_ends) and @see_leaning_between(points, piece.first, i)

    if not is_upright(direction(points, i)) {
      @mark(Bounds.around(points[i..=i + 1]), :light_detail)
    }
  }
}

// Empty space isn't stretched, or a hat would fly off its head. Between repeated marks it is.
fn Slices.mark_by_count(edit self, line_counts: [Int], patterns: [Pattern]) {
  claim @are_no_plainer_than(old self)

  for i, count in line_counts {
    if count == 0 and not is_patterned(@bottom + i, patterns) { @kinds[i] = :detail }
    if count > most_plain_lines and @kinds[i] == :plain { @kinds[i] = :light_detail }
  }
}

// The short ends of a ladder, beyond its last rungs, would grow long and bare. So they leave the
// stretching to the part that has rungs.
fn Slices.mark_margins(edit self, pattern: Pattern, patterns: [Pattern], wobble: Int) {
  claim @are_no_plainer_than(old self)

  area = pattern.bounds()
  for band in @bands() {
    overlap = min(band.top, area.top) - max(band.bottom, area.bottom)
    if band.kind != :plain or overlap < wobble { continue }
    for (bottom, top) in [(band.bottom, area.bottom), (area.top, band.top)] {
      if top - bottom > pattern.pitch() * 2 { continue }
      for y in bottom..top {
        if not is_patterned(y, patterns) { @kinds[y - @bottom] = :light_detail }
      }
    }
  }
}

// A sliver between two details, such as a short neck, belongs with them. But the tallest band of
// light detail is kept however short it is, since it's better to stretch that than a face.
fn Slices.drop_slivers(edit self, kind: Kind, busier: Kind, patterns: [Pattern], wobble: Int) {
  claim busier == :plain or @are_no_plainer_than(old self)

  bands = @bands().filter(band => band.kind == kind)
  tallest = bands.map(band => band.height()).max() else return
  shortest = if kind == :light_detail { min(wobble, tallest) } else { wobble }
  for band in bands {
    is_minor = band.height() * 5 < tallest and not is_patterned(band.bottom, patterns)
    is_held = is_bridged(band, patterns)
    if is_minor or band.height() < shortest or is_held {
      // A band that a mark holds together can't stretch even as a last resort.
      becomes: Kind = if is_held and busier == :sliver { :detail } else { busier }
      @kinds[band.bottom - @bottom..band.top - @bottom].fill(becomes)
    }
  }
}

// A mark that reaches right across a band holds together the detail on either side of it.
pub fn is_bridged(band: Band, patterns: [Pattern]) -> Bool {
  patterns.any(pattern => {
    pattern.marks.any(mark => mark.bounds.bottom < band.bottom and mark.bounds.top >= band.top)
  })
}

fn is_patterned(y: Int, patterns: [Pattern]) -> Bool {
  patterns.any(pattern => pattern.bounds().bottom <= y < pattern.bounds().top)
}

type Heading = up | down | across

// The points of a stroke from `first` to `last`, between which it keeps one heading.
type Piece { heading: Heading, first: Int, last: Int }

fn pieces(points: [Point]) -> List<Piece> {
  claim every piece in result { piece.first <= piece.last }
  claim points.is_empty() or are_pieces_up_to(result, points.size - 1)

  if points.size == 1 { return [Piece { heading: :across, first: 0, last: 0 }] }
  var found = List<Piece>()
  for i in 1..points.size {
    invariant every done in found { done.first <= done.last < i }

    heading = heading_of(direction(points, i - 1))
    if edit found.last() is some(piece) and piece.heading == heading {
      piece.last = i
    } else {
      found.push(Piece { heading, first: i - 1, last: i })
    }
  }

  found
}

spec fn are_pieces_up_to(found: [Piece], last: Int) -> Bool {
  found.first()?.first == 0 and found.last()?.last == last and every i in 0..last {
    any piece in found { piece.first <= i < piece.last }
  }
}

// Where a line is going after point i. It looks a little each way, to see past a shaky hand.
fn direction(points: [Point], i: Int) -> Point {
  from = points[max(0, i - 1)]
  to = points[min(points.size - 1, i + 2)]
  Point(to.x - from.x, to.y - from.y)
}

// A line goes across if it's within about 30 degrees of level.
fn heading_of(step: Point) -> Heading {
  if step.y.abs() * 7 <= step.x.abs() * 4 { :across } else if step.y > 0 { :up } else { :down }
}

// A line is upright if it leans by no more than about 40 degrees.
fn is_upright(step: Point) -> Bool { step.x.abs() * 6 <= step.y.abs() * 5 }

// A line is round, like a cheek, if it bulges by over a seventh of the distance between its ends.
fn is_round(points: [Point]) -> Bool {
  [first, .., last] = points else return false
  points.any(point => {
    cross = (last.x - first.x) * (point.y - first.y) - (last.y - first.y) * (point.x - first.x)
    cross.abs() * 7 > first.squared_distance(last)
  })
}
