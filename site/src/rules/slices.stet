// Cuts a drawing into horizontal slices, each one unit thick, and says how plain each one is.
import ./geometry { Bounds, Point }
import ./patterns { Pattern }
import ./stroke { Stroke }
import ./wobble { wobble_of }

const most_plain_lines = 8

// From plainest to busiest. In a plain slice there are a few lines, all nearly upright. Light
// detail is lines that slant, or too many of them.
pub type Kind = plain | light_detail | detail

// Neighboring slices of one kind.
pub data Band { kind: Kind, bottom: Int, top: Int }

pub fn Band.height(self) -> Int { @top - @bottom }

// kinds[i] is the slice between the heights bottom + i and bottom + i + 1.
pub data Slices { bottom: Int, kinds: List<Kind> }

// `lines` are the strokes of a figure that fills `bounds`, apart from those in its `patterns`.
pub fn Slices.examine(lines: [Stroke], bounds: Bounds, patterns: [Pattern]) -> Slices {
  claim result.bottom == bounds.bottom and result.kinds.size == bounds.top - bounds.bottom

  wobble = wobble_of(lines, bounds)
  var slices = Slices { bottom: bounds.bottom, kinds: List.filled(bounds.height(), Kind.plain) }
  var line_counts = List.filled(bounds.height(), 0)
  for line in lines {
    if is_head(line, lines, bounds) { slices.mark(line.bounds(), :detail) }
    for piece in pieces(line.points) {
      slices.mark_piece(line.points, piece, wobble)
      area = Bounds.around(line.points[piece.first..=piece.last])
      for y in area.bottom..area.top { line_counts[y - bounds.bottom] += 1 }
    }
  }

  slices.mark_by_count(line_counts, patterns)
  for pattern in patterns { slices.mark_margins(pattern, patterns, wobble) }
  slices.drop_slivers(:plain, :light_detail, patterns, wobble)
  slices.drop_slivers(:light_detail, :detail, patterns, wobble)
  slices
}

pub fn Slices.bands(self) -> List<Band> {
  claim every band in result { band.top <= @bottom + @kinds.size }

  var bands = List<Band>(), bottom = @bottom
  chunks = @kinds.chunks_by(kind => kind)
  for at, alike in chunks {
    invariant bottom + chunks[at..].sum(chunk => Int(chunk.size)) == @bottom + @kinds.size
    invariant every band in bands { band.top <= bottom }

    bands.push(Band { kind: alike[0], bottom, top: bottom + alike.size })
    bottom += alike.size
  }

  bands
}

// Makes the slices through `area` at least as busy as `kind`.
fn Slices.mark(edit self, area: Bounds, kind: Kind) {
  for i in max(0, area.bottom - @bottom)..min(@kinds.size, area.top - @bottom) {
    if Int(@kinds[i]) < Int(kind) { @kinds[i] = kind }
  }
}

fn Slices.mark_piece(edit self, points: [Point], piece: Piece, wobble: Int) {
  // The ends and corners of a line are detail for this far, so that joints don't come apart.
  joint_margin = wobble / 2
  own = points[piece.first..=piece.last]
  if piece.heading == :across or is_round(own) {
    return @mark(Bounds.around(own).padded(joint_margin), :detail)
  }

  for end in [piece.first, piece.last] {
    @mark(Bounds.around([points[end]]).padded(joint_margin), :detail)
  }

  for i in piece.first..piece.last {
    if not is_upright(direction(points, i)) {
      @mark(Bounds.around(points[i..=i + 1]), :light_detail)
    }
  }
}

// Empty space isn't stretched, or a hat would fly off its head. Between repeated marks it is.
fn Slices.mark_by_count(edit self, line_counts: [Int], patterns: [Pattern]) {
  for i, count in line_counts {
    if count == 0 and not is_patterned(@bottom + i, patterns) { @kinds[i] = :detail }
    if count > most_plain_lines and @kinds[i] == :plain { @kinds[i] = :light_detail }
  }
}

// The short ends of a ladder, beyond its last rungs, would grow long and bare. So they leave the
// stretching to the part that has rungs.
fn Slices.mark_margins(edit self, pattern: Pattern, patterns: [Pattern], wobble: Int) {
  area = pattern.bounds()
  for band in @bands() {
    overlap = min(band.top, area.top) - max(band.bottom, area.bottom)
    if band.kind != :plain or overlap < wobble { continue }
    for (bottom, top) in [(band.bottom, area.bottom), (area.top, band.top)] {
      if top - bottom > pattern.pitch() * 2 { continue }
      for y in bottom..top {
        if not is_patterned(y, patterns) { @kinds[y - @bottom] = :light_detail }
      }
    }
  }
}

// A sliver between two details, such as a short neck, belongs with them. But the tallest band of
// light detail is kept however short it is, since it's better to stretch that than a face.
fn Slices.drop_slivers(edit self, kind: Kind, busier: Kind, patterns: [Pattern], wobble: Int) {
  bands = @bands().filter(band => band.kind == kind)
  tallest = bands.map(band => band.height()).max() else return
  shortest = if kind == :light_detail { min(wobble, tallest) } else { wobble }
  for band in bands {
    is_minor = band.height() * 5 < tallest and not is_patterned(band.bottom, patterns)
    if is_minor or band.height() < shortest or is_bridged(band, patterns) {
      @kinds[band.bottom - @bottom..band.top - @bottom].fill(busier)
    }
  }
}

// A mark that reaches right across a band holds together the detail on either side of it.
pub fn is_bridged(band: Band, patterns: [Pattern]) -> Bool {
  patterns.any(pattern => {
    pattern.marks.any(mark => mark.bounds.bottom < band.bottom and mark.bounds.top >= band.top)
  })
}

fn is_patterned(y: Int, patterns: [Pattern]) -> Bool {
  patterns.any(pattern => pattern.bounds().bottom <= y < pattern.bounds().top)
}

// A squat closed shape, high up and with features in it, is a head even if its sides are straight.
fn is_head(line: Stroke, lines: [Stroke], figure: Bounds) -> Bool {
  if not line.is_filled { return false }
  head = line.bounds()
  head.bottom >= figure.center().y
    and head.is_squat()
    and lines.count(other => other.points.all(point => head.padded(-1).has(point))) >= 2
}

type Heading = up | down | across

// The points of a stroke from `first` to `last`, between which it keeps one heading.
type Piece { heading: Heading, first: Int, last: Int }

fn pieces(points: [Point]) -> List<Piece> {
  if points.size == 1 { return [Piece { heading: :across, first: 0, last: 0 }] }
  var found = List<Piece>()
  for i in 1..points.size {
    heading = heading_of(direction(points, i - 1))
    if edit found.last() is some(piece) and piece.heading == heading {
      piece.last = i
    } else {
      found.push(Piece { heading, first: i - 1, last: i })
    }
  }

  found
}

// Where a line is going after point i. It looks a little each way, to see past a shaky hand.
fn direction(points: [Point], i: Int) -> Point {
  from = points[max(0, i - 1)]
  to = points[min(points.size - 1, i + 2)]
  Point(to.x - from.x, to.y - from.y)
}

// A line goes across if it's within about 30 degrees of level.
fn heading_of(step: Point) -> Heading {
  if step.y.abs() * 7 <= step.x.abs() * 4 { :across } else if step.y > 0 { :up } else { :down }
}

// A line is upright if it leans by no more than about 40 degrees.
fn is_upright(step: Point) -> Bool { step.x.abs() * 6 <= step.y.abs() * 5 }

// A line is round, like a cheek, if it bulges by over a seventh of the distance between its ends.
fn is_round(points: [Point]) -> Bool {
  [first, .., last] = points else return false
  points.any(point => {
    cross = (last.x - first.x) * (point.y - first.y) - (last.y - first.y) * (point.x - first.x)
    cross.abs() * 7 > first.squared_distance(last)
  })
}
