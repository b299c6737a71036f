// A doodle is the strokes of one figure as they were drawn, and what was found in them. Pulling
// never changes it. Each pose is worked out afresh from those same strokes.
import ./geometry { Bounds, Point }
import ./growth { Growth, Pull }
import ./layout { Placement, arrange }
import ./marks { Mark }
import ./patterns { Pattern, are_patterns_of, find_patterns }
import ./slices { Band, Slices, is_bridged }
import ./stroke { Stroke }

pub type Doodle {
  pub readonly strokes: List<Stroke>,
  pub readonly bounds: Bounds,
  pub readonly patterns: List<Pattern>,
  pub readonly slices: Slices,
}
  claim are_patterns_of(@patterns, @strokes)

pub fn Doodle.new(take strokes: List<Stroke>) -> Doodle {
  claim result.strokes == strokes

  bounds = Bounds.around(strokes.flat_map(stroke => stroke.points))
  patterns = find_patterns(strokes)
  var lines = List<Stroke>()
  for i, stroke in strokes {
    if not is_repeated(patterns, i) { lines.push(stroke) }
  }

  slices = Slices.examine(lines, bounds, patterns)
  Doodle { strokes, bounds, patterns, slices }
}

// Whether the stroke at this position is part of a repeated mark.
pub fn is_repeated(patterns: [Pattern], stroke: Int) -> Bool {
  patterns.any(pattern => pattern.marks.any(mark => mark.strokes.has(stroke)))
}

// An added mark: the strokes of `original`, moved by dx and dy.
pub data MarkCopy { original: Mark, dx: Int, dy: Int, strokes: List<Stroke> }

// A doodle at some height. strokes[i] is what became of the doodle's stroke i.
pub data Pose { growth: Growth, strokes: List<Stroke>, copies: List<MarkCopy> }

pub fn Pose.all_strokes(self) -> List<Stroke> {
  @strokes + @copies.flat_map(added => added.strokes)
}

// Whether this has every stroke of one of the doodle's repeated marks, all moved as one.
pub spec fn Doodle.is_whole_copy(self, added: MarkCopy) -> Bool {
  (any pattern in @patterns { pattern.marks.has(added.original) })
    and added.strokes.size == added.original.strokes.size
    and every i in 0..added.strokes.size {
      @strokes.get(added.original.strokes[i]) is some(drawn)
        and added.strokes[i].is_moved(drawn, added.dx, added.dy)
    }
}

// Whether each point of `original` has gone straight up with its slice.
pub spec fn follows_slices(stroke: Stroke, original: Stroke, growth: Growth) -> Bool {
  stroke.points.size == original.points.size and every i in 0..stroke.points.size {
    drawn = original.points[i]
    stroke.points[i].x == drawn.x and stroke.points[i].y == drawn.y + growth.lift(drawn.y)
  }
}

spec fn is_lifted_whole(stroke: Stroke, original: Stroke) -> Bool {
  any dy: Int { stroke.is_moved(original, 0, dy) }
}

// The doodle made taller by `pull`, all of which is added below the height `ceiling`.
pub fn Doodle.pose(self, ceiling: Int, pull: Pull) -> Pose {
  claim every y: Int {
    if y >= ceiling { result.growth.lift(y) == pull }
  }

  claim if @slices.kinds.has(:plain) { result.growth.spares_detail(@slices) }
  claim result.strokes.size == @strokes.size
  claim every i in 0..@strokes.size {
    follows_slices(result.strokes[i], @strokes[i], result.growth)
      or (is_repeated(@patterns, i) and is_lifted_whole(result.strokes[i], @strokes[i]))
  }

  claim every added in result.copies { @is_whole_copy(added) }
  claim if pull == 0 { result.strokes == @strokes and result.copies.is_empty() }

  growth = Growth(@slices, @usable_ceiling(ceiling), pull)
  proof patterns.patterns_are_spaced_out(@patterns, @strokes)
  var strokes = @strokes.map(stroke => stretched(stroke, growth))
  var copies = List<MarkCopy>()
  for pattern in @patterns {
    layout = arrange(pattern, growth)
    for position, mark in pattern.marks {
      for i in mark.strokes { strokes[i] = @strokes[i].moved(0, layout.lifts[position]) }
    }

    copies.append(layout.copies.map(placement => @copy_mark(pattern, placement)))
  }

  Pose { growth, strokes, copies }
}

// A ceiling may cut a band so short that a mark bridges it, and then that band can't stretch.
fn Doodle.usable_ceiling(self, ceiling: Int) -> Int {
  claim result <= ceiling

  for band in @slices.bands() {
    if band.bottom < ceiling < band.top and is_bridged(Band { ..band, top: ceiling }, @patterns) {
      return band.bottom
    }
  }

  ceiling
}

fn stretched(stroke: Stroke, growth: Growth) -> Stroke {
  claim follows_slices(result, stroke, growth)
  claim if growth.pull == 0 { result == stroke }

  Stroke {
    ..stroke,
    points: stroke.points.map(point => Point(point.x, point.y + growth.lift(point.y))),
  }
}

fn Doodle.copy_mark(self, pattern: Pattern, placement: Placement) -> MarkCopy {
  claim if @patterns.has(pattern) { @is_whole_copy(result) }

  Placement { source, gap: _, dx, dy } = placement
  original = pattern.marks[source]
  MarkCopy { original, dx, dy, strokes: original.strokes.map(i => @strokes[i].moved(dx, dy)) }
}
