// A doodle is the strokes of one figure as they were drawn, and what was found in them. Pulling
// never changes it. Each pose is worked out afresh from those same strokes.
import ./geometry { Bounds, Point }
import ./growth { Growth, Pull, busiest_to_stretch, has_slice_between, plainest }
import ./layout { Layout, Placement, arrange }
import ./marks { Mark, has_stroke, share_no_stroke }
import ./pattern_search { find_patterns }
import ./patterns { Pattern, are_patterns_of }
import ./slices { Band, Kind, Slices, is_bridged }
import ./stroke { Stroke }

part proofs/doodle

pub type Doodle {
  pub readonly strokes: List<Stroke>,
  pub readonly bounds: Bounds,
  pub readonly patterns: List<Pattern>,
  pub readonly slices: Slices,
}
  claim are_patterns_of(@patterns, @strokes)
  // The bounds hold all of its ink, and the slices run from the lowest point to the highest.
  claim every stroke in @strokes {
    every point in stroke.points { @bounds.has(point) }
  }
  claim if any stroke in @strokes { not stroke.points.is_empty() } {
    (any stroke in @strokes {
      any point in stroke.points { point.y == @bounds.bottom }
    })
      and any stroke in @strokes {
        any point in stroke.points { point.y == @bounds.top }
      }
  }
  claim @slices.bottom == @bounds.bottom and @slices.kinds.size == @bounds.top - @bounds.bottom
  claim every i, stroke in @strokes {
    is_repeated(@patterns, i) or @slices.see_detail_of(stroke.points)
  }

pub fn Doodle.new(take strokes: List<Stroke>) -> Doodle {
  claim result.strokes == strokes

  bounds = Bounds.around(strokes.flat_map(stroke => stroke.points))
  patterns = find_patterns(strokes)
  var lines = List<Stroke>(), repeated = List<Stroke>()
  for i, stroke in strokes {
    invariant every j, done in strokes[..i] { is_repeated(patterns, j) or lines.has(done) }

    if is_repeated(patterns, i) { repeated.push(stroke) } else { lines.push(stroke) }
  }

  slices = Slices.examine(lines, repeated, bounds, patterns)
  Doodle { strokes, bounds, patterns, slices }
}

// Whether the stroke at this position is part of a repeated mark.
pub fn is_repeated(patterns: [Pattern], stroke: Int) -> Bool {
  claim result == any pattern in patterns { has_stroke(pattern.marks, stroke) }

  patterns.any(pattern => pattern.marks.any(mark => mark.strokes.has(stroke)))
}

// An added mark: the strokes of `original`, moved by dx and dy.
pub data MarkCopy { original: Mark, dx: Int, dy: Int, strokes: List<Stroke> }

// A doodle at some height. strokes[i] is what became of the doodle's stroke i, and layouts[i] is
// where the marks of its pattern i went.
pub data Pose {
  growth: Growth,
  layouts: List<Layout>,
  strokes: List<Stroke>,
  copies: List<MarkCopy>,
}

pub fn Pose.all_strokes(self) -> List<Stroke> {
  claim result.starts_with(@strokes)
  claim every added in @copies {
    every stroke in added.strokes { result.has(stroke) }
  }

  claim result.size == @strokes.size + @copies.sum(added => Int(added.strokes.size))

  @strokes + @copies.flat_map(added => added.strokes)
}

// The rules for every pose: the strokes follow its growth, the marks its layouts, and the copies
// are just those that the layouts ask for.
pub spec fn Doodle.is_shown_by(self, pose: Pose) -> Bool {
  pose.layouts.size == @patterns.size
    and (every p, pattern in @patterns { pose.layouts[p].suits(pattern, pose.growth) })
    and @are_raised(pose.strokes, pose.growth, pose.layouts)
    and @are_copied(pose.copies, pose.layouts)
}

// Whether each stroke has gone up with its slices, or else as one with the rest of its mark.
spec fn Doodle.are_raised(self, strokes: [Stroke], growth: Growth, layouts: [Layout]) -> Bool {
  strokes.size == @strokes.size
    and (every i, drawn in @strokes {
      is_repeated(@patterns, i) or follows_slices(strokes[i], drawn, growth)
    })
    and layouts.size <= @patterns.size
    and every p, layout in layouts { @are_lifted_whole(strokes, @patterns[p].marks, layout.lifts) }
}

spec fn Doodle.are_lifted_whole(self, strokes: [Stroke], marks: [Mark], lifts: [Int]) -> Bool {
  marks.size <= lifts.size and every position, mark in marks {
    every i in mark.strokes {
      strokes.get(i) is some(shown)
        and @strokes.get(i) is some(drawn)
        and shown.is_moved(drawn, 0, lifts[position])
    }
  }
}

// Whether there's a whole copy for each of the layouts' placements, and no other.
spec fn Doodle.are_copied(self, copies: [MarkCopy], layouts: [Layout]) -> Bool {
  layouts.size <= @patterns.size
    and copies.size == layouts.sum(layout => Int(layout.copies.size))
    and (every p, layout in layouts {
      every placement in layout.copies {
        any added in copies { added.is_at(placement, @patterns[p]) }
      }
    })
    and every added in copies {
      @is_whole_copy(added) and any p, layout in layouts {
        any placement in layout.copies { added.is_at(placement, @patterns[p]) }
      }
    }
}

spec fn MarkCopy.is_at(self, placement: Placement, pattern: Pattern) -> Bool {
  pattern.marks.get(placement.source) == @original and @dx == placement.dx and @dy == placement.dy
}

// Whether this has every stroke of one of the doodle's repeated marks, all moved as one.
pub spec fn Doodle.is_whole_copy(self, added: MarkCopy) -> Bool {
  (any pattern in @patterns { pattern.marks.has(added.original) })
    and added.strokes.size == added.original.strokes.size
    and every i in 0..added.strokes.size {
      @strokes.get(added.original.strokes[i]) is some(drawn)
        and added.strokes[i].is_moved(drawn, added.dx, added.dy)
    }
}

// Whether each point of `original` has gone straight up with its slice, in the same colors.
pub spec fn follows_slices(stroke: Stroke, original: Stroke, growth: Growth) -> Bool {
  stroke.ink == original.ink
    and stroke.is_filled == original.is_filled
    and stroke.points.size == original.points.size
    and every i in 0..stroke.points.size {
      drawn = original.points[i]
      stroke.points[i].x == drawn.x and stroke.points[i].y == drawn.y + growth.lift(drawn.y)
    }
}

// Whether all the ink that was drawn at a point is shown straight above it, higher by `lift`.
pub spec fn Doodle.raises(self, pose: Pose, point: Point, lift: Int) -> Bool {
  every i, drawn in @strokes {
    every k, own in drawn.points { own != point or pose.has_raised(i, k, point, lift) }
  }
}

// Whether all that was drawn in a band of slices busier than `busiest` rises as one piece, marks
// and all. The exception is a mark that reaches out of the band, since it may not bend.
pub spec fn Doodle.stretches_only(self, busiest: Kind, pose: Pose) -> Bool {
  pose.growth.stretches_only(busiest, @slices) and every low: Int {
    every high: Int {
      has_slice_between(@slices, busiest, low, high)
        or @raises_band(pose, low, high, pose.growth.lift(low))
    }
  }
}

spec fn Doodle.raises_band(self, pose: Pose, low: Int, high: Int, lift: Int) -> Bool {
  every i, drawn in @strokes {
    @is_in_mark_beyond(i, low, high) or every k, point in drawn.points {
      if low <= point.y <= high { pose.has_raised(i, k, point, lift) }
    }
  }
}

spec fn Doodle.is_in_mark_beyond(self, stroke: Int, low: Int, high: Int) -> Bool {
  any pattern in @patterns {
    any mark in pattern.marks {
      mark.strokes.has(stroke) and (mark.bounds.bottom < low or mark.bounds.top >= high)
    }
  }
}

// Whether point k of stroke i is straight above `drawn`, higher by `lift`.
spec fn Pose.has_raised(self, i: Int, k: Int, drawn: Point, lift: Int) -> Bool {
  @strokes.get(i) is some(stroke)
    and stroke.points.get(k) is some(shown)
    and shown.x == drawn.x
    and shown.y == drawn.y + lift
}

pub spec fn has_ink_at(strokes: [Stroke], point: Point) -> Bool {
  any stroke in strokes { stroke.points.has(point) }
}

// Only a save that's been tampered with has a figure without any.
pub spec fn Doodle.has_ink(self) -> Bool {
  any stroke in @strokes { not stroke.points.is_empty() }
}

// Slivers count as detail here.
pub fn Doodle.is_all_detail(self) -> Bool {
  claim result == every kind in @slices.kinds { kind is :sliver | :detail }

  plainest(@slices.kinds) == :detail
}

// Whether there's a slice below `ceiling` that's no busier than this, and that no mark ties to what
// is above the ceiling.
pub spec fn Doodle.has_free_slice(self, busiest: Kind, ceiling: Int) -> Bool {
  any i, kind in @slices.kinds {
    y = @slices.bottom + i
    kind.is_as_plain_as(busiest) and y < ceiling and not @has_mark_across(y, ceiling)
  }
}

spec fn Doodle.has_mark_across(self, low: Int, high: Int) -> Bool {
  any pattern in @patterns {
    any mark in pattern.marks { mark.bounds.bottom < low and mark.bounds.top >= high }
  }
}

// Whether there are slanted or crowded slices below `ceiling`, and no plain one that's free.
pub spec fn Doodle.has_only_slants_below(self, ceiling: Int) -> Bool {
  ceiling < @bounds.top
    and has_slice_between(@slices, :sliver, @bounds.bottom, ceiling)
    and not @has_free_slice(:plain, ceiling)
}

// The doodle made taller by `pull`, all of which is added below the height `ceiling`.
pub fn Doodle.pose(self, ceiling: Int, pull: Pull) -> Pose {
  claim @is_shown_by(result) and result.growth.pull == pull
  claim every y: Int {
    if y >= ceiling { result.growth.lift(y) == pull }
  }

  claim every point: Point {
    if point.y >= ceiling { @raises(result, point, pull) }
  }

  claim if @slices.kinds.has(:plain) and not @has_only_slants_below(ceiling) {
    @stretches_only(:plain, result)
  }

  claim if not @is_all_detail() { @stretches_only(:sliver, result) }
  claim if @has_free_slice(:sliver, ceiling) { result.growth.lift(@bounds.bottom) == 0 }
  claim if ceiling >= @bounds.top > @bounds.bottom { result.growth.lift(@bounds.bottom) == 0 }
  claim if pull == 0 { result.strokes == @strokes and result.copies.is_empty() }

  usable = @usable_ceiling(ceiling)
  growth = Growth(@slices, usable, pull)
  proof patterns.patterns_are_spaced_out(@patterns, @strokes)
  layouts = @patterns.map(pattern => arrange(pattern, growth))
  strokes = @raised_strokes(growth, layouts)
  copies = @copied_marks(layouts)
  pose = Pose { growth, layouts, strokes, copies }
  spec busiest = busiest_to_stretch(@slices, usable)
  prove if busiest == :plain { @stretches_only(:plain, pose) } by {
    detail_is_kept(self, :plain, pose)
  }

  prove if busiest != :detail { @stretches_only(:sliver, pose) } by {
    detail_is_kept(self, :sliver, pose)
  }

  prove every point: Point {
    if point.y >= ceiling { @raises(pose, point, pull) }
  } by {
    rises_above_the_stretch(self, pose, point)
  }

  pose
}

fn Doodle.raised_strokes(self, growth: Growth, layouts: [Layout]) -> List<Stroke> {
  proved require layouts.size == @patterns.size
  proved require every p, pattern in @patterns { layouts[p].lifts.size == pattern.marks.size }
  claim @are_raised(result, growth, layouts)
  claim if growth.pull == 0 and every layout in layouts { layout.is_as_drawn() } {
    result == @strokes
  }

  var strokes = @strokes.map(stroke => stretched(stroke, growth))
  for p, pattern in @patterns {
    invariant @are_raised(strokes, growth, layouts[..p])

    @lift_marks(edit strokes, pattern.marks, layouts[p].lifts)
  }

  strokes
}

fn Doodle.lift_marks(self, edit strokes: List<Stroke>, marks: [Mark], lifts: [Int]) {
  proved require share_no_stroke(marks) and lifts.size == marks.size
  claim strokes.size == (old strokes).size and @are_lifted_whole(strokes, marks, lifts)
  claim every i, was in old strokes { has_stroke(marks, i) or strokes[i] == was }
  claim if old strokes == @strokes and every lift in lifts { lift == 0 } { strokes == @strokes }

  for position, mark in marks {
    for i in mark.strokes { strokes[i] = @strokes[i].moved(0, lifts[position]) }
  }
}

fn Doodle.copied_marks(self, layouts: [Layout]) -> List<MarkCopy> {
  proved require layouts.size == @patterns.size
  claim @are_copied(result, layouts)

  var copies = List<MarkCopy>()
  for p, pattern in @patterns {
    invariant @are_copied(copies, layouts[..p])

    copies.append(layouts[p].copies.map(placement => @copy_mark(pattern, placement)))
  }

  copies
}

// A ceiling may cut a band so short that a mark bridges it, and then that band can't stretch.
fn Doodle.usable_ceiling(self, ceiling: Int) -> Int {
  claim result <= ceiling
  claim if ceiling >= @bounds.top { result == ceiling }
  claim result == ceiling or @has_mark_across(result, ceiling)

  for band in @slices.bands() {
    if band.bottom < ceiling < band.top and is_bridged(Band { ..band, top: ceiling }, @patterns) {
      return band.bottom
    }
  }

  ceiling
}

fn stretched(stroke: Stroke, growth: Growth) -> Stroke {
  claim follows_slices(result, stroke, growth)
  claim if growth.pull == 0 { result == stroke }

  Stroke {
    ..stroke,
    points: stroke.points.map(point => Point(point.x, point.y + growth.lift(point.y))),
  }
}

fn Doodle.copy_mark(self, pattern: Pattern, placement: Placement) -> MarkCopy {
  claim if @patterns.has(pattern) { @is_whole_copy(result) }
  claim result.is_at(placement, pattern)

  Placement { source, gap: _, dx, dy } = placement
  original = pattern.marks[source]
  MarkCopy { original, dx, dy, strokes: original.strokes.map(i => @strokes[i].moved(dx, dy)) }
}
