// Tells apart columns of marks that are side by side.
import ./marks { Mark }
import ./patterns { Pattern, drift, narrowest_gap }
import ./stroke { Stroke }

// The upright columns. Each mark goes by its first stroke. `next` has the mark above it in its
// lane.
pub type Lanes { next: Map<Int, Int>, followers: Set<Int> }

pub fn Lanes.new(upright: [Pattern]) -> Lanes {
  var next = Map<Int, Int>()
  for run in upright {
    for i in 1..run.marks.size { next[run.marks[i - 1].strokes[0]] = run.marks[i].strokes[0] }
  }

  Lanes { followers: Set.of(next.values()), next }
}

// A pattern may go on from the top of a lane or into its foot, but can't leave or join it halfway.
pub fn Lanes.allow(self, lower: Mark, upper: Mark) -> Bool {
  if @next.get(lower.strokes[0]) is some(own) { return own == upper.strokes[0] }
  not @followers.has(upper.strokes[0])
}

// Whether one is straight above the other, as near as a rough hand gets it.
pub fn are_in_line(lower: Mark, upper: Mark, wobble: Int) -> Bool {
  lower.bounds.gap_across(upper.bounds) == 0 or drift(lower, upper).abs() <= wobble
}

// Whether either has a twin beside it that's more nearly in line with the other. The `marks` run
// from the lowest up.
pub fn has_rival(lower: Mark, upper: Mark, marks: [Mark], strokes: [Stroke], wobble: Int) -> Bool {
  aside = drift(lower, upper).abs()
  [(lower, upper), (upper, lower)].any(((own, other)) => {
    level_with(own, marks).any(twin => {
      drift(twin, other).abs() < aside
        and twin.bounds.gap_across(own.bounds) > 0
        and twin.looks_like(own, strokes, wobble)
    })
  })
}

fn level_with(mark: Mark, marks: [Mark]) -> [Mark] {
  rest = marks[marks.partition_point(other => other.middle() <= mark.middle() - narrowest_gap)..]
  rest[..rest.partition_point(other => other.middle() < mark.middle() + narrowest_gap)]
}
