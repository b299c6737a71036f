// Finds the marks that look alike and are evenly spaced, whatever they're on, and tells apart
// patterns that are side by side.
import ./marks { Mark, go_upward, share_no_stroke }
import ./patterns {
  Pattern, are_evenly_spaced, are_separate_patterns, average_gap, comes_next, fewest_marks,
  use_only,
}
import ./stroke { Stroke }

const narrowest_gap = 12
const widest_gap = 240

// A pattern may lean or bend, so the search for one could wander into the one beside it. The
// upright ones are found first, and a second search has to keep to their steps.
pub fn find_evenly_spaced(marks: [Mark], strokes: [Stroke], wobble: Int) -> List<Pattern> {
  proved require wobble <= 20 and go_upward(marks) and share_no_stroke(marks)
  claim are_separate_patterns(result) and use_only(result, marks)

  upright = Steps(gather_patterns(marks, strokes, wobble, (lower, upper) => {
    are_in_line(lower, upper, wobble) and not has_rival(lower, upper, marks, strokes, wobble)
  }))

  gather_patterns(marks, strokes, wobble, (lower, upper) => {
    upright.allow(lower, upper) and not has_rival(lower, upper, marks, strokes, wobble)
  })
}

// `next` has the mark above each one in its pattern. A mark goes by its first stroke.
type Steps { next: Map<Int, Int>, followers: Set<Int> }

fn Steps.new(patterns: [Pattern]) -> Steps {
  var next = Map<Int, Int>()
  for pattern in patterns {
    marks = pattern.marks
    for i in 1..marks.size { next[marks[i - 1].strokes[0]] = marks[i].strokes[0] }
  }

  Steps { followers: Set.of(next.values()), next }
}

// A new pattern may go on from the top of one of these or into its foot, but can't leave or join it
// halfway.
fn Steps.allow(self, lower: Mark, upper: Mark) -> Bool {
  if @next.get(lower.strokes[0]) is some(own) { return own == upper.strokes[0] }
  not @followers.has(upper.strokes[0])
}

// Whether one is straight above the other, as near as a rough hand gets it.
fn are_in_line(lower: Mark, upper: Mark, wobble: Int) -> Bool {
  lower.bounds.gap_across(upper.bounds) == 0 or drift(lower, upper).abs() <= wobble
}

// Whether either has a twin beside it that's more nearly in line with the other. The `marks` go
// from the lowest up.
fn has_rival(lower: Mark, upper: Mark, marks: [Mark], strokes: [Stroke], wobble: Int) -> Bool {
  aside = drift(lower, upper).abs()
  [(lower, upper), (upper, lower)].any(((own, other)) => {
    level_with(own, marks).any(twin => {
      drift(twin, other).abs() < aside
        and twin.bounds.gap_across(own.bounds) > 0
        and twin.looks_like(own, strokes, wobble)
    })
  })
}

fn level_with(mark: Mark, marks: [Mark]) -> [Mark] {
  rest = marks[marks.partition_point(other => other.middle() <= mark.middle() - narrowest_gap)..]
  rest[..rest.partition_point(other => other.middle() < mark.middle() + narrowest_gap)]
}

// Starts a pattern at each spare mark in turn. It only goes from one mark to another if it
// `may_step` there.
fn gather_patterns(
  take spare: List<Mark>,
  strokes: [Stroke],
  wobble: Int,
  may_step: fn(Mark, Mark) -> Bool,
) -> List<Pattern> {
  proved require wobble <= 20 and go_upward(spare) and share_no_stroke(spare)
  claim are_separate_patterns(result) and use_only(result, old spare)

  var patterns = List<Pattern>()
  while not spare.is_empty() {
    invariant every mark in spare { (old spare).has(mark) }
    invariant are_separate_patterns(patterns) and use_only(patterns, old spare)
    invariant every found in patterns {
      every mark in spare { not found.marks.has(mark) }
    }

    first = spare.remove(0)
    pattern = pattern_from(first, spare, strokes, wobble, may_step)
    if pattern.marks.size < fewest_marks { continue }
    prove every mark in pattern.marks { (old spare).has(mark) }
    prove every found in patterns {
      every mark in pattern.marks { not found.marks.has(mark) }
    }

    prove every found in patterns {
      found.shares_no_stroke(pattern) and pattern.shares_no_stroke(found)
    }

    spare.retain(mark => not pattern.marks.has(mark))
    patterns.push(pattern)
  }

  patterns
}

fn pattern_from(
  first: Mark,
  spare: [Mark],
  strokes: [Stroke],
  wobble: Int,
  may_step: fn(Mark, Mark) -> Bool,
) -> Pattern {
  proved require wobble <= 20 and go_upward(spare)
  claim are_evenly_spaced(result.marks)
    and every mark in result.marks { mark == first or spare.has(mark) }
  claim every j in 0..result.marks.size {
    every i in 0..j { result.marks[i].level() < result.marks[j].level() }
  }

  // Each gap is from 3/5 to 5/3 of the average below it. That's why it's within 25/9 of the last.
  claim every i in 2..result.marks.size {
    is_in_step(
      result.marks[i].level() - result.marks[i - 1].level(),
      average_gap(result.marks[..i]),
    )
  }

  var pattern = Pattern { marks: [first] }
  while next_mark(pattern, spare, strokes, wobble, may_step) is some(mark) {
    invariant pattern.marks.size >= 1 and are_evenly_spaced(pattern.marks)
    invariant if pattern.marks.size > 1 {
      is_in_step(
        pattern.marks[pattern.marks.size - 1].level()
          - pattern.marks[pattern.marks.size - 2].level(),
        average_gap(pattern.marks),
      )
    }

    pattern.marks.push(mark)
  }

  pattern
}

spec fn is_in_step(gap: Int, usual: Int) -> Bool { gap * 3 <= usual * 5 and usual * 3 <= gap * 5 }

// Only the nearest likely mark is tried, so that a pattern never skips one.
fn next_mark(
  pattern: Pattern,
  spare: [Mark],
  strokes: [Stroke],
  wobble: Int,
  may_step: fn(Mark, Mark) -> Bool,
) -> Mark? {
  proved require wobble <= 20 and go_upward(spare)
  claim if result is some(mark) {
    spare.has(mark)
      and pattern.marks.last() is some(below)
      and comes_next(below, mark)
      and (pattern.marks.size == 1
        or is_in_step(mark.level() - below.level(), average_gap(pattern.marks)))
  }

  last = try pattern.marks.last()
  above = within_a_step(last, spare)
  next = try above.first_where(
    mark => may_step(last, mark) and could_follow(last, mark, strokes, wobble)
  )
  if pattern.marks.size > 1 and not keeps_step(pattern, last, next, wobble) { return none }
  is_limb = above.any(mark => {
    last.is_joined_to(mark, strokes, wobble) and could_follow(last, mark, strokes, wobble)
  })

  if is_limb { none } else { next }
}

// Those of the marks, which go from the lowest up, that are at a height to come after `lower`.
fn within_a_step(lower: Mark, marks: [Mark]) -> [Mark] {
  proved require go_upward(marks)
  claim every mark in result {
    marks.has(mark) and 12 <= mark.level() - lower.level() <= 240
  }

  lowest = lower.middle() + max(narrowest_gap, lower.bounds.height() / 3)
  above = marks[marks.partition_point(mark => mark.middle() < lowest)..]
  prove every mark in above { mark.level() >= lowest }
  above[..above.partition_point(mark => mark.middle() <= lower.middle() + widest_gap)]
}

fn could_follow(lower: Mark, upper: Mark, strokes: [Stroke], wobble: Int) -> Bool {
  drift(lower, upper).abs() <= (upper.middle() - lower.middle()) / 2 + wobble
    and lower.looks_like(upper, strokes, wobble)
}

fn keeps_step(pattern: Pattern, last: Mark, next: Mark, wobble: Int) -> Bool {
  gap = next.middle() - last.middle()
  usual_drift = drift(pattern.marks[0], last) / (pattern.marks.size - 1)
  (gap - pattern.pitch()).abs() * 5 <= max(gap, pattern.pitch()) * 2
    and (drift(last, next) - usual_drift).abs() <= wobble * 2
}

fn drift(lower: Mark, upper: Mark) -> Int { upper.bounds.center().x - lower.bounds.center().x }
