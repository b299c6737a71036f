// Finds the stripes, rungs and buttons in a figure: marks that look alike and are evenly spaced,
// one above another, along one part of it.
import ./geometry { Bounds }
import ./hollows { find_hollows }
import ./lanes { Lanes, are_in_line, has_rival }
import ./marks {
  Mark, find_marks, has_no_repeats, run_upward, share_no_stroke, whole_mark_has_all_inside,
}
import ./parts { Parts }
import ./stroke { Stroke }
import ./wobble { wobble_of }

part proofs/patterns

const fewest_marks = 3
pub const narrowest_gap = 12
const widest_gap = 240
const tallest_mark = 120

// A shirt that's short enough to be a mark takes in its stripes, as a button does its holes. So
// whatever doesn't repeat is looked at again, for marks that are half as tall.
const mark_heights = [tallest_mark, 60, 30, 15]

// The marks run from the lowest up.
pub data Pattern { marks: List<Mark> }

// What a pattern is. The numbers in these specs are the README's, at 3 units to a centimeter.
// They're written out so that changing a constant above can't change the rule.
pub spec fn are_patterns_of(patterns: [Pattern], drawn: [Stroke]) -> Bool {
  are_separate_columns(patterns) and every pattern in patterns {
    every mark in pattern.marks { is_small_mark(mark, drawn) and mark.has_all_inside(drawn) }
  }
}

// Each has three or more marks, and no stroke is in two marks.
spec fn are_separate_columns(patterns: [Pattern]) -> Bool {
  (every pattern in patterns {
    pattern.marks.size >= 3 and is_column(pattern.marks) and share_no_stroke(pattern.marks)
  })
    and every i, one in patterns {
      every j, other in patterns { i == j or one.shares_no_stroke(other) }
    }
}

spec fn is_small_mark(mark: Mark, drawn: [Stroke]) -> Bool {
  mark.is_made_of(drawn) and mark.bounds.top - mark.bounds.bottom <= 120
}

// Each mark follows the one below, and no gap is over 25/9 of the one next to it.
spec fn is_column(marks: [Mark]) -> Bool {
  (every i in 1..marks.size { is_next_in_column(marks[i - 1], marks[i]) })
    and every i in 2..marks.size {
      below = marks[i - 1].level() - marks[i - 2].level()
      above = marks[i].level() - marks[i - 1].level()
      above * 9 <= below * 25 and below * 9 <= above * 25
    }
}

// The upper one is from 4 cm to 80 cm higher, not far to one side, and of about the same size.
spec fn is_next_in_column(lower: Mark, upper: Mark) -> Bool {
  (a, b) = (lower.bounds, upper.bounds)
  gap = upper.level() - lower.level()
  aside = (b.left + (b.right - b.left) / 2) - (a.left + (a.right - a.left) / 2)
  12 <= gap <= 240
    and aside.abs() <= gap / 2 + 20
    and are_about_equal(a.right - a.left, b.right - b.left)
    and are_about_equal(a.top - a.bottom, b.top - b.bottom)
}

spec fn are_about_equal(a: Int, b: Int) -> Bool { a <= b * 3 / 2 + 20 and b <= a * 3 / 2 + 20 }

spec fn Pattern.shares_no_stroke(self, other: Pattern) -> Bool {
  every own in @marks {
    every mark in other.marks { own.shares_no_stroke(mark) }
  }
}

// This much of the rule is all that it takes to lay a pattern out.
pub spec fn Pattern.is_spaced_out(self) -> Bool {
  average_gap(@marks) >= 12
    and (every mark in @marks { mark.bounds.bottom <= mark.bounds.top })
    and every j in 0..@marks.size {
      every i in 0..j { @marks[i].level() < @marks[j].level() }
    }
}

pub proof fn patterns_are_spaced_out(patterns: [Pattern], drawn: [Stroke]) {
  require are_patterns_of(patterns, drawn)
  claim every pattern in patterns { pattern.is_spaced_out() } by { column_climbs(pattern.marks) }
}

pub spec fn Pattern.has_one_color(self) -> Bool {
  every mark in @marks { mark.ink == @marks[0].ink }
}

pub fn find_patterns(strokes: [Stroke]) -> List<Pattern> {
  claim are_patterns_of(result, strokes)

  wobble = wobble_of(strokes, Bounds.around(strokes.flat_map(stroke => stroke.points)))
  hollows = find_hollows(strokes, wobble)
  var patterns = List<Pattern>(), spare = List.filled_by(strokes.size, i => i)
  for tallest in mark_heights {
    invariant are_patterns_of(patterns, strokes)
    invariant has_no_repeats(spare) and are_left_over(spare, patterns)

    // Strokes that are each short enough may overlap to make a mark that isn't.
    marks = find_marks(strokes, spare, hollows, tallest)
      .filter(mark => mark.bounds.height() <= tallest_mark and mark.is_whole(hollows))
    prove every mark in marks { mark.has_all_inside(strokes) } by {
      whole_mark_has_all_inside(mark, hollows, strokes)
    }

    runs = find_columns(marks, strokes, wobble)
    if runs.is_empty() { continue }
    parts = Parts(strokes, left_over(spare, runs), hollows, tallest, wobble)
    found = split_by_part(runs, parts)
    prove every one in found {
      every mark in one.marks {
        every i in mark.strokes { spare.has(i) }
      }
    }

    prove every one in found {
      every other in patterns { one.shares_no_stroke(other) }
    }

    proof appending_keeps_columns(patterns, found)
    patterns.append(found)
    spare = left_over(spare, patterns)
  }

  without_eyes(patterns, strokes, spare, wobble)
}

// Those of the strokes that are in none of the patterns.
fn left_over(strokes: [Int], patterns: [Pattern]) -> List<Int> {
  claim are_left_over(result, patterns)
  claim if has_no_repeats(strokes) { has_no_repeats(result) }

  taken = Set.of(patterns.flat_map(pattern => pattern.marks.flat_map(mark => mark.strokes)))
  strokes.filter(i => not taken.has(i))
}

fn split_by_part(runs: [Pattern], parts: Parts) -> List<Pattern> {
  proved require are_separate_columns(runs)
  claim are_separate_columns(result) and come_from(result, runs)

  var patterns = List<Pattern>()
  for at, run in runs {
    invariant are_separate_columns(patterns) and come_from(patterns, runs[..at])

    patterns.append(run.stretches(parts))
  }

  patterns
}

// The stretches of a run that each have enough marks on one part of the figure.
fn Pattern.stretches(self, parts: Parts) -> List<Pattern> {
  proved require is_column(@marks) and share_no_stroke(@marks)
  claim are_separate_columns(result) and use_only(result, @marks)

  var patterns = List<Pattern>(), first = 0
  while first < @marks.size {
    invariant 0 <= first <= @marks.size
    invariant are_separate_columns(patterns) and use_only(patterns, @marks[..first])

    var next = first + fewest_marks - 1
    while next < @marks.size and parts.has_on_one(@marks[first..=next]) { next += 1 }
    if next - first < fewest_marks {
      first += 1
    } else {
      patterns.push(Pattern { marks: @marks[first..next] })
      first = next
    }
  }

  patterns
}

fn without_eyes(
  patterns: [Pattern],
  strokes: [Stroke],
  spare: [Int],
  wobble: Int,
) -> List<Pattern> {
  proved require are_separate_columns(patterns)
  claim are_separate_columns(result) and come_from(result, patterns)

  others = spare.map(i => strokes[i].bounds())
  var kept = List<Pattern>()
  for at, pattern in patterns {
    invariant are_separate_columns(kept) and come_from(kept, patterns[..at])

    top = pattern.marks.find_last_where(mark => not is_eye(mark, others, wobble)) else continue
    if top + 1 >= fewest_marks { kept.push(Pattern { marks: pattern.marks[..=top] }) }
  }

  kept
}

// An eye may be in step with a nose and a mouth. What gives it away is the other eye, which is left
// over beside it, in the same squat shape.
fn is_eye(mark: Mark, others: [Bounds], wobble: Int) -> Bool {
  heads = others.filter(head => head.is_squat() and head.encloses(mark.bounds))
  others.any(twin => {
    (twin.center().y - mark.middle()).abs() <= wobble
      and mark.has_size_of(twin, wobble)
      and heads.any(head => head != twin and head.encloses(twin))
  })
}

// A pattern may lean or bend, so the search for one could wander into the column beside it. The
// upright runs are found first, and the search for the rest has to keep to those lanes.
fn find_columns(marks: [Mark], strokes: [Stroke], wobble: Int) -> List<Pattern> {
  proved require wobble <= 20 and run_upward(marks) and share_no_stroke(marks)
  claim are_separate_columns(result) and use_only(result, marks)

  lanes = Lanes(find_runs(marks, strokes, wobble, (lower, upper) => {
    are_in_line(lower, upper, wobble) and not has_rival(lower, upper, marks, strokes, wobble)
  }))

  find_runs(marks, strokes, wobble, (lower, upper) => {
    lanes.allow(lower, upper) and not has_rival(lower, upper, marks, strokes, wobble)
  })
}

// A run is marks that look alike and are evenly spaced, whatever they're on. It only goes from one
// mark to another if it `may_step` there.
fn find_runs(
  take spare: List<Mark>,
  strokes: [Stroke],
  wobble: Int,
  may_step: fn(Mark, Mark) -> Bool,
) -> List<Pattern> {
  proved require wobble <= 20 and run_upward(spare) and share_no_stroke(spare)
  claim are_separate_columns(result) and use_only(result, old spare)

  var runs = List<Pattern>()
  while not spare.is_empty() {
    invariant every mark in spare { (old spare).has(mark) }
    invariant are_separate_columns(runs) and use_only(runs, old spare)
    invariant every found in runs {
      every mark in spare { not found.marks.has(mark) }
    }

    first = spare.remove(0)
    run = run_from(first, spare, strokes, wobble, may_step)
    if run.marks.size < fewest_marks { continue }
    prove every mark in run.marks { (old spare).has(mark) }
    prove every found in runs {
      every mark in run.marks { not found.marks.has(mark) }
    }

    prove every found in runs { found.shares_no_stroke(run) and run.shares_no_stroke(found) }
    spare.retain(mark => not run.marks.has(mark))
    runs.push(run)
  }

  runs
}

fn run_from(
  first: Mark,
  spare: [Mark],
  strokes: [Stroke],
  wobble: Int,
  may_step: fn(Mark, Mark) -> Bool,
) -> Pattern {
  proved require wobble <= 20 and run_upward(spare)
  claim is_column(result.marks) and every mark in result.marks { mark == first or spare.has(mark) }
  claim every j in 0..result.marks.size {
    every i in 0..j { result.marks[i].level() < result.marks[j].level() }
  }

  // Each gap is from 3/5 to 5/3 of the average below it. That's why it's within 25/9 of the last.
  claim every i in 2..result.marks.size {
    is_in_step(
      result.marks[i].level() - result.marks[i - 1].level(),
      average_gap(result.marks[..i]),
    )
  }

  var run = Pattern { marks: [first] }
  while run.next_mark(spare, strokes, wobble, may_step) is some(mark) {
    invariant run.marks.size >= 1 and is_column(run.marks)
    invariant if run.marks.size > 1 {
      is_in_step(
        run.marks[run.marks.size - 1].level() - run.marks[run.marks.size - 2].level(),
        average_gap(run.marks),
      )
    }

    run.marks.push(mark)
  }

  run
}

pub spec fn average_gap(marks: [Mark]) -> Int {
  if marks.size < 2 { return 0 }
  (marks[marks.size - 1].level() - marks[0].level()).abs() / (marks.size - 1)
}

spec fn is_in_step(gap: Int, usual: Int) -> Bool { gap * 3 <= usual * 5 and usual * 3 <= gap * 5 }

// Only the nearest likely mark is tried, so that a pattern never skips one.
fn Pattern.next_mark(
  self,
  spare: [Mark],
  strokes: [Stroke],
  wobble: Int,
  may_step: fn(Mark, Mark) -> Bool,
) -> Mark? {
  proved require wobble <= 20 and run_upward(spare)
  claim if result is some(mark) {
    spare.has(mark)
      and @marks.last() is some(below)
      and is_next_in_column(below, mark)
      and (@marks.size == 1 or is_in_step(mark.level() - below.level(), average_gap(@marks)))
  }

  last = try @marks.last()
  above = within_a_step(last, spare)
  next = try above.first_where(
    mark => may_step(last, mark) and could_follow(last, mark, strokes, wobble)
  )
  if @marks.size > 1 and not @keeps_step(last, next, wobble) { return none }
  is_limb = above.any(mark => {
    last.is_joined_to(mark, strokes, wobble) and could_follow(last, mark, strokes, wobble)
  })

  if is_limb { none } else { next }
}

// Those of the marks, which run from the lowest up, that are at a height to come after `lower`.
fn within_a_step(lower: Mark, marks: [Mark]) -> [Mark] {
  proved require run_upward(marks)
  claim every mark in result {
    marks.has(mark) and 12 <= mark.level() - lower.level() <= 240
  }

  lowest = lower.middle() + max(narrowest_gap, lower.bounds.height() / 3)
  above = marks[marks.partition_point(mark => mark.middle() < lowest)..]
  prove every mark in above { mark.level() >= lowest }
  above[..above.partition_point(mark => mark.middle() <= lower.middle() + widest_gap)]
}

fn could_follow(lower: Mark, upper: Mark, strokes: [Stroke], wobble: Int) -> Bool {
  drift(lower, upper).abs() <= (upper.middle() - lower.middle()) / 2 + wobble
    and lower.looks_like(upper, strokes, wobble)
}

fn Pattern.keeps_step(self, last: Mark, next: Mark, wobble: Int) -> Bool {
  gap = next.middle() - last.middle()
  usual_drift = drift(@marks[0], last) / (@marks.size - 1)
  (gap - @pitch()).abs() * 5 <= max(gap, @pitch()) * 2
    and (drift(last, next) - usual_drift).abs() <= wobble * 2
}

pub fn drift(lower: Mark, upper: Mark) -> Int { upper.bounds.center().x - lower.bounds.center().x }

// The average height from one mark to the next.
pub fn Pattern.pitch(self) -> Int {
  claim result == average_gap(@marks)

  @bounds().height() / (@marks.size - 1)
}

// The box from the center of the lowest mark to that of the highest.
pub fn Pattern.bounds(self) -> Bounds {
  Bounds.around([@marks[0].bounds.center(), @marks[@marks.size - 1].bounds.center()])
}

// How many marks it takes for the colors to come round again, or 1 if they never do.
pub fn Pattern.color_cycle(self) -> Int {
  claim 1 <= result <= 3
  claim if @has_one_color() { result == 1 }

  inks = @marks.map(mark => mark.ink)
  for cycle in 1..min(4, inks.size) {
    if inks.starts_with(inks[cycle..]) { return cycle }
  }

  1
}
