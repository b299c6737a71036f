// Finds the stripes, rungs and buttons in a figure: marks that look alike and are evenly spaced,
// one above another, along one part of it.
import ./geometry { Bounds }
import ./marks { Mark, find_marks }
import ./parts { Parts }
import ./stroke { Stroke }
import ./wobble { wobble_of }

const fewest_marks = 3
const narrowest_gap = 12
const widest_gap = 240
const tallest_mark = 120

// A shirt that's short enough to be a mark takes in its stripes, as a button does its holes. So
// whatever doesn't repeat is looked at again, for marks that are half as tall.
const mark_heights = [tallest_mark, 60, 30, 15]

// The marks run from the lowest up.
pub data Pattern { marks: List<Mark> }

pub fn find_patterns(strokes: [Stroke]) -> List<Pattern> {
  wobble = wobble_of(strokes, Bounds.around(strokes.flat_map(stroke => stroke.points)))
  var patterns = List<Pattern>(), spare = List.filled_by(strokes.size, i => i)
  for tallest in mark_heights {
    // Strokes that are each short enough may overlap to make a mark that isn't.
    marks = find_marks(strokes, spare, tallest).filter(mark => mark.bounds.height() <= tallest_mark)
    runs = find_runs(marks, strokes, wobble)
    if runs.is_empty() { continue }
    parts = Parts(left_over(spare, runs).map(i => strokes[i]), wobble)
    for run in runs { patterns.append(run.split_by_part(parts)) }
    spare = left_over(spare, patterns)
  }

  others = spare.map(i => strokes[i].bounds())
  for edit pattern in patterns {
    while pattern.marks.last() is some(top) and is_eye(top, others, wobble) { pattern.marks.pop() }
  }

  patterns.filter(pattern => pattern.marks.size >= fewest_marks)
}

// Those of the strokes that are in none of the patterns.
fn left_over(strokes: [Int], patterns: [Pattern]) -> List<Int> {
  taken = Set.of(patterns.flat_map(pattern => pattern.marks.flat_map(mark => mark.strokes)))
  strokes.filter(i => not taken.has(i))
}

// The stretches of a run that each have enough marks on one part of the figure.
fn Pattern.split_by_part(self, parts: Parts) -> List<Pattern> {
  var patterns = List<Pattern>(), first = 0
  while first < @marks.size {
    var next = first + fewest_marks - 1
    while next < @marks.size and parts.has_on_one(@marks[first..=next]) { next += 1 }
    if next - first < fewest_marks {
      first += 1
    } else {
      patterns.push(Pattern { marks: @marks[first..next] })
      first = next
    }
  }

  patterns
}

// An eye may be in step with a nose and a mouth. What gives it away is the other eye, which is left
// over beside it, in the same squat shape.
fn is_eye(mark: Mark, others: [Bounds], wobble: Int) -> Bool {
  heads = others.filter(head => head.is_squat() and head.encloses(mark.bounds))
  others.any(twin => {
    (twin.center().y - mark.middle()).abs() <= wobble
      and mark.has_size_of(twin, wobble)
      and heads.any(head => head != twin and head.encloses(twin))
  })
}

// A run is marks that look alike and are evenly spaced, whatever they're on.
fn find_runs(take spare: List<Mark>, strokes: [Stroke], wobble: Int) -> List<Pattern> {
  var runs = List<Pattern>()
  while not spare.is_empty() {
    var run = Pattern { marks: [spare.remove(0)] }
    while run.next_mark(spare, strokes, wobble) is some(mark) { run.marks.push(mark) }
    if run.marks.size < fewest_marks { continue }
    spare.retain(mark => not run.marks.has(mark))
    runs.push(run)
  }

  runs
}

// Only the nearest likely mark is tried, so that a pattern never skips one.
fn Pattern.next_mark(self, spare: [Mark], strokes: [Stroke], wobble: Int) -> Mark? {
  last = try @marks.last()
  above = within_a_step(last, spare)
  next = try above.first_where(mark => could_follow(last, mark, strokes, wobble))
  if @marks.size > 1 and not @keeps_step(last, next, wobble) { return none }
  is_limb = above.any(mark => {
    last.is_joined_to(mark, strokes, wobble) and could_follow(last, mark, strokes, wobble)
  })

  if is_limb { none } else { next }
}

// Those of the marks, which run from the lowest up, that are at a height to come after `lower`.
fn within_a_step(lower: Mark, marks: [Mark]) -> [Mark] {
  lowest = lower.middle() + max(narrowest_gap, lower.bounds.height() / 3)
  above = marks[marks.partition_point(mark => mark.middle() < lowest)..]
  above[..above.partition_point(mark => mark.middle() <= lower.middle() + widest_gap)]
}

fn could_follow(lower: Mark, upper: Mark, strokes: [Stroke], wobble: Int) -> Bool {
  drift(lower, upper).abs() <= (upper.middle() - lower.middle()) / 2 + wobble
    and lower.looks_like(upper, strokes, wobble)
}

fn Pattern.keeps_step(self, last: Mark, next: Mark, wobble: Int) -> Bool {
  gap = next.middle() - last.middle()
  usual_drift = drift(@marks[0], last) / (@marks.size - 1)
  (gap - @pitch()).abs() * 5 <= max(gap, @pitch()) * 2
    and (drift(last, next) - usual_drift).abs() <= wobble * 2
}

fn drift(lower: Mark, upper: Mark) -> Int { upper.bounds.center().x - lower.bounds.center().x }

// The average height from one mark to the next.
pub fn Pattern.pitch(self) -> Int { @bounds().height() / (@marks.size - 1) }

// The box from the center of the lowest mark to that of the highest.
pub fn Pattern.bounds(self) -> Bounds {
  Bounds.around([@marks[0].bounds.center(), @marks[@marks.size - 1].bounds.center()])
}

// How many marks it takes for the colors to come round again, or 1 if they never do.
pub fn Pattern.color_cycle(self) -> Int {
  inks = @marks.map(mark => mark.ink)
  for cycle in 1..min(4, inks.size) {
    if inks.starts_with(inks[cycle..]) { return cycle }
  }

  1
}
