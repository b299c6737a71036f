// Finds the stripes, rungs and buttons in a figure: marks that look alike and are evenly spaced,
// one above another.
import ./geometry { Bounds }
import ./marks { Mark, find_marks, wobble }
import ./stroke { Stroke }

const fewest_marks = 3
const narrowest_gap = 12
const widest_gap = 240

// The marks run from the lowest up.
pub data Pattern { marks: List<Mark> }

pub fn find_patterns(strokes: [Stroke]) -> List<Pattern> {
  var spare = find_marks(strokes)
  var patterns = List<Pattern>()
  while not spare.is_empty() {
    var pattern = Pattern { marks: [spare.remove(0)] }
    while pattern.next_mark(spare) is some(mark) { pattern.marks.push(mark) }
    if pattern.marks.size < fewest_marks { continue }
    spare.retain(mark => not pattern.marks.has(mark))
    patterns.push(pattern)
  }

  patterns
}

// Only the nearest likely mark is tried, so that a pattern never skips one.
fn Pattern.next_mark(self, spare: [Mark]) -> Mark? {
  last = try @marks.last()
  next = try spare.first_where(mark => could_follow(last, mark))
  if @marks.size == 1 or @keeps_step(last, next) { next } else { none }
}

fn could_follow(lower: Mark, upper: Mark) -> Bool {
  gap = upper.middle() - lower.middle()
  max(narrowest_gap, lower.bounds.height() / 3) <= gap <= widest_gap
    and drift(lower, upper).abs() <= gap / 2 + wobble
    and lower.looks_like(upper)
}

fn Pattern.keeps_step(self, last: Mark, next: Mark) -> Bool {
  gap = next.middle() - last.middle()
  usual_drift = drift(@marks[0], last) / (@marks.size - 1)
  (gap - @pitch()).abs() * 5 <= max(gap, @pitch()) * 2
    and (drift(last, next) - usual_drift).abs() <= wobble * 2
}

fn drift(lower: Mark, upper: Mark) -> Int { upper.bounds.center().x - lower.bounds.center().x }

// The average height from one mark to the next.
pub fn Pattern.pitch(self) -> Int { @bounds().height() / (@marks.size - 1) }

// The box from the center of the lowest mark to that of the highest.
pub fn Pattern.bounds(self) -> Bounds {
  Bounds.around([@marks[0].bounds.center(), @marks[@marks.size - 1].bounds.center()])
}

// How many marks it takes for the colors to come round again, or 1 if they never do.
pub fn Pattern.color_cycle(self) -> Int {
  inks = @marks.map(mark => mark.ink)
  for cycle in 1..min(4, inks.size) {
    if inks.starts_with(inks[cycle..]) { return cycle }
  }

  1
}
