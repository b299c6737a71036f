// What a pattern is, such as a shirt's stripes or a ladder's rungs: marks that look alike and are
// evenly spaced, one above another. pattern_search.stet finds them.
import ./geometry { Bounds }
import ./marks { Mark, share_no_stroke }
import ./stroke { Stroke }

part proofs/patterns

pub const fewest_marks = 3

// The marks go from the lowest up.
pub data Pattern { marks: List<Mark> }

// The numbers in these specs are the README's, at 3 units to a centimeter.
// They're written out so that changing a constant of the search can't change the rule.
pub spec fn are_patterns_of(patterns: [Pattern], drawn: [Stroke]) -> Bool {
  are_separate_patterns(patterns) and every pattern in patterns {
    every mark in pattern.marks { is_small_mark(mark, drawn) and mark.has_all_inside(drawn) }
  }
}

// Each has three or more marks, and no stroke is in two marks.
pub spec fn are_separate_patterns(patterns: [Pattern]) -> Bool {
  (every pattern in patterns {
    pattern.marks.size >= 3 and are_evenly_spaced(pattern.marks) and share_no_stroke(pattern.marks)
  })
    and every i, one in patterns {
      every j, other in patterns { i == j or one.shares_no_stroke(other) }
    }
}

spec fn is_small_mark(mark: Mark, drawn: [Stroke]) -> Bool {
  mark.is_made_of(drawn) and mark.bounds.top - mark.bounds.bottom <= 120
}

// Each mark follows the one below, and no gap is over 25/9 of the one next to it.
pub spec fn are_evenly_spaced(marks: [Mark]) -> Bool {
  (every i in 1..marks.size { comes_next(marks[i - 1], marks[i]) }) and every i in 2..marks.size {
    below = marks[i - 1].level() - marks[i - 2].level()
    above = marks[i].level() - marks[i - 1].level()
    above * 9 <= below * 25 and below * 9 <= above * 25
  }
}

// The upper one is from 4 cm to 80 cm higher, not far to one side, and of about the same size.
pub spec fn comes_next(lower: Mark, upper: Mark) -> Bool {
  (a, b) = (lower.bounds, upper.bounds)
  gap = upper.level() - lower.level()
  aside = (b.left + (b.right - b.left) / 2) - (a.left + (a.right - a.left) / 2)
  12 <= gap <= 240
    and aside.abs() <= gap / 2 + 20
    and are_about_equal(a.right - a.left, b.right - b.left)
    and are_about_equal(a.top - a.bottom, b.top - b.bottom)
}

spec fn are_about_equal(a: Int, b: Int) -> Bool { a <= b * 3 / 2 + 20 and b <= a * 3 / 2 + 20 }

pub spec fn Pattern.shares_no_stroke(self, other: Pattern) -> Bool {
  every own in @marks {
    every mark in other.marks { own.shares_no_stroke(mark) }
  }
}

// This much of the rule is all that it takes to lay a pattern out.
pub spec fn Pattern.is_spaced_out(self) -> Bool {
  average_gap(@marks) >= 12
    and (every mark in @marks { mark.bounds.bottom <= mark.bounds.top })
    and every j in 0..@marks.size {
      every i in 0..j { @marks[i].level() < @marks[j].level() }
    }
}

pub proof fn patterns_are_spaced_out(patterns: [Pattern], drawn: [Stroke]) {
  require are_patterns_of(patterns, drawn)
  claim every pattern in patterns { pattern.is_spaced_out() } by {
    spaced_marks_climb(pattern.marks)
  }
}

pub spec fn Pattern.has_one_color(self) -> Bool {
  every mark in @marks { mark.ink == @marks[0].ink }
}

pub spec fn average_gap(marks: [Mark]) -> Int {
  if marks.size < 2 { return 0 }
  (marks[marks.size - 1].level() - marks[0].level()).abs() / (marks.size - 1)
}

// The average height from one mark to the next.
pub fn Pattern.pitch(self) -> Int {
  claim result == average_gap(@marks)

  @bounds().height() / (@marks.size - 1)
}

// The box from the center of the lowest mark to that of the highest.
pub fn Pattern.bounds(self) -> Bounds {
  Bounds.around([@marks[0].bounds.center(), @marks[@marks.size - 1].bounds.center()])
}

// How many marks it takes for the colors to come round again, or 1 if they never do.
pub fn Pattern.color_cycle(self) -> Int {
  claim 1 <= result <= 3
  claim if @has_one_color() { result == 1 }

  inks = @marks.map(mark => mark.ink)
  for cycle in 1..min(4, inks.size) {
    if inks.starts_with(inks[cycle..]) { return cycle }
  }

  1
}
