// What the steps of the search keep track of, and the lemmas about columns of marks.
part of patterns

spec fn use_only(patterns: [Pattern], marks: [Mark]) -> Bool {
  every pattern in patterns {
    every mark in pattern.marks { marks.has(mark) }
  }
}

spec fn are_left_over(strokes: [Int], patterns: [Pattern]) -> Bool {
  every pattern in patterns {
    every mark in pattern.marks {
      every i in strokes { not mark.strokes.has(i) }
    }
  }
}

spec fn come_from(patterns: [Pattern], runs: [Pattern]) -> Bool {
  every pattern in patterns {
    every mark in pattern.marks {
      any run in runs { run.marks.has(mark) }
    }
  }
}

proof fn column_climbs(marks: [Mark]) {
  require is_column(marks)
  claim every j in 0..marks.size {
    every i in 0..=j { marks[j].level() - marks[i].level() >= 12 * (j - i) }
  }
}

proof fn appending_keeps_columns(patterns: [Pattern], more: [Pattern]) {
  require are_separate_columns(patterns) and are_separate_columns(more)
  require every one in more {
    every other in patterns { one.shares_no_stroke(other) }
  }

  claim are_separate_columns(patterns + more)
}
