// What the steps of the search keep track of.
part of pattern_search

spec fn are_left_over(strokes: [Int], patterns: [Pattern]) -> Bool {
  every pattern in patterns {
    every mark in pattern.marks {
      every i in strokes { not mark.strokes.has(i) }
    }
  }
}

spec fn come_from(patterns: [Pattern], sources: [Pattern]) -> Bool {
  every pattern in patterns {
    every mark in pattern.marks {
      any source in sources { source.marks.has(mark) }
    }
  }
}

proof fn appending_keeps_patterns(patterns: [Pattern], more: [Pattern]) {
  require are_separate_patterns(patterns) and are_separate_patterns(more)
  require every one in more {
    every other in patterns { one.shares_no_stroke(other) }
  }

  claim are_separate_patterns(patterns + more)
}
