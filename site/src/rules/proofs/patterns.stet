// What the proofs about patterns share.
part of patterns

pub spec fn use_only(patterns: [Pattern], marks: [Mark]) -> Bool {
  every pattern in patterns {
    every mark in pattern.marks { marks.has(mark) }
  }
}

proof fn spaced_marks_climb(marks: [Mark]) {
  require are_evenly_spaced(marks)
  claim every j in 0..marks.size {
    every i in 0..=j { marks[j].level() - marks[i].level() >= 12 * (j - i) }
  }
}
