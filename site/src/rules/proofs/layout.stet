// The arithmetic that spread_to's proof needs.
part of layout

// How many of the batches go to the first `done` gaps. The last few gaps get one more each.
spec fn dealt(batches: Int, gaps: Int, done: Int) -> Int {
  if gaps <= 0 {
    0
  } else {
    done * (batches / gaps) + max(0, done - gaps + batches % gaps)
  }
}

proof fn deals_all(batches: Int, gaps: Int, gap: Int) {
  require batches >= 0 and 0 <= gap < gaps
  claim dealt(batches, gaps, gap + 1) == dealt(batches, gaps, gap) + (batches + gap) / gaps
  claim 0 <= dealt(batches, gaps, gap) <= dealt(batches, gaps, gap + 1) <= batches
  claim dealt(batches, gaps, gaps) == batches
}

spec fn share(amount: Int, part: Int, whole: Int) -> Int {
  opaque
  if whole <= 0 { 0 } else { part * amount / whole }
}

proof fn shares_in_order(amount: Int, smaller: Int, larger: Int, whole: Int) {
  require 0 <= smaller <= larger <= whole and whole > 0

  spec more = share(amount, larger, whole) - share(amount, smaller, whole)
  claim is_between(0, more, amount)
  claim if whole + amount >= 0 { larger + more >= smaller } else { larger + more <= smaller }
  claim if larger == whole { share(amount, larger, whole) == amount }
}
