// Finds the patterns in a figure. Its strokes are made into marks, and those that are evenly spaced
// are candidates. As much of a candidate as lies along one part of the figure is kept, unless it's
// an eye.
import ./geometry { Bounds }
import ./hollows { find_hollows }
import ./marks { Mark, find_marks, has_no_repeats, share_no_stroke, whole_mark_has_all_inside }
import ./parts { Parts }
import ./patterns {
  Pattern, are_evenly_spaced, are_patterns_of, are_separate_patterns, fewest_marks, use_only,
}
import ./spacing { find_evenly_spaced }
import ./stroke { Stroke }
import ./wobble { wobble_of }

part proofs/pattern_search

const tallest_mark = 120

// A shirt that's short enough to be a mark takes in its stripes, as a button does its holes. So
// whatever doesn't repeat is looked at again, for marks that are half as tall.
const mark_heights = [tallest_mark, 60, 30, 15]

pub fn find_patterns(strokes: [Stroke]) -> List<Pattern> {
  claim are_patterns_of(result, strokes)

  wobble = wobble_of(strokes, Bounds.around(strokes.flat_map(stroke => stroke.points)))
  hollows = find_hollows(strokes, wobble)
  var patterns = List<Pattern>(), spare = List.filled_by(strokes.size, i => i)
  for tallest in mark_heights {
    invariant are_patterns_of(patterns, strokes)
    invariant has_no_repeats(spare) and are_left_over(spare, patterns)

    // Strokes that are each short enough may overlap to make a mark that isn't.
    marks = find_marks(strokes, spare, hollows, tallest)
      .filter(mark => mark.bounds.height() <= tallest_mark and mark.is_whole(hollows))
    prove every mark in marks { mark.has_all_inside(strokes) } by {
      whole_mark_has_all_inside(mark, hollows, strokes)
    }

    candidates = find_evenly_spaced(marks, strokes, wobble)
    if candidates.is_empty() { continue }
    parts = Parts(strokes, left_over(spare, candidates), hollows, tallest, wobble)
    found = split_by_part(candidates, parts)
    prove every one in found {
      every mark in one.marks {
        every i in mark.strokes { spare.has(i) }
      }
    }

    prove every one in found {
      every other in patterns { one.shares_no_stroke(other) }
    }

    proof appending_keeps_patterns(patterns, found)
    patterns.append(found)
    spare = left_over(spare, patterns)
  }

  without_eyes(patterns, strokes, spare, wobble)
}

// Those of the strokes that are in none of the patterns.
fn left_over(strokes: [Int], patterns: [Pattern]) -> List<Int> {
  claim are_left_over(result, patterns)
  claim if has_no_repeats(strokes) { has_no_repeats(result) }

  taken = Set.of(patterns.flat_map(pattern => pattern.marks.flat_map(mark => mark.strokes)))
  strokes.filter(i => not taken.has(i))
}

fn split_by_part(candidates: [Pattern], parts: Parts) -> List<Pattern> {
  proved require are_separate_patterns(candidates)
  claim are_separate_patterns(result) and come_from(result, candidates)

  var patterns = List<Pattern>()
  for at, candidate in candidates {
    invariant are_separate_patterns(patterns) and come_from(patterns, candidates[..at])

    patterns.append(patterns_among(candidate.marks, parts))
  }

  patterns
}

// Makes a pattern wherever enough of a candidate's marks in a row are on one part of the figure.
fn patterns_among(marks: [Mark], parts: Parts) -> List<Pattern> {
  proved require are_evenly_spaced(marks) and share_no_stroke(marks)
  claim are_separate_patterns(result) and use_only(result, marks)

  var patterns = List<Pattern>(), first = 0
  while first < marks.size {
    invariant 0 <= first <= marks.size
    invariant are_separate_patterns(patterns) and use_only(patterns, marks[..first])

    var next = first + fewest_marks - 1
    while next < marks.size and parts.has_on_one(marks[first..=next]) { next += 1 }
    if next - first < fewest_marks {
      first += 1
    } else {
      patterns.push(Pattern { marks: marks[first..next] })
      first = next
    }
  }

  patterns
}

fn without_eyes(
  patterns: [Pattern],
  strokes: [Stroke],
  spare: [Int],
  wobble: Int,
) -> List<Pattern> {
  proved require are_separate_patterns(patterns)
  claim are_separate_patterns(result) and come_from(result, patterns)

  others = spare.map(i => strokes[i].bounds())
  var kept = List<Pattern>()
  for at, pattern in patterns {
    invariant are_separate_patterns(kept) and come_from(kept, patterns[..at])

    top = pattern.marks.find_last_where(mark => not is_eye(mark, others, wobble)) else continue
    if top + 1 >= fewest_marks { kept.push(Pattern { marks: pattern.marks[..=top] }) }
  }

  kept
}

// An eye may be in step with a nose and a mouth. What gives it away is the other eye, which is left
// over beside it, in the same squat shape.
fn is_eye(mark: Mark, others: [Bounds], wobble: Int) -> Bool {
  heads = others.filter(head => head.is_squat() and head.encloses(mark.bounds))
  others.any(twin => {
    (twin.center().y - mark.middle()).abs() <= wobble
      and mark.has_size_of(twin, wobble)
      and heads.any(head => head != twin and head.encloses(twin))
  })
}
