// Works out where a pattern's marks go as their figure grows, and where copies fit between them.
import ./geometry { Bounds, Point }
import ./growth { Growth }
import ./patterns { Pattern, average_gap }

part proofs/layout

// Marks are only squeezed to make room for another while this much is left between them.
const clearance = 12

// One more of the pattern's mark at position `source`, moved from where that was drawn into the gap
// above the mark at position `gap`.
pub data Placement { source: Int, gap: Int, dx: Int, dy: Int }

// lifts[i] is how far the pattern's mark i rises.
pub data Layout { lifts: List<Int>, copies: List<Placement> = [] }

pub spec fn Layout.is_as_drawn(self) -> Bool {
  @copies.is_empty() and every lift in @lifts { lift == 0 }
}

pub spec fn Layout.suits(self, pattern: Pattern, growth: Growth) -> Bool {
  @lifts.size == pattern.marks.size
    and @keeps_marks_in_place(pattern, growth)
    and @fills_gaps(pattern)
}

// A mark that crosses firm slices rises with the highest of them. Any other rises with one of its
// slices, or else stays between the marks on either side of it.
pub spec fn Layout.keeps_marks_in_place(self, pattern: Pattern, growth: Growth) -> Bool {
  @lifts.size <= pattern.marks.size and every i, lift in @lifts {
    own = pattern.marks[i].bounds
    rises_with_firm_slice(own, lift, growth)
      and (rises_with_a_slice(own, lift, growth) or @is_between_neighbors(pattern, i))
  }
}

pub spec fn rises_with_firm_slice(area: Bounds, lift: Int, growth: Growth) -> Bool {
  every y in area.bottom..=area.top {
    if growth.is_highest_firm(y, area.top) { lift == growth.lift(y) }
  }
}

pub spec fn rises_with_a_slice(area: Bounds, lift: Int, growth: Growth) -> Bool {
  any y in area.bottom..=area.top { lift == growth.lift(y) }
}

spec fn Layout.is_between_neighbors(self, pattern: Pattern, i: Int) -> Bool {
  0 < i < @lifts.size - 1
    and is_between(@level(pattern, i - 1), @level(pattern, i), @level(pattern, i + 1))
}

// Every copy is in a gap, and each gap has as many as it has opened up room for.
pub spec fn Layout.fills_gaps(self, pattern: Pattern) -> Bool {
  (every added in @copies { @has_in_gap(pattern, added) }) and every gap in 0..@lifts.size - 1 {
    is_filled(pattern, @lifts[gap + 1] - @lifts[gap], @copies.count(added => added.gap == gap))
  }
}

spec fn Layout.has_in_gap(self, pattern: Pattern, added: Placement) -> Bool {
  0 <= added.gap < @lifts.size - 1
    and pattern.marks.get(added.source) is some(mark)
    and is_between(
      @level(pattern, added.gap),
      mark.level() + added.dy,
      @level(pattern, added.gap + 1),
    )
}

// Whether `count` is the number of usual gaps in `room`, rounded up or down. Where colors take
// turns, it may be rounded to a multiple of two or three.
pub spec fn is_filled(pattern: Pattern, room: Int, count: Int) -> Bool {
  usual = average_gap(pattern.marks)
  slack = if pattern.has_one_color() { usual } else { usual * 3 }
  room < count * usual + slack and (count == 0 or room > count * usual - slack)
}

// The height that mark i is shown at.
spec fn Layout.level(self, pattern: Pattern, i: Int) -> Int {
  if pattern.marks.get(i) is some(mark) and @lifts.get(i) is some(lift) {
    mark.level() + lift
  } else {
    0
  }
}

spec fn is_between(one: Int, middle: Int, other: Int) -> Bool {
  one <= middle <= other or other <= middle <= one
}

// Some marks are pinned to the drawing, and the rest spread out between those.
pub fn arrange(pattern: Pattern, growth: Growth) -> Layout {
  proved require pattern.is_spaced_out()
  claim result.suits(pattern, growth)
  claim if growth.pull == 0 { result.is_as_drawn() }

  var layout = Layout { lifts: [pinned_lift(pattern, 0, growth)] }
  for i in 1..pattern.marks.size {
    invariant 1 <= layout.lifts.size <= i and (i < pattern.marks.size or layout.lifts.size == i)
    invariant layout.keeps_marks_in_place(pattern, growth) and layout.fills_gaps(pattern)
    invariant every loose in layout.lifts.size..i {
      not crosses_firm_slice(pattern.marks[loose].bounds, growth)
    }

    if is_pinned(pattern, i, growth) {
      layout.spread_to(pattern, i, pinned_lift(pattern, i, growth))
    }
  }

  layout
}

spec fn crosses_firm_slice(area: Bounds, growth: Growth) -> Bool {
  any y in area.bottom..=area.top { growth.is_firm(y) }
}

// A mark that's beside some detail has to stay beside it, and the top one stays at the top.
fn is_pinned(pattern: Pattern, i: Int, growth: Growth) -> Bool {
  claim if i == pattern.marks.size - 1 { result }
  claim if pattern.marks.get(i) is some(mark) and crosses_firm_slice(mark.bounds, growth) { result }

  above = pattern.marks.get(i + 1) else return true
  own = pattern.marks[i].bounds
  bottom = min(own.bottom, pattern.marks[i - 1].bounds.top)
  growth.highest_firm(bottom, max(own.top, above.bounds.bottom - 1)) is not none
}

fn pinned_lift(pattern: Pattern, i: Int, growth: Growth) -> Int {
  proved require pattern.is_spaced_out()
  claim rises_with_firm_slice(pattern.marks[i].bounds, result, growth)
  claim rises_with_a_slice(pattern.marks[i].bounds, result, growth)

  mark = pattern.marks[i]
  growth.lift(growth.highest_firm(mark.bounds.bottom, mark.bounds.top) else mark.middle())
}

// Lays out the marks up to the pinned one at position `last`, which rises by `last_lift`. Their
// spacing is scaled and not evened out, so they still look drawn by hand.
fn Layout.spread_to(edit self, pattern: Pattern, last: Int, last_lift: Int) {
  proved require pattern.is_spaced_out() and 1 <= @lifts.size <= last < pattern.marks.size
  proved require @fills_gaps(pattern)
  claim @lifts.size == last + 1 and @lifts.starts_with(old @lifts) and @lifts[last] == last_lift
  claim every i in (old @lifts).size..last { @is_between_neighbors(pattern, i) }
  claim @fills_gaps(pattern)
  claim if last_lift == 0 and (old self).is_as_drawn() { @is_as_drawn() }

  first = @lifts.size - 1
  first_lift = @lifts[first]
  gaps = last - first
  length = pattern.marks[last].middle() - pattern.marks[first].middle()
  extra = last_lift - first_lift
  cycle = pattern.color_cycle()
  batches = if extra > 0 { batches_that_fit(pattern, gaps, length, extra) } else { 0 }
  needed = batches * cycle * pattern.pitch()
  var made_room = 0
  spec is_at_rest = last_lift == 0 and @is_as_drawn()
  spec batch_height = cycle * average_gap(pattern.marks)
  spec var placed = 0
  spec var last_offset = 0
  prove length > 0 and batch_height > 0 and needed == batches * batch_height and needed >= 0
  prove extra - needed < batch_height and (batches == 0 or needed - extra < batch_height)
  for gap in 0..gaps {
    invariant if is_at_rest { made_room == 0 and @is_as_drawn() }
    invariant @lifts.size == first + gap + 1 and @lifts.starts_with(old @lifts)
    invariant @fills_gaps(pattern)
    invariant placed == dealt(batches, gaps, gap) and made_room == placed * batch_height
    invariant last_offset
      == pattern.marks[first + gap].level() - pattern.marks[first].level() + made_room
    invariant @lifts[first + gap]
      == first_lift + made_room + share(extra - needed, last_offset, length + needed)
    invariant gap < gaps or @lifts[last] == last_lift
    invariant every i in first..first + gap {
      if length + extra >= 0 {
        @level(pattern, i) <= @level(pattern, i + 1)
      } else {
        @level(pattern, i) >= @level(pattern, i + 1)
      }
    }

    count = (batches + gap) / gaps * cycle
    proof deals_all(batches, gaps, gap)
    spec placed += (batches + gap) / gaps
    spec added_room = count * average_gap(pattern.marks)
    prove count >= 0 and added_room >= 0 and (batches > 0 or count == 0)
    made_room += count * pattern.pitch()
    prove made_room == placed * batch_height
    prove made_room <= needed
    offset = pattern.marks[first + gap + 1].middle() - pattern.marks[first].middle() + made_room
    proof shares_in_order(extra - needed, last_offset, offset, length + needed)
    lift = first_lift + made_room + offset * (extra - needed) / (length + needed)
    prove lift == first_lift + made_room + share(extra - needed, offset, length + needed)
    @add_mark(pattern, lift, count)
    spec last_offset = offset
  }
}

// Lays out the next mark, with `count` copies in the gap below it.
fn Layout.add_mark(edit self, pattern: Pattern, lift: Int, count: Int) {
  proved require 1 <= @lifts.size < pattern.marks.size and @fills_gaps(pattern)
  proved require is_filled(pattern, lift - @lifts[@lifts.size - 1], count)
  claim @lifts == old @lifts + [lift] and @copies.size == (old @copies).size + count
  claim @fills_gaps(pattern)

  @lifts.push(lift)
  added = List.filled_by(count, i => place_copy(pattern, @lifts, i + 1, count + 1))
  spec newest = @lifts.size - 2

  prove @copies.count(it => it.gap == newest) == 0
  @copies.append(added)
}

// Copies come in batches that have one of each color, so that the colors go on taking turns.
fn batches_that_fit(pattern: Pattern, gaps: Int, length: Int, extra: Int) -> Int {
  proved require extra > 0 and pattern.is_spaced_out()
  claim result >= 0
  claim (result * pattern.color_cycle() * pattern.pitch() - extra).abs()
    < pattern.color_cycle() * pattern.pitch()

  cycle = pattern.color_cycle()
  batch_height = cycle * pattern.pitch()
  nearest = (extra + batch_height / 2) / batch_height
  spacing = (length + extra) / (gaps + nearest * cycle)
  is_roomy = spacing * 3 >= pattern.pitch() * 2
    and pattern.marks.all(mark => mark.bounds.height() + clearance <= spacing)
  if is_roomy { nearest } else { extra / batch_height }
}

// Places a copy `step` of `steps` along the way between the last two marks that have been laid out.
// It's a copy of the nearest mark of the right color, which suits a dress that narrows.
fn place_copy(pattern: Pattern, lifts: [Int], step: Int, steps: Int) -> Placement {
  proved require 0 < step < steps
  claim result.gap == lifts.size - 2
    and pattern.marks.get(result.source) is some(mark)
    and is_between(
      pattern.marks[result.gap].level() + lifts[result.gap],
      mark.level() + result.dy,
      pattern.marks[result.gap + 1].level() + lifts[result.gap + 1],
    )

  lower = lifts.size - 2
  from = lifted_center(pattern, lifts, lower)
  target = from.toward(lifted_center(pattern, lifts, lower + 1), step, steps)
  cycle = pattern.color_cycle()
  suitable =
    List.filled_by(pattern.marks.size, i => i).filter(i => i % cycle == (lower + step) % cycle)
  source = suitable.min_by(i => ((i - lower) * steps - step).abs())
    else panic("a pattern has a mark of each color in its cycle")
  drawn = pattern.marks[source].bounds.center()
  Placement { source, gap: lower, dx: target.x - drawn.x, dy: target.y - drawn.y }
}

fn lifted_center(pattern: Pattern, lifts: [Int], i: Int) -> Point {
  center = pattern.marks[i].bounds.center()
  Point(center.x, center.y + lifts[i])
}
