// Works out where a pattern's marks go as their figure grows, and where copies fit between them.
import ./geometry { Point }
import ./growth { Growth }
import ./patterns { Pattern }

// Marks are only squeezed to make room for another while this much is left between them.
const clearance = 12

// One more of the pattern's mark at position `source`, moved from where that was drawn.
pub data Placement { source: Int, dx: Int, dy: Int }

// lifts[i] is how far the pattern's mark i rises.
pub data Layout { lifts: List<Int>, copies: List<Placement> = [] }

spec fn Layout.is_as_drawn(self) -> Bool {
  @copies.is_empty() and every lift in @lifts { lift == 0 }
}

// Some marks are pinned to the drawing, and the rest spread out between those.
pub fn arrange(pattern: Pattern, growth: Growth) -> Layout {
  claim if growth.pull == 0 { result.is_as_drawn() }

  var layout = Layout { lifts: [pinned_lift(pattern, 0, growth)] }
  for i in 1..pattern.marks.size {
    if is_pinned(pattern, i, growth) {
      layout.spread_to(pattern, i, pinned_lift(pattern, i, growth))
    }
  }

  layout
}

// A mark that's beside some detail has to stay beside it, and the top one stays at the top.
fn is_pinned(pattern: Pattern, i: Int, growth: Growth) -> Bool {
  above = pattern.marks.get(i + 1) else return true
  own = pattern.marks[i].bounds
  bottom = min(own.bottom, pattern.marks[i - 1].bounds.top)
  growth.highest_firm(bottom, max(own.top, above.bounds.bottom - 1)) is not none
}

fn pinned_lift(pattern: Pattern, i: Int, growth: Growth) -> Int {
  mark = pattern.marks[i]
  growth.lift(growth.highest_firm(mark.bounds.bottom, mark.bounds.top) else mark.middle())
}

// Lays out the marks up to the pinned one at position `last`, which rises by `last_lift`. Their
// spacing is scaled and not evened out, so they still look drawn by hand.
fn Layout.spread_to(edit self, pattern: Pattern, last: Int, last_lift: Int) {
  claim if last_lift == 0 and (old self).is_as_drawn() { @is_as_drawn() }

  first = @lifts.size - 1
  first_lift = @lifts[first]
  gaps = last - first
  length = pattern.marks[last].middle() - pattern.marks[first].middle()
  extra = last_lift - first_lift
  cycle = pattern.color_cycle()
  batches = if extra > 0 { batches_that_fit(pattern, gaps, length, extra) } else { 0 }
  needed = batches * cycle * pattern.pitch()
  var made_room = 0
  spec is_at_rest = last_lift == 0 and @is_as_drawn()
  for gap in 0..gaps {
    invariant if is_at_rest { made_room == 0 and @is_as_drawn() }

    count = (batches + gap) / gaps * cycle
    made_room += count * pattern.pitch()
    offset = pattern.marks[first + gap + 1].middle() - pattern.marks[first].middle() + made_room
    @lifts.push(first_lift + made_room + offset * (extra - needed) / (length + needed))
    @copies.append(List.filled_by(count, i => place_copy(pattern, @lifts, i + 1, count + 1)))
  }
}

// Copies come in batches that have one of each color, so that the colors go on taking turns.
fn batches_that_fit(pattern: Pattern, gaps: Int, length: Int, extra: Int) -> Int {
  cycle = pattern.color_cycle()
  batch_height = cycle * pattern.pitch()
  nearest = (extra + batch_height / 2) / batch_height
  spacing = (length + extra) / (gaps + nearest * cycle)
  is_roomy = spacing * 3 >= pattern.pitch() * 2
    and pattern.marks.all(mark => mark.bounds.height() + clearance <= spacing)
  if is_roomy { nearest } else { extra / batch_height }
}

// Places a copy `step` of `steps` along the way between the last two marks that have been laid out.
// It's a copy of the nearest mark of the right color, which suits a dress that narrows.
fn place_copy(pattern: Pattern, lifts: [Int], step: Int, steps: Int) -> Placement {
  lower = lifts.size - 2
  from = lifted_center(pattern, lifts, lower)
  target = from.toward(lifted_center(pattern, lifts, lower + 1), step, steps)
  cycle = pattern.color_cycle()
  suitable =
    List.filled_by(pattern.marks.size, i => i).filter(i => i % cycle == (lower + step) % cycle)
  source = suitable.min_by(i => ((i - lower) * steps - step).abs())
    else panic("a pattern has a mark of each color in its cycle")
  drawn = pattern.marks[source].bounds.center()
  Placement { source, dx: target.x - drawn.x, dy: target.y - drawn.y }
}

fn lifted_center(pattern: Pattern, lifts: [Int], i: Int) -> Point {
  center = pattern.marks[i].bounds.center()
  Point(center.x, center.y + lifts[i])
}
