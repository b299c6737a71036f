// Shares out a figure's extra height among its slices.
import ./slices { Kind, Slices }

pub const max_pull = 2400

// How much taller a figure is than it was drawn.
pub type Pull = Int where 0 <= it <= max_pull

// gives[i] says whether slice i stretches. lifts[i] is how far its lower edge rises, and
// lifts[i + 1] its upper edge.
pub type Growth {
  pub readonly pull: Pull,
  pub readonly bottom: Int,
  pub readonly gives: List<Bool>,
  pub readonly lifts: List<Int>,
}
  claim @lifts.size == @gives.size + 1 and @lifts[@gives.size] == @pull
  claim every lift in @lifts { 0 <= lift <= @pull }
  // No slice is ever squashed, and one that doesn't give keeps its thickness.
  claim every i in 0..@gives.size {
    if @gives[i] { @lifts[i] <= @lifts[i + 1] } else { @lifts[i] == @lifts[i + 1] }
  }
  // The feet stay on the ground, unless there's nothing to stretch.
  claim if @gives.has(true) { @lifts[0] == 0 }

// Only the plainest slices below `ceiling` stretch. If there are none that may, the figure is
// lifted whole.
pub fn Growth.new(slices: Slices, ceiling: Int, pull: Pull) -> Growth {
  claim result.pull == pull and result.bottom == slices.bottom
  claim result.gives.size == slices.kinds.size
  claim every i, kind in slices.kinds {
    result.gives[i]
      == (kind.is_as_plain_as(busiest_to_stretch(slices, ceiling)) and slices.bottom + i < ceiling)
  }

  claim result.stretches_only(busiest_to_stretch(slices, ceiling), slices)
  claim every y: Int {
    if y >= ceiling { result.lift(y) == pull }
  }

  busiest = busiest_to_stretch(slices, ceiling)
  gives = List.filled_by(slices.kinds.size, i => {
    slices.kinds[i].is_as_plain_as(busiest) and slices.bottom + i < ceiling
  })

  Growth { pull, bottom: slices.bottom, lifts: share_out(pull, gives), gives }
}

// A plainer slice above the ceiling can't stretch, so it doesn't count. But it does spare detail.
pub fn busiest_to_stretch(slices: Slices, ceiling: Int) -> Kind {
  claim (result == :detail) == (plainest(slices.kinds) == :detail)
  claim if ceiling >= slices.bottom + slices.kinds.size { result == plainest(slices.kinds) }

  below = slices.kinds[..ceiling.saturating_sub(slices.bottom).clamp(0, slices.kinds.size)]
  own = plainest(slices.kinds)
  if own == :detail or below.all(kind => kind == :detail) { return own }
  if plainest(below) == :detail { :sliver } else { plainest(below) }
}

// Slivers count as detail here.
pub fn plainest(kinds: [Kind]) -> Kind {
  if kinds.has(:plain) {
    :plain
  } else if kinds.has(:light_detail) {
    :light_detail
  } else {
    :detail
  }
}

fn share_out(pull: Pull, gives: [Bool]) -> List<Int> {
  total = gives.count(it => it)
  if total == 0 { return List.filled(gives.size + 1, pull) }

  var lifts: List<Int> = [0], passed = 0
  for does_give in gives {
    if does_give { passed += 1 }
    lifts.push(pull * passed / total)
  }

  lifts
}

// The edge between slices that's at height y, or the nearest one.
fn Growth.edge_at(self, y: Int) -> Int { y.saturating_sub(@bottom).clamp(0, @gives.size) }

// How far something that was drawn at height y rises.
pub fn Growth.lift(self, y: Int) -> Int {
  claim 0 <= result <= @pull

  @lifts[@edge_at(y)]
}

// The height of the highest slice from `bottom` to `top` that doesn't stretch.
pub fn Growth.highest_firm(self, bottom: Int, top: Int) -> Int? {
  claim if result is some(y) { bottom <= y and @is_highest_firm(y, top) }
  claim if result is none {
    every y in bottom..=top { not @is_firm(y) }
  }

  for y in reverse bottom..=top {
    if @gives.get(y - @bottom) != true { return y }
  }

  none
}

// Whether the slice just above height y keeps its thickness.
pub spec fn Growth.is_firm(self, y: Int) -> Bool { @gives.get(y - @bottom) != true }

pub spec fn Growth.is_highest_firm(self, y: Int, top: Int) -> Bool {
  y <= top and @is_firm(y) and every above in y + 1..=top { not @is_firm(above) }
}

// Whether nothing stretches from this height up.
pub spec fn Growth.is_all_below(self, height: Int) -> Bool {
  every y: Int {
    if y >= height { @is_firm(y) and @lift(y) == @pull }
  }
}

// Whether any two heights with only busier slices between them rise by the same amount, so that
// whatever is drawn there keeps its shape.
pub spec fn Growth.stretches_only(self, busiest: Kind, slices: Slices) -> Bool {
  every low: Int {
    every high: Int {
      if low <= high and not has_slice_between(slices, busiest, low, high) {
        @lift(low) == @lift(high)
      }
    }
  }
}

// Whether there's a slice between these heights that's no busier than `busiest`.
pub spec fn has_slice_between(slices: Slices, busiest: Kind, low: Int, high: Int) -> Bool {
  any i in 0..slices.kinds.size {
    low <= slices.bottom + i < high and slices.kinds[i].is_as_plain_as(busiest)
  }
}
