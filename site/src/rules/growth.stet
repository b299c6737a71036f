// Shares out a figure's extra height among its slices.
import ./slices { Kind, Slices }

pub const max_pull = 2400

// How much taller a figure is than it was drawn.
pub type Pull = Int where 0 <= it <= max_pull

// gives[i] says whether slice i stretches. lifts[i] is how far its lower edge rises, and
// lifts[i + 1] its upper edge.
pub type Growth {
  pub readonly pull: Pull,
  pub readonly bottom: Int,
  pub readonly gives: List<Bool>,
  pub readonly lifts: List<Int>,
}
  claim @lifts.size == @gives.size + 1 and @lifts[@gives.size] == @pull
  claim every lift in @lifts { 0 <= lift <= @pull }
  // No slice is ever squashed, and one that doesn't give keeps its thickness.
  claim every i in 0..@gives.size {
    if @gives[i] { @lifts[i] <= @lifts[i + 1] } else { @lifts[i] == @lifts[i + 1] }
  }
  // The feet stay on the ground, unless there's nothing to stretch.
  claim if @gives.has(true) { @lifts[0] == 0 }

// Only the plainest kind of slice that the figure has will stretch, and only below `ceiling`. If
// there are none of those, the figure is lifted whole.
pub fn Growth.new(slices: Slices, ceiling: Int, pull: Pull) -> Growth {
  claim result.pull == pull and result.bottom == slices.bottom
  claim result.gives.size == slices.kinds.size
  claim every i in 0..slices.kinds.size {
    result.gives[i] == (slices.kinds[i] == plainest(slices.kinds) and slices.bottom + i < ceiling)
  }

  claim if slices.kinds.has(:plain) { result.spares_detail(slices) }
  claim every y: Int {
    if y >= ceiling { result.lift(y) == pull }
  }

  kind = plainest(slices.kinds)
  gives =
    List.filled_by(slices.kinds.size, i => slices.kinds[i] == kind and slices.bottom + i < ceiling)
  Growth { pull, bottom: slices.bottom, lifts: share_out(pull, gives), gives }
}

pub fn plainest(kinds: [Kind]) -> Kind {
  if kinds.has(:plain) {
    :plain
  } else if kinds.has(:light_detail) {
    :light_detail
  } else {
    :detail
  }
}

fn share_out(pull: Pull, gives: [Bool]) -> List<Int> {
  total = gives.count(it => it)
  if total == 0 { return List.filled(gives.size + 1, pull) }

  var lifts: List<Int> = [0], passed = 0
  for does_give in gives {
    if does_give { passed += 1 }
    lifts.push(pull * passed / total)
  }

  lifts
}

// The edge between slices that's at height y, or the nearest one.
fn Growth.edge_at(self, y: Int) -> Int { y.saturating_sub(@bottom).clamp(0, @gives.size) }

// How far something that was drawn at height y rises.
pub fn Growth.lift(self, y: Int) -> Int {
  claim 0 <= result <= @pull

  @lifts[@edge_at(y)]
}

// The height of the highest slice from `bottom` to `top` that doesn't stretch.
pub fn Growth.highest_firm(self, bottom: Int, top: Int) -> Int? {
  claim if result is some(y) { bottom <= y and @is_highest_firm(y, top) }
  claim if result is none {
    every y in bottom..=top { not @is_firm(y) }
  }

  for y in reverse bottom..=top {
    if @gives.get(y - @bottom) != true { return y }
  }

  none
}

// Whether the slice just above height y keeps its thickness.
pub spec fn Growth.is_firm(self, y: Int) -> Bool { @gives.get(y - @bottom) != true }

pub spec fn Growth.is_highest_firm(self, y: Int, top: Int) -> Bool {
  y <= top and @is_firm(y) and every above in y + 1..=top { not @is_firm(above) }
}

// Whether nothing stretches from this height up.
pub spec fn Growth.is_all_below(self, height: Int) -> Bool {
  every y: Int {
    if y >= height { @is_firm(y) and @lift(y) == @pull }
  }
}

// Whether any two heights with no plain slice between them rise by the same amount, so that
// whatever is drawn there keeps its shape.
pub spec fn Growth.spares_detail(self, slices: Slices) -> Bool {
  every low: Int {
    every high: Int {
      if low <= high and not has_plain_between(slices, low, high) { @lift(low) == @lift(high) }
    }
  }
}

pub spec fn has_plain_between(slices: Slices, low: Int, high: Int) -> Bool {
  any i in 0..slices.kinds.size {
    low <= slices.bottom + i < high and slices.kinds[i] == :plain
  }
}
