// Who stands, and who is lifted. A linked figure grows only below its lowest grip, and it either
// stands, with its feet where they were drawn, or is lifted whole. It's lifted if it's *held up*,
// as an umbrella is, or *carried*, as a ball is by someone with legs.
part of scene

// Feet that are drawn this high were still meant to be on the ground.
const ground_reach = 60

// A figure as it's shown. Each of its grips rises by its whole pull, and linked figures have the
// same pull, so the two ends of a link never move apart.
pub fn Scene.pose(self, id: Int) -> Pose {
  require @figures.has(id)
  spec pull = @figures[id].pull
  spec drawn = @figures[id].doodle.value
  claim drawn.is_shown_by(result) and result.growth.pull == pull

  // Only plain slices stretch, unless it has to stand on slanted ones. Detail keeps its shape.
  claim if drawn.slices.kinds.has(:plain)
      and not (@stands(id) and drawn.has_only_slants_below(@lowest_grip(id))) {
    drawn.stretches_only(:plain, result)
  }

  claim if not drawn.is_all_detail() { drawn.stretches_only(:sliver, result) }

  // Marks are added whole, and the first height restores the strokes.
  claim every added in result.copies { drawn.is_whole_copy(added) }
  claim if pull == 0 { result.strokes == drawn.strokes and result.copies.is_empty() }

  // The slice at a grip rises by the whole pull, and so does the ink, even if it's part of a mark.
  claim every link in @links {
    (link.first.figure != id or result.growth.lift(link.first.at.y) == pull)
      and (link.second.figure != id or result.growth.lift(link.second.at.y) == pull)
  }

  claim every link in @links {
    every grip in [link.first, link.second] {
      grip.figure != id or drawn.raises(result, grip.at, pull)
    }
  }

  // Its top rises by the pull too. If it holds nothing, its lowest slice stays on the ground.
  claim every point: Point {
    if point.y == drawn.bounds.top { drawn.raises(result, point, pull) }
  }

  claim if drawn.bounds.top > drawn.bounds.bottom and not @links.any(link => link.holds(id)) {
    result.growth.lift(drawn.bounds.bottom) == 0
  }

  // So does that of one who stands with its friends, and has more than detail below its grips.
  claim if @stands_on_legs(id) { result.growth.lift(drawn.bounds.bottom) == 0 }

  // One that's drawn within 20 cm of the ground stays on it, wherever its friends and grips are.
  claim if drawn.bounds.bottom <= 60 and has_body(drawn) {
    result.growth.lift(drawn.bounds.bottom) == 0
  }

  // One that's held up or carried is lifted whole.
  claim if @rises_whole(id) {
    every point: Point { drawn.raises(result, point, pull) }
  }

  figure = @figures[id]
  figure.doodle.pose(@ceiling(id), figure.pull)
}

// Whether a pull raises all of a figure, and stretches none of it.
pub fn Scene.is_lifted_whole(self, id: Int) -> Bool {
  claim result == @rises_whole(id)

  @ceiling(id) <= @figures[id].doodle.bounds.bottom
}

// The height below which a figure grows. One that's lifted has no room below it.
fn Scene.ceiling(self, id: Int) -> Int {
  spec bounds = @figures[id].doodle.bounds
  claim @has_no_grip_below(id, result) and result <= bounds.top
  claim @links.any(link => link.holds(id)) or result == bounds.top
  claim (result <= bounds.bottom) == @rises_whole(id)
  claim @rises_whole(id) or result == @lowest_grip(id)

  grip = @lowest_grip(id)
  is_lifted = @is_held_up(id) or @is_carried(id)
  if is_lifted { min(grip, @figures[id].doodle.bounds.bottom) } else { grip }
}

// Whether it starts off the ground, and nearer to its lowest grip than to the troupe's lowest feet.
fn Scene.is_held_up(self, id: Int) -> Bool {
  claim result == not @stands(id)

  doodle = @figures[id].doodle
  if is_on_ground(doodle.value) { return false }
  bottom = doodle.bounds.bottom
  feet = @troupe(id).map(member => @figures[member].doodle.bounds.bottom).min() else bottom
  bottom - feet > @lowest_grip(id) - bottom
}

// Whether it's all detail, and has a friend to do the stretching for it.
fn Scene.is_carried(self, id: Int) -> Bool {
  @figures[id].doodle.is_all_detail()
    and @troupe(id).any(friend => friend != id and @is_carrier(friend))
}

// Whether it stands, and has more than detail below its grips. Slivers alone don't count, or two
// figures could each wait to be carried by the other.
fn Scene.is_carrier(self, id: Int) -> Bool {
  claim if @stands_on_legs(id) { result }
  claim result == @can_carry(id)

  doodle = @figures[id].doodle
  not doodle.is_all_detail()
    and not @is_held_up(id)
    and doodle.slices.kinds.find_where(kind => kind != :detail) is some(lowest)
    and doodle.slices.bottom + lowest < @lowest_grip(id)
}

// This is the figure's top if it holds nothing.
fn Scene.lowest_grip(self, id: Int) -> Int {
  require @figures.has(id)
  claim @has_no_grip_below(id, result)
  claim result <= @figures[id].doodle.bounds.top
  claim result == @figures[id].doodle.bounds.top or any link in @links {
    any grip in [link.first, link.second] { grip.figure == id and grip.at.y == result }
  }

  var lowest = @figures[id].doodle.bounds.top
  for link in @links {
    if link.first.figure == id { lowest = min(lowest, link.first.at.y) }
    if link.second.figure == id { lowest = min(lowest, link.second.at.y) }
  }

  lowest
}

fn is_on_ground(doodle: Doodle) -> Bool {
  claim result == (doodle.bounds.bottom <= 60)

  doodle.bounds.bottom <= ground_reach
}

// Where a new link holds each of two figures.
fn choose_grips(first: Doodle, second: Doodle) -> (Point, Point) {
  claim are_on_ink(first, result.0, second, result.1)
  claim leaves_footing(first, result.0.y) and leaves_footing(second, result.1.y)

  find_grips(first, second, (lowest_hold(first, second), lowest_hold(second, first)))
}

// A figure that's on the ground, or beside the other, is held above all that it stands in: its
// ankles, its shoes and its skirt. Any lower, it would have nothing to stretch, and would float.
// One that starts higher up may be held by its very end.
fn lowest_hold(doodle: Doodle, other: Doodle) -> Int {
  claim result <= doodle.bounds.top
  claim every height: Int { height < result or leaves_footing(doodle, height) }

  bottom = doodle.bounds.bottom
  ankles = ankle_height(doodle, other)
  if is_on_ground(doodle) or bottom - other.bounds.bottom <= ankles {
    bottom + max(ankles, max(shoe_height(doodle), skirt_height(doodle)))
  } else {
    bottom
  }
}

fn quarter(doodle: Doodle) -> Int { doodle.bounds.height() / 4 }

// They go by the shorter of the two, so that a child can hold a tall tree low on its trunk.
fn ankle_height(doodle: Doodle, other: Doodle) -> Int {
  min(quarter(doodle), max(quarter(other), touching_distance))
}

// Shoes end where the plainest slices begin, and at most a quarter of the way up.
fn shoe_height(doodle: Doodle) -> Int {
  kinds = doodle.slices.kinds
  lowest_plainest = kinds.find(plainest(kinds)) else return 0
  min(lowest_plainest + 1, quarter(doodle))
}

// A skirt is the detail at the bottom of a figure that's on the ground. Detail that reaches into
// the top quarter is no skirt, so an apple is lifted, and doesn't stand on its stalk.
fn skirt_height(doodle: Doodle) -> Int {
  if not is_on_ground(doodle) { return 0 }
  waist = footing(doodle) else return 0
  if waist <= doodle.bounds.top - quarter(doodle) { waist - doodle.bounds.bottom } else { 0 }
}

// The lowest ceiling that leaves it more than detail to stretch.
fn footing(doodle: Doodle) -> Int? {
  claim every ceiling: Int {
    doodle.has_free_slice(:sliver, ceiling) == (result is some(height) and ceiling >= height)
  }

  lowest = doodle.slices.bottom + (try doodle.slices.kinds.find_where(kind => kind != :detail))
  marks = doodle.patterns.flat_map(it => it.marks).filter(mark => mark.bounds.bottom < lowest)
  max(lowest, marks.map(mark => mark.bounds.top).max() else lowest) + 1
}

// The rest of this file says the same for the claims. It's kept apart from the code that it checks.

// Whether it starts at most 20 cm above the ground, or else no farther above any friend's feet than
// it does below its own grips.
spec fn Scene.stands(self, id: Int) -> Bool {
  @figures.get(id) is some(figure) and every member in @troupe(id) {
    bottom = figure.doodle.bounds.bottom
    @figures.get(member) is some(friend)
      and (bottom <= 60 or bottom - friend.doodle.bounds.bottom <= @lowest_grip(id) - bottom)
  }
}

// Whether it stands, and has more than detail below its grips, which no mark ties to them.
spec fn Scene.stands_on_legs(self, id: Int) -> Bool {
  @figures.get(id) is some(figure)
    and @stands(id)
    and not figure.doodle.is_all_detail()
    and figure.doodle.has_free_slice(:sliver, @lowest_grip(id))
}

// Whether it's held up, held by its very bottom, or carried.
pub spec fn Scene.rises_whole(self, id: Int) -> Bool {
  @figures.get(id) is some(figure)
    and (not @stands(id)
      or @lowest_grip(id) <= figure.doodle.bounds.bottom
      or (figure.doodle.is_all_detail() and any friend in @troupe(id) { @can_carry(friend) }))
}

spec fn Scene.can_carry(self, id: Int) -> Bool {
  @figures.get(id) is some(figure)
    and not figure.doodle.is_all_detail()
    and @stands(id)
    and any i, kind in figure.doodle.slices.kinds {
      kind != :detail and figure.doodle.bounds.bottom + i < @lowest_grip(id)
    }
}

spec fn Scene.has_no_grip_below(self, id: Int, height: Int) -> Bool {
  every link in @links {
    (link.first.figure != id or link.first.at.y >= height)
      and (link.second.figure != id or link.second.at.y >= height)
  }
}

// Whether a figure that's on the ground has something to stretch below a grip at this height.
spec fn leaves_footing(doodle: Doodle, height: Int) -> Bool {
  if doodle.bounds.bottom <= 60 and has_body(doodle) { doodle.has_free_slice(:sliver, height) }
}

// Whether it has more than detail below its top quarter, as a person has and an apple hasn't.
spec fn has_body(doodle: Doodle) -> Bool {
  (bottom, top) = (doodle.bounds.bottom, doodle.bounds.top)
  not doodle.is_all_detail() and doodle.has_free_slice(:sliver, top - (top - bottom) / 4)
}
