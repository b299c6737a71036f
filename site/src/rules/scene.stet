// The figures on the stage, how far each has been pulled, and the links between them.
import ./doodle { Doodle, Pose }
import ./geometry { Bounds, Point }
import ./grips { are_on_ink, find_grips, leaves_footing }
import ./growth { Pull, plainest }
import ./stroke { Stroke }

part proofs/scene

// A figure `is_apart` if it was begun as a figure of its own, and so mustn't become part of
// another. It `is_shelter` if it was begun over several others, as an umbrella is.
pub data Figure {
  doodle: Frozen<Doodle>,
  pull: Pull = 0,
  is_apart: Bool = false,
  is_shelter: Bool = false,
}

// The space from where it was drawn up to the top that it's been pulled to.
pub fn Figure.bounds(self) -> Bounds {
  Bounds { ..@doodle.bounds, top: @doodle.bounds.top + @pull }
}

pub fn Figure.is_all_detail(self) -> Bool { plainest(@doodle.slices.kinds) == :detail }

// A point of a figure as it was drawn.
pub data Grip { figure: Int, at: Point }
pub data Link { first: Grip, second: Grip }

pub fn Link.holds(self, id: Int) -> Bool { @first.figure == id or @second.figure == id }

pub spec fn Link.joins(self, one: Int, other: Int) -> Bool {
  (@first.figure == one and @second.figure == other)
    or (@first.figure == other and @second.figure == one)
}

pub type Scene {
  pub readonly figures: Map<Int, Figure> = Map(),
  pub readonly links: List<Link> = [],
  next_id: Int = 1,
}
  // Linked figures are always pulled by the same amount, and hold each other by their ink, high
  // enough to stay on the ground.
  claim every link in @links {
    @figures.get(link.first.figure) is some(first)
      and @figures.get(link.second.figure) is some(second)
      and first.pull == second.pull
      and are_on_ink(first.doodle.value, link.first.at, second.doodle.value, link.second.at)
      and leaves_footing(first.doodle.value, link.first.at.y)
      and leaves_footing(second.doodle.value, link.second.at.y)
  }
  claim every link in @links { link.first.figure != link.second.figure }
  claim every id, _ in @figures { id < @next_id }

pub fn Scene.new() -> Scene { Scene {} }

// The box round the figures. On an empty page, that's the middle of the ground.
pub fn Scene.bounds(self) -> Bounds {
  boxes = @figures.map((_, figure) => figure.bounds())
  var bounds = boxes.first() else Bounds.around([])
  for box in boxes { bounds = bounds.joined(box) }
  bounds
}

// A figure that isn't there has none.
pub spec fn Scene.strokes_of(self, id: Int) -> [Stroke] {
  if @figures.get(id) is some(figure) { figure.doodle.strokes } else { [] }
}

// Whether it has the same figures in the same order, and nothing but their pulls has changed.
pub spec fn Scene.has_drawings_of(self, before: Scene) -> Bool {
  @figures.keys() == before.figures.keys() and every id, was in before.figures {
    @figures.get(id) is some(figure)
      and identical(figure.doodle, was.doodle)
      and figure.is_apart == was.is_apart
      and figure.is_shelter == was.is_shelter
  }
}

// Whether no figure but this one has come, gone or changed.
pub spec fn Scene.differs_only_in(self, id: Int, before: Scene) -> Bool {
  every other: Int {
    other == id or identical(@figures.get(other), before.figures.get(other))
  }
}

// Whether any two figures that were linked still are, unless one has gone.
pub spec fn Scene.keeps_links_of(self, before: Scene) -> Bool {
  every link in before.links {
    (one, other) = (link.first.figure, link.second.figure)
    if @figures.has(one) and @figures.has(other) { @has_link(one, other) }
  }
}

// Whether it has the same figures, with the same pulls, and just the same pairs are linked.
pub spec fn Scene.has_pulls_and_links_of(self, before: Scene) -> Bool {
  (every id: Int { @figures.get(id)?.pull == before.figures.get(id)?.pull })
    and @keeps_links_of(before)
    and @adds_no_link_to(before)
}

pub spec fn Scene.adds_no_link_to(self, before: Scene) -> Bool {
  every link in @links { before.has_link(link.first.figure, link.second.figure) }
}

// Returns the new figure's id.
pub fn Scene.add(
  edit self,
  take strokes: List<Stroke>,
  is_apart: Bool = false,
  is_shelter: Bool = false,
) -> ignorable Int {
  claim not (old @figures).has(result) and @figures.keys() == (old @figures).keys() + [result]
  claim @figures.get(result) is some(added)
    and added.doodle.strokes == old strokes
    and added.pull == 0
    and added.is_apart == is_apart
    and added.is_shelter == is_shelter
  claim @differs_only_in(result, old self) and @links == old @links

  figure = Figure { doodle: Frozen.of(Doodle(strokes)), is_apart, is_shelter }
  @figures[@next_id] = figure
  @next_id += 1
  @next_id - 1
}

pub fn Scene.remove(edit self, id: Int) {
  claim not @figures.has(id) and @differs_only_in(id, old self)
  claim @links == (old @links).filter(link => not link.holds(id))

  @links.retain(link => not link.holds(id))
  @figures.retain((other, _) => other != id)
}

// Gives a figure other strokes. Its links are tied afresh, since a hand may have come or gone.
pub fn Scene.redraw(edit self, id: Int, take strokes: List<Stroke>) {
  claim @differs_only_in(id, old self)
  claim @figures.has(id) == not (old strokes).is_empty()
  claim if @figures.get(id) is some(figure) {
    figure.doodle.strokes == old strokes
      and (old @figures).get(id) is some(was)
      and figure.pull == was.pull
      and figure.is_apart == was.is_apart
      and figure.is_shelter == was.is_shelter
  }

  claim every link in @links { (old self).has_link(link.first.figure, link.second.figure) }
  claim @keeps_links_of(old self)

  if strokes.is_empty() { return @remove(id) }
  untied = @links.filter(link => link.holds(id))
  @links.retain(link => not link.holds(id))
  doodle = Frozen.of(Doodle(strokes))
  @figures[id].doodle = doodle
  spec redrawn = @figures
  for link in untied {
    invariant every other: Int { identical(@figures.get(other), redrawn.get(other)) }

    @link(link.first.figure, link.second.figure)
  }
}

// Pulls a figure, and with it all that it's linked to. No stroke is touched.
pub fn Scene.set_pull(edit self, id: Int, pull: Pull) {
  claim if @figures.get(id) is some(figure) { figure.pull == pull }
  claim @has_drawings_of(old self) and @links == old @links
  claim every other, was in old @figures {
    @figures[other].pull == if (old self).troupe(id).has(other) { pull } else { was.pull }
  }

  troupe = @troupe(id)
  for member, edit figure in @figures {
    if troupe.has(member) { figure.pull = pull }
  }
}

// The same scene, with everyone pulled only `percent` as far.
pub fn Scene.lowered(self, percent: Int) -> Scene {
  require 0 <= percent <= 100
  claim result.has_drawings_of(self) and result.links == @links
  claim every id, figure in @figures { result.figures[id].pull == figure.pull * percent / 100 }

  var figures = @figures
  for _, edit figure in figures { figure.pull = figure.pull * percent / 100 }
  Scene { ..self, figures }
}

// A figure and all those that a chain of links leads to.
pub fn Scene.troupe(self, id: Int) -> List<Int> {
  claim result.has(id)
  claim every link in @links {
    result.has(link.first.figure) == result.has(link.second.figure)
  }

  // Nobody else is in it, since each member is linked to an earlier one.
  claim result.first() == id and every later in 1..result.size {
    any earlier in 0..later { @has_link(result[earlier], result[later]) }
  }

  claim @links.any(link => link.holds(id)) or result == [id]
  claim every member in result { @figures.get(member)?.pull == @figures.get(id)?.pull }

  claim terminates
  claim never panics

  var members: List<Int> = [id]
  loop {
    invariant members.size <= 1 + @figures.keys().count(it => members.has(it))
    decreases @links.count(
      it => not (members.has(it.first.figure) and members.has(it.second.figure))
    )

    link = @links.first_where(it => members.has(it.first.figure) != members.has(it.second.figure))
      else return members
    members.push(
      if members.has(link.first.figure) { link.second.figure } else { link.first.figure }
    )
  }
}

pub spec fn Scene.has_link(self, one: Int, other: Int) -> Bool {
  any link in @links { link.joins(one, other) }
}

pub fn Scene.are_linked(self, first: Int, second: Int) -> Bool {
  claim if first != second { result == @has_link(first, second) }

  @links.any(link => link.holds(first) and link.holds(second))
}

// Whichever has been pulled less grows to match the other.
pub fn Scene.link(edit self, first: Int, second: Int) {
  claim @has_drawings_of(old self) and @links.starts_with(old @links)
  claim every link in @links[(old @links).size..] { link.joins(first, second) }
  claim if first != second and @figures.has(first) and @figures.has(second) {
    @has_link(first, second)
  }

  // Nobody gets shorter, and nobody moves at all if the two were level.
  claim every id, was in old @figures { @figures[id].pull >= was.pull }
  claim if (old @figures).get(first)?.pull == (old @figures).get(second)?.pull {
    every id: Int { identical(@figures.get(id), (old @figures).get(id)) }
  }

  // Whoever grows is then as far up as the taller of the two was.
  claim if (old @figures).get(first) is some(a) and (old @figures).get(second) is some(b) {
    @figures[first].pull == max(a.pull, b.pull) and every id, was in old @figures {
      @figures[id].pull == was.pull or @figures[id].pull == max(a.pull, b.pull)
    }
  }

  if first == second or @are_linked(first, second) { return }
  one = @figures.get(first) else return
  other = @figures.get(second) else return
  (a, b) = find_grips(one.doodle.value, other.doodle.value)
  pull = max(one.pull, other.pull)
  @set_pull(first, pull)
  @set_pull(second, pull)
  @links.push(Link { first: Grip { figure: first, at: a }, second: Grip { figure: second, at: b } })
}

pub fn Scene.unlink(edit self, first: Int, second: Int) {
  claim identical(@figures, old @figures)
  claim if first != second {
    every link: Link {
      @links.has(link) == ((old @links).has(link) and not link.joins(first, second))
    }
  }

  @links.retain(link => not (link.holds(first) and link.holds(second)))
}

// A figure as it's shown. Each of its grips rises by its whole pull, and linked figures have the
// same pull, so the two ends of a link never move apart.
pub fn Scene.pose(self, id: Int) -> Pose {
  require @figures.has(id)
  spec pull = @figures[id].pull
  spec drawn = @figures[id].doodle.value
  claim drawn.is_shown_by(result) and result.growth.pull == pull

  // Only plain slices stretch, unless it has to stand on slanted ones. Detail keeps its shape.
  claim if drawn.slices.kinds.has(:plain)
      and not (@stands(id) and drawn.has_only_slants_below(@lowest_grip(id))) {
    drawn.stretches_only(:plain, result)
  }

  claim if plainest(drawn.slices.kinds) != :detail { drawn.stretches_only(:sliver, result) }

  // Marks are added whole, and the first height restores the strokes.
  claim every added in result.copies { drawn.is_whole_copy(added) }
  claim if pull == 0 { result.strokes == drawn.strokes and result.copies.is_empty() }

  // The slice at a grip rises by the whole pull, and so does the ink, even if it's part of a mark.
  claim every link in @links {
    (link.first.figure != id or result.growth.lift(link.first.at.y) == pull)
      and (link.second.figure != id or result.growth.lift(link.second.at.y) == pull)
  }

  claim every link in @links {
    every grip in [link.first, link.second] {
      grip.figure != id or drawn.raises(result, grip.at, pull)
    }
  }

  // Its top rises by the pull too. If it holds nothing, its lowest slice stays on the ground.
  claim every point: Point {
    if point.y == drawn.bounds.top { drawn.raises(result, point, pull) }
  }

  claim if drawn.bounds.top > drawn.bounds.bottom and not @links.any(link => link.holds(id)) {
    result.growth.lift(drawn.bounds.bottom) == 0
  }

  // So does that of one who stands with its friends, and has more than detail below its grips.
  claim if @stands(id)
      and plainest(drawn.slices.kinds) != :detail
      and drawn.has_free_slice(:sliver, @lowest_grip(id)) {
    result.growth.lift(drawn.bounds.bottom) == 0
  }

  // One that's drawn within 20 cm of the ground stays on it, wherever its friends and grips are.
  claim if drawn.bounds.bottom <= 60 and drawn.has_body() {
    result.growth.lift(drawn.bounds.bottom) == 0
  }

  // One that's all detail is lifted whole by any such friend.
  claim if @is_detail_beside_legs(id) {
    every point: Point { drawn.raises(result, point, pull) }
  }

  // And so is any other that has nothing to stretch below its grips.
  claim if @rises_whole(id) {
    every point: Point { drawn.raises(result, point, pull) }
  }

  figure = @figures[id]
  figure.doodle.pose(@ceiling(id), figure.pull)
}

// Whether a pull raises all of a figure, and stretches none of it.
pub fn Scene.is_lifted_whole(self, id: Int) -> Bool {
  claim result == @rises_whole(id)

  @ceiling(id) <= @figures[id].doodle.bounds.bottom
}

// The height below which a figure grows. One that's all detail, such as a face, is carried by any
// friend who has more than detail to stretch.
fn Scene.ceiling(self, id: Int) -> Int {
  claim @has_no_grip_below(id, result)
  claim result <= @figures[id].doodle.bounds.top
  claim @links.any(link => link.holds(id)) or result == @figures[id].doodle.bounds.top
  claim if @is_detail_beside_legs(id) { result <= @figures[id].doodle.bounds.bottom }
  claim (result <= @figures[id].doodle.bounds.bottom) == @rises_whole(id)

  doodle = @figures[id].doodle
  is_carried = plainest(doodle.slices.kinds) == :detail
    and @troupe(id).any(member => member != id and @has_more_than_detail_to_stretch(member))
  if is_carried { min(@own_ceiling(id), doodle.bounds.bottom) } else { @own_ceiling(id) }
}

// Slivers alone don't count, or two figures could each wait to be carried by the other.
fn Scene.has_more_than_detail_to_stretch(self, id: Int) -> Bool {
  claim if @stands_on_legs(id) { result }
  claim result == @can_carry(id)

  slices = @figures[id].doodle.slices
  plainest(slices.kinds) != :detail
    and slices.kinds.find_where(kind => kind != :detail) is some(lowest)
    and slices.bottom + lowest < @own_ceiling(id)
}

// A figure grows only below its lowest grip. One that starts off the ground, and nearer to that
// grip than to the troupe's feet, as an umbrella does, is being carried, and doesn't grow at all.
fn Scene.own_ceiling(self, id: Int) -> Int {
  claim @has_no_grip_below(id, result)
  claim result <= @figures[id].doodle.bounds.top
  claim @links.any(link => link.holds(id)) or result == @figures[id].doodle.bounds.top
  claim result
    == if @stands(id) {
      @lowest_grip(id)
    } else {
      min(@lowest_grip(id), @figures[id].doodle.bounds.bottom)
    }

  bounds = @figures[id].doodle.bounds
  grip = @lowest_grip(id)
  feet = @troupe(id).map(member => @figures[member].doodle.bounds.bottom).min() else bounds.bottom
  is_carried =
    not @figures[id].doodle.is_on_ground() and bounds.bottom - feet > grip - bounds.bottom
  if is_carried { min(grip, bounds.bottom) } else { grip }
}

// Whether it starts at most 20 cm above the ground, or else no farther above any friend's feet than
// it does below its own grips.
spec fn Scene.stands(self, id: Int) -> Bool {
  @figures.get(id) is some(figure) and every member in @troupe(id) {
    bottom = figure.doodle.bounds.bottom
    @figures.get(member) is some(friend)
      and (bottom <= 60 or bottom - friend.doodle.bounds.bottom <= @lowest_grip(id) - bottom)
  }
}

spec fn Scene.stands_on_legs(self, id: Int) -> Bool {
  @figures.get(id) is some(figure)
    and @stands(id)
    and plainest(figure.doodle.slices.kinds) != :detail
    and figure.doodle.has_free_slice(:sliver, @lowest_grip(id))
}

spec fn Scene.is_detail_beside_legs(self, id: Int) -> Bool {
  @figures.get(id) is some(figure)
    and plainest(figure.doodle.slices.kinds) == :detail
    and any friend in @troupe(id) { @stands_on_legs(friend) }
}

// Whether it's held up or held by its very bottom, or is all detail and has a friend to carry it.
pub spec fn Scene.rises_whole(self, id: Int) -> Bool {
  @figures.get(id) is some(figure)
    and (not @stands(id)
      or @lowest_grip(id) <= figure.doodle.bounds.bottom
      or (figure.is_all_detail() and any friend in @troupe(id) { @can_carry(friend) }))
}

spec fn Scene.can_carry(self, id: Int) -> Bool {
  @figures.get(id) is some(figure)
    and not figure.is_all_detail()
    and @stands(id)
    and any i, kind in figure.doodle.slices.kinds {
      kind != :detail and figure.doodle.bounds.bottom + i < @lowest_grip(id)
    }
}

// This is the figure's top if it holds nothing.
fn Scene.lowest_grip(self, id: Int) -> Int {
  require @figures.has(id)
  claim @has_no_grip_below(id, result)
  claim result <= @figures[id].doodle.bounds.top
  claim result == @figures[id].doodle.bounds.top or any link in @links {
    any grip in [link.first, link.second] { grip.figure == id and grip.at.y == result }
  }

  var lowest = @figures[id].doodle.bounds.top
  for link in @links {
    if link.first.figure == id { lowest = min(lowest, link.first.at.y) }
    if link.second.figure == id { lowest = min(lowest, link.second.at.y) }
  }

  lowest
}

spec fn Scene.has_no_grip_below(self, id: Int, height: Int) -> Bool {
  every link in @links {
    (link.first.figure != id or link.first.at.y >= height)
      and (link.second.figure != id or link.second.at.y >= height)
  }
}
