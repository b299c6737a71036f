// The figures on the stage, how far each has been pulled, and the links between them. How they
// grow together is in standing.stet.
import ./doodle { Doodle, Pose }
import ./geometry { Bounds, Point }
import ./grips { are_on_ink, find_grips, touching_distance }
import ./growth { Pull, plainest }
import ./stroke { Stroke }

part standing, proofs/scene

// A figure `is_apart` if it was begun as a figure of its own, and so mustn't become part of
// another. It `is_shelter` if it was begun over several others, as an umbrella is.
pub data Figure {
  doodle: Frozen<Doodle>,
  pull: Pull = 0,
  is_apart: Bool = false,
  is_shelter: Bool = false,
}

// The space from where it was drawn up to the top that it's been pulled to.
pub fn Figure.bounds(self) -> Bounds {
  Bounds { ..@doodle.bounds, top: @doodle.bounds.top + @pull }
}

// A point of a figure as it was drawn.
pub data Grip { figure: Int, at: Point }
pub data Link { first: Grip, second: Grip }

pub fn Link.holds(self, id: Int) -> Bool { @first.figure == id or @second.figure == id }

pub spec fn Link.joins(self, one: Int, other: Int) -> Bool {
  (@first.figure == one and @second.figure == other)
    or (@first.figure == other and @second.figure == one)
}

pub type Scene {
  pub readonly figures: Map<Int, Figure> = Map(),
  pub readonly links: List<Link> = [],
  next_id: Int = 1,
}
  // Linked figures are always pulled by the same amount, and hold each other by their ink, high
  // enough to stay on the ground.
  claim every link in @links {
    @figures.get(link.first.figure) is some(first)
      and @figures.get(link.second.figure) is some(second)
      and first.pull == second.pull
      and are_on_ink(first.doodle.value, link.first.at, second.doodle.value, link.second.at)
      and leaves_footing(first.doodle.value, link.first.at.y)
      and leaves_footing(second.doodle.value, link.second.at.y)
  }
  claim every link in @links { link.first.figure != link.second.figure }
  claim every id, _ in @figures { id < @next_id }

pub fn Scene.new() -> Scene { Scene {} }

// The box round the figures. On an empty page, that's the middle of the ground.
pub fn Scene.bounds(self) -> Bounds {
  boxes = @figures.map((_, figure) => figure.bounds())
  var bounds = boxes.first() else Bounds.around([])
  for box in boxes { bounds = bounds.joined(box) }
  bounds
}

// A figure that isn't there has none.
pub spec fn Scene.strokes_of(self, id: Int) -> [Stroke] {
  if @figures.get(id) is some(figure) { figure.doodle.strokes } else { [] }
}

// Whether it has the same figures in the same order, and nothing but their pulls has changed.
pub spec fn Scene.has_drawings_of(self, before: Scene) -> Bool {
  @figures.keys() == before.figures.keys() and every id, was in before.figures {
    @figures.get(id) is some(figure)
      and identical(figure.doodle, was.doodle)
      and figure.is_apart == was.is_apart
      and figure.is_shelter == was.is_shelter
  }
}

// Whether no figure but this one has come, gone or changed.
pub spec fn Scene.differs_only_in(self, id: Int, before: Scene) -> Bool {
  every other: Int {
    other == id or identical(@figures.get(other), before.figures.get(other))
  }
}

// Whether any two figures that were linked still are, unless one has gone.
pub spec fn Scene.keeps_links_of(self, before: Scene) -> Bool {
  every link in before.links {
    (one, other) = (link.first.figure, link.second.figure)
    if @figures.has(one) and @figures.has(other) { @has_link(one, other) }
  }
}

// Whether it has the same figures, with the same pulls, and just the same pairs are linked.
pub spec fn Scene.has_pulls_and_links_of(self, before: Scene) -> Bool {
  (every id: Int { @figures.get(id)?.pull == before.figures.get(id)?.pull })
    and @keeps_links_of(before)
    and @adds_no_link_to(before)
}

pub spec fn Scene.adds_no_link_to(self, before: Scene) -> Bool {
  every link in @links { before.has_link(link.first.figure, link.second.figure) }
}

// Returns the new figure's id.
pub fn Scene.add(
  edit self,
  take strokes: List<Stroke>,
  is_apart: Bool = false,
  is_shelter: Bool = false,
) -> ignorable Int {
  claim not (old @figures).has(result) and @figures.keys() == (old @figures).keys() + [result]
  claim @figures.get(result) is some(added)
    and added.doodle.strokes == old strokes
    and added.pull == 0
    and added.is_apart == is_apart
    and added.is_shelter == is_shelter
  claim @differs_only_in(result, old self) and @links == old @links

  figure = Figure { doodle: Frozen.of(Doodle(strokes)), is_apart, is_shelter }
  @figures[@next_id] = figure
  @next_id += 1
  @next_id - 1
}

pub fn Scene.remove(edit self, id: Int) {
  claim not @figures.has(id) and @differs_only_in(id, old self)
  claim @links == (old @links).filter(link => not link.holds(id))

  @links.retain(link => not link.holds(id))
  @figures.retain((other, _) => other != id)
}

// Gives a figure other strokes. Its links are tied afresh, since a hand may have come or gone.
pub fn Scene.redraw(edit self, id: Int, take strokes: List<Stroke>) {
  claim @differs_only_in(id, old self)
  claim @figures.has(id) == not (old strokes).is_empty()
  claim if @figures.get(id) is some(figure) {
    figure.doodle.strokes == old strokes
      and (old @figures).get(id) is some(was)
      and figure.pull == was.pull
      and figure.is_apart == was.is_apart
      and figure.is_shelter == was.is_shelter
  }

  claim every link in @links { (old self).has_link(link.first.figure, link.second.figure) }
  claim @keeps_links_of(old self)

  if strokes.is_empty() { return @remove(id) }
  untied = @links.filter(link => link.holds(id))
  @links.retain(link => not link.holds(id))
  doodle = Frozen.of(Doodle(strokes))
  @figures[id].doodle = doodle
  spec redrawn = @figures
  for link in untied {
    invariant every other: Int { identical(@figures.get(other), redrawn.get(other)) }

    @link(link.first.figure, link.second.figure)
  }
}

// Pulls a figure, and with it all that it's linked to. No stroke is touched.
pub fn Scene.set_pull(edit self, id: Int, pull: Pull) {
  claim if @figures.get(id) is some(figure) { figure.pull == pull }
  claim @has_drawings_of(old self) and @links == old @links
  claim every other, was in old @figures {
    @figures[other].pull == if (old self).troupe(id).has(other) { pull } else { was.pull }
  }

  troupe = @troupe(id)
  for member, edit figure in @figures {
    if troupe.has(member) { figure.pull = pull }
  }
}

// The same scene, with everyone pulled only `percent` as far.
pub fn Scene.lowered(self, percent: Int) -> Scene {
  require 0 <= percent <= 100
  claim result.has_drawings_of(self) and result.links == @links
  claim every id, figure in @figures { result.figures[id].pull == figure.pull * percent / 100 }

  var figures = @figures
  for _, edit figure in figures { figure.pull = figure.pull * percent / 100 }
  Scene { ..self, figures }
}

// A figure and all those that a chain of links leads to.
pub fn Scene.troupe(self, id: Int) -> List<Int> {
  claim result.has(id)
  claim every link in @links {
    result.has(link.first.figure) == result.has(link.second.figure)
  }

  // Nobody else is in it, since each member is linked to an earlier one.
  claim result.first() == id and every later in 1..result.size {
    any earlier in 0..later { @has_link(result[earlier], result[later]) }
  }

  claim @links.any(link => link.holds(id)) or result == [id]
  claim every member in result { @figures.get(member)?.pull == @figures.get(id)?.pull }

  claim terminates
  claim never panics

  var members: List<Int> = [id]
  loop {
    invariant members.size <= 1 + @figures.keys().count(it => members.has(it))
    decreases @links.count(
      it => not (members.has(it.first.figure) and members.has(it.second.figure))
    )

    link = @links.first_where(it => members.has(it.first.figure) != members.has(it.second.figure))
      else return members
    members.push(
      if members.has(link.first.figure) { link.second.figure } else { link.first.figure }
    )
  }
}

pub spec fn Scene.has_link(self, one: Int, other: Int) -> Bool {
  any link in @links { link.joins(one, other) }
}

pub fn Scene.are_linked(self, first: Int, second: Int) -> Bool {
  claim if first != second { result == @has_link(first, second) }

  @links.any(link => link.holds(first) and link.holds(second))
}

// Whichever has been pulled less grows to match the other.
pub fn Scene.link(edit self, first: Int, second: Int) {
  claim @has_drawings_of(old self) and @links.starts_with(old @links)
  claim every link in @links[(old @links).size..] { link.joins(first, second) }
  claim if first != second and @figures.has(first) and @figures.has(second) {
    @has_link(first, second)
  }

  // Nobody gets shorter, and nobody moves at all if the two were level.
  claim every id, was in old @figures { @figures[id].pull >= was.pull }
  claim if (old @figures).get(first)?.pull == (old @figures).get(second)?.pull {
    every id: Int { identical(@figures.get(id), (old @figures).get(id)) }
  }

  // Whoever grows is then as far up as the taller of the two was.
  claim if (old @figures).get(first) is some(a) and (old @figures).get(second) is some(b) {
    @figures[first].pull == max(a.pull, b.pull) and every id, was in old @figures {
      @figures[id].pull == was.pull or @figures[id].pull == max(a.pull, b.pull)
    }
  }

  if first == second or @are_linked(first, second) { return }
  one = @figures.get(first) else return
  other = @figures.get(second) else return
  (a, b) = choose_grips(one.doodle.value, other.doodle.value)
  pull = max(one.pull, other.pull)
  @set_pull(first, pull)
  @set_pull(second, pull)
  @links.push(Link { first: Grip { figure: first, at: a }, second: Grip { figure: second, at: b } })
}

pub fn Scene.unlink(edit self, first: Int, second: Int) {
  claim identical(@figures, old @figures)
  claim if first != second {
    every link: Link {
      @links.has(link) == ((old @links).has(link) and not link.joins(first, second))
    }
  }

  @links.retain(link => not (link.holds(first) and link.holds(second)))
}
