// Which strokes a press or a loop picks, for Move to work on.
import ./geometry { Bounds, Point }
import ./pressing { find_nearby }
import ./scene { Scene }
import ./stroke { Stroke, ink_reach }

// Each place is a figure's id, and a position among its strokes. So a pick is only good for the
// scene that it was made in, and for that scene with the pick moved.
pub data Pick { places: Set<(Int, Int)> = Set() }

pub fn Pick.whole(scene: Scene, id: Int) -> Pick {
  var pick = Pick {}
  pick.add(id, 0, scene.figures[id].doodle.strokes.size)
  pick
}

// Picks `count` more of a figure's strokes, starting at position `first`.
pub fn Pick.add(edit self, id: Int, first: Int, count: Int) {
  for position in first..first + count { @places.add((id, position)) }
}

pub fn Pick.has(self, id: Int, position: Int) -> Bool { @places.has((id, position)) }
pub fn Pick.is_empty(self) -> Bool { @places.is_empty() }

// Those of a figure's strokes that are picked, in their order.
pub fn Pick.among(self, id: Int, strokes: [Stroke]) -> List<Stroke> {
  claim result.size == positions(strokes).count(i => @has(id, i))
  claim every stroke: Stroke {
    result.has(stroke) == any i, own in strokes { @has(id, i) and own == stroke }
  }

  positions(strokes).filter(i => @has(id, i)).map(i => strokes[i])
}

// Those that aren't picked.
pub fn Pick.rest_of(self, id: Int, strokes: [Stroke]) -> List<Stroke> {
  claim every stroke: Stroke {
    result.has(stroke) == any i, own in strokes { not @has(id, i) and own == stroke }
  }

  claim result.is_empty() == every i in 0..strokes.size { @has(id, i) }
  claim is_permutation(result + @among(id, strokes), strokes)

  // The two halves share out the positions, and so the strokes.
  spec all = positions(strokes)
  spec left = all.filter(i => not @has(id, i))
  spec taken = all.filter(i => @has(id, i))
  proof permutation_partition(all, i => not @has(id, i), i => @has(id, i))
  proof permutation_map(left + taken, all, i => strokes[i])
  prove all.map(i => strokes[i]) == strokes
  prove (left + taken).map(i => strokes[i])
    == left.map(i => strokes[i]) + taken.map(i => strokes[i])
  positions(strokes).filter(i => not @has(id, i)).map(i => strokes[i])
}

fn positions(strokes: [Stroke]) -> List<Int> { List.filled_by(strokes.size, i => i) }

pub fn Pick.strokes(self, scene: Scene) -> List<Stroke> {
  claim result.size
    == scene.figures.keys().sum(id => Int(@among(id, scene.figures[id].doodle.strokes).size))
  claim every id, figure in scene.figures {
    every i, stroke in figure.doodle.strokes { not @has(id, i) or result.has(stroke) }
  }

  claim every stroke in result {
    any id, figure in scene.figures { @among(id, figure.doodle.strokes).has(stroke) }
  }

  scene.figures.keys().flat_map(id => @among(id, scene.figures[id].doodle.strokes))
}

// The figures that have any of their strokes picked.
pub fn Pick.figures(self, scene: Scene) -> List<Int> {
  claim every id: Int {
    result.has(id) == any i in 0..scene.strokes_of(id).size { @has(id, i) }
  }

  claim every at, id in result { not result[..at].has(id) }

  scene.figures.keys().filter(id => not @among(id, scene.figures[id].doodle.strokes).is_empty())
}

// The figures that have all of their strokes picked.
pub fn Pick.whole_figures(self, scene: Scene) -> List<Int> {
  claim every id: Int {
    count = scene.strokes_of(id).size
    result.has(id) == (count > 0 and every i in 0..count { @has(id, i) })
  }

  claim every at, id in result { not result[..at].has(id) }

  @figures(scene).filter(id => positions(scene.figures[id].doodle.strokes).all(i => @has(id, i)))
}

pub fn Pick.bounds(self, scene: Scene) -> Bounds {
  claim every id, figure in scene.figures {
    every i, stroke in figure.doodle.strokes {
      every point in stroke.points { not @has(id, i) or result.has(point) }
    }
  }

  Bounds.around(@strokes(scene).flat_map(stroke => stroke.points))
}

// What a press picks, or none if it's on bare paper. It may miss a line by `reach`.
pub fn Pick.after_press(self, scene: Scene, point: Point, reach: Int) -> Pick? {
  (id, position) = try @stroke_at(scene, point, reach)
  if @has(id, position) { self } else { Pick.whole(scene, id) }
}

// A line that's right under the press comes first, as lines are painted over tints. After that, or
// where lines cross, what's picked comes first, and then the nearest line. A tie goes to the
// figure that was drawn first, where Pull and Link would take the narrowest.
fn Pick.stroke_at(self, scene: Scene, point: Point, reach: Int) -> (Int, Int)? {
  nearby = find_nearby(scene, point, reach)
  var near = nearby.filter_map(it => if it.gap <= reach { (it.place, it.gap) } else { none })
  if nearby.last_where(it => has_tint_at(it.stroke, point)) is some(top_tint) {
    near.push((top_tint.place, max(reach, ink_reach) + 1))
  }

  near.min_by(((place, gap)) => (gap > ink_reach, not @places.has(place), gap))?.0
}

fn has_tint_at(stroke: Stroke, point: Point) -> Bool {
  stroke.is_filled and winds_round(sides_of(stroke.points), point)
}

// Every stroke that's wholly inside a loop, which is closed by a straight line.
pub fn Pick.looped(scene: Scene, corners: [Point]) -> Pick {
  sides = sides_of(corners)
  var pick = Pick {}
  for id, figure in scene.figures {
    for position, stroke in figure.doodle.strokes {
      if is_inside(stroke, sides) { pick.places.add((id, position)) }
    }
  }

  pick
}

// A narrow part of a loop could slip between a stroke's own points.
fn is_inside(stroke: Stroke, sides: [Side]) -> Bool {
  area = stroke.bounds()
  level = sides.filter(side => {
    min(side.from.y, side.to.y) <= area.top and max(side.from.y, side.to.y) >= area.bottom
  })

  not stroke.points.is_empty() and stroke.all_along().all(point => winds_round(level, point))
}

type Side { from: Point, to: Point }

fn sides_of(corners: [Point]) -> List<Side> {
  List.filled_by(corners.size, i => Side { from: corners[i], to: corners[(i + 1) % corners.size] })
}

// This is how SVG fills a shape, so what a loop goes round twice is still inside it.
fn winds_round(sides: [Side], point: Point) -> Bool {
  var turns = 0
  for side in sides {
    (from, to) = (side.from, side.to)
    if (from.y <= point.y) == (to.y <= point.y) { continue }
    leftward = (to.x - from.x) * (point.y - from.y) - (to.y - from.y) * (point.x - from.x)
    if to.y > from.y and leftward > 0 { turns += 1 }
    if to.y < from.y and leftward < 0 { turns -= 1 }
  }

  turns != 0
}
