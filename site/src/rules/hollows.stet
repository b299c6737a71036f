// A hollow is an outline and what's drawn inside it, such as a drawer and its knob. The outline may
// be closed, open on one side, or drawn in a few strokes.
import ./faces { find_outlines }
import ./geometry { Bounds, are_similar }
import ./stroke { Stroke, point_spacing }

// `walls` and `strokes` are positions in the figure's list of strokes. The walls are among those.
pub data Hollow { walls: List<Int>, strokes: List<Int>, bounds: Bounds }

// Whether each closed stroke is the wall of a hollow, which has all that's within its box.
pub spec fn cover_closed_strokes(hollows: [Hollow], drawn: [Stroke]) -> Bool {
  every i, outline in drawn {
    not outline.is_filled or any hollow in hollows {
      hollow.walls == [i] and every j, stroke in drawn {
        hollow.strokes.has(j) or not outline.bounds().encloses(stroke.bounds())
      }
    }
  }
}

pub fn find_hollows(strokes: [Stroke], wobble: Int) -> List<Hollow> {
  claim cover_closed_strokes(result, strokes)

  boxes = strokes.map(stroke => stroke.bounds())
  positions = List.filled_by(strokes.size, i => i)
  closed = positions.filter(i => strokes[i].is_filled).map(i => Hollow([i], boxes[i], boxes))
  cups = positions.filter(i => is_cup(strokes[i])).map(i => Hollow([i], boxes[i], boxes))
  guesses = cups + pieced_hollows(strokes, boxes, wobble)
  all = closed + guesses

  // It takes three of a size to repeat. Any other closed one may be a head, and doesn't own a
  // button that it overlaps. Any other guess may be a pair of arms, and owns nothing.
  stacked = all.filter(hollow => all.count(other => hollow.is_stacked_with(other)) >= 2)
  closed.map(it => if stacked.any(other => it.has_size_of(other)) {
    it
  } else {
    it.without_overhangs(boxes)
  }) + guesses.filter(guess => stacked.any(other => guess.has_size_of(other)))
}

fn Hollow.without_overhangs(self, boxes: [Bounds]) -> Hollow {
  Hollow { ..self, strokes: @strokes.filter(i => @bounds.encloses(boxes[i])) }
}

fn Hollow.is_stacked_with(self, other: Hollow) -> Bool {
  @has_size_of(other) and not (other.bounds.bottom <= @bounds.center().y <= other.bounds.top)
}

fn Hollow.has_size_of(self, other: Hollow) -> Bool {
  are_similar(@bounds.width(), other.bounds.width(), 0)
    and are_similar(@bounds.height(), other.bounds.height(), 0)
}

fn Hollow.new(walls: [Int], bounds: Bounds, boxes: [Bounds]) -> Hollow {
  strokes = List.filled_by(boxes.size, i => i).filter(i => is_inside(boxes[i], bounds))
  Hollow { walls, strokes, bounds }
}

// It may stick out a little, as a handle hangs from a drawer.
fn is_inside(box: Bounds, outline: Bounds) -> Bool {
  outline.has(box.center())
    and box.height() <= outline.height()
    and outline.left - point_spacing <= box.left
    and box.right <= outline.right + point_spacing
}

// A cup is open, and runs along three sides of its box. A slanting stripe, a chevron or a bent arm
// doesn't.
fn is_cup(stroke: Stroke) -> Bool {
  box = stroke.bounds()
  (width, height) = (box.width(), box.height())
  if stroke.is_filled or min(width, height) < point_spacing * 2 { return false }
  across = Bounds { ..box, bottom: box.bottom + height / 4, top: box.top - height / 4 }
  upright = Bounds { ..box, left: box.left + width / 4, right: box.right - width / 4 }
  sides = [
    Bounds { ..across, right: box.left + width / 10 },
    Bounds { ..across, left: box.right - width / 10 },
    Bounds { ..upright, top: box.bottom + height / 10 },
    Bounds { ..upright, bottom: box.top - height / 10 },
  ]
  sides.count(side => stroke.points.any(point => side.has(point))) >= 3
}

// Two close stripes meet end to end too, but have nothing between them. And the cells of a ladder
// whose rails are in pieces share their rungs.
fn pieced_hollows(strokes: [Stroke], boxes: [Bounds], wobble: Int) -> List<Hollow> {
  var found = List<Hollow>()
  for walls in find_outlines(strokes, wobble / 2) {
    if walls.size == 1 { continue }
    hollow = Hollow(walls, Bounds.around(walls.flat_map(i => strokes[i].points)), boxes)
    if hollow.strokes.size > walls.size { found.push(hollow) }
  }

  found.filter(hollow => not found.any(other => hollow.adjoins(other)))
}

fn Hollow.adjoins(self, other: Hollow) -> Bool {
  @walls.any(wall => other.walls.has(wall)) and not other.bounds.has(@bounds.center())
}

// For each stroke that's in one of the hollows, the position of the largest such hollow.
pub fn find_homes(hollows: [Hollow]) -> Map<Int, Int> {
  var homes = Map<Int, Int>()
  by_size = List
    .filled_by(hollows.size, i => i)
    .sorted_by(i => hollows[i].bounds.width() + hollows[i].bounds.height())
  for home in by_size {
    for i in hollows[home].strokes { homes[i] = home }
  }

  homes
}
