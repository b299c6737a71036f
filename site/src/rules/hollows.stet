// A hollow is an outline and what's drawn inside it, such as a drawer and its knob. The outline may
// be closed, open on one side, or drawn in a few strokes.
import ./geometry { Bounds, are_similar }
import ./outlines { find_outlines }
import ./stroke { Stroke, point_spacing }

part proofs/hollows

// `walls` and `strokes` are positions in the figure's list of strokes. The walls are among those.
pub data Hollow { walls: List<Int>, strokes: List<Int>, bounds: Bounds }

// Whether every stroke that's within the box round a closed one is in a hollow with that wall.
pub spec fn cover_closed_strokes(hollows: [Hollow], drawn: [Stroke]) -> Bool {
  every i, outline in drawn {
    every j, stroke in drawn {
      if i != j and outline.is_filled and outline.bounds().encloses(stroke.bounds()) {
        any hollow in hollows { hollow.walls == [i] and hollow.strokes.has(j) }
      }
    }
  }
}

// A closed stroke is sure to be an outline, but a cup or a loop of several strokes is a guess. It
// takes three of a size to repeat, so any other guess may be a pair of arms, and owns nothing.
pub fn find_hollows(strokes: [Stroke], wobble: Int) -> List<Hollow> {
  claim cover_closed_strokes(result, strokes)

  boxes = strokes.map(stroke => stroke.bounds())
  closed = closed_hollows(strokes, boxes)
  guesses = cup_hollows(strokes, boxes) + pieced_hollows(strokes, boxes, wobble)
  stacked = those_in_stacks((closed + guesses).map(hollow => hollow.bounds))
  kept = trim_heads(closed, stacked, boxes) + guesses.filter(guess => guess.is_like_any(stacked))
  kept.filter(hollow => not hollow.is_empty())
}

fn closed_hollows(strokes: [Stroke], boxes: [Bounds]) -> List<Hollow> {
  proved require boxes.size == strokes.size
  claim every i, stroke in strokes { not stroke.is_filled or have_one_for(result, i, boxes) }

  var found = List<Hollow>()
  for i, stroke in strokes {
    if stroke.is_filled { found.push(Hollow([i], boxes[i], boxes)) }
  }

  found
}

fn cup_hollows(strokes: [Stroke], boxes: [Bounds]) -> List<Hollow> {
  var found = List<Hollow>()
  for i, stroke in strokes {
    if is_cup(stroke) { found.push(Hollow([i], boxes[i], boxes)) }
  }

  found
}

// A cup is open, and runs along three sides of its box. A slanting stripe, a chevron or a bent arm
// doesn't.
fn is_cup(stroke: Stroke) -> Bool {
  box = stroke.bounds()
  (width, height) = (box.width(), box.height())
  if stroke.is_filled or min(width, height) < point_spacing * 2 { return false }
  across = Bounds { ..box, bottom: box.bottom + height / 4, top: box.top - height / 4 }
  upright = Bounds { ..box, left: box.left + width / 4, right: box.right - width / 4 }
  sides = [
    Bounds { ..across, right: box.left + width / 10 },
    Bounds { ..across, left: box.right - width / 10 },
    Bounds { ..upright, top: box.bottom + height / 10 },
    Bounds { ..upright, bottom: box.top - height / 10 },
  ]
  sides.count(side => stroke.points.any(point => side.has(point))) >= 3
}

// Two close stripes meet end to end too, but have nothing between them. And the cells of a ladder
// whose rails are in pieces share their rungs.
fn pieced_hollows(strokes: [Stroke], boxes: [Bounds], wobble: Int) -> List<Hollow> {
  // This is half of what a face is allowed. With more, the close marks of a small figure would meet
  // its sides end to end, pass for an outline, and not repeat.
  miss = wobble / 2
  var found = List<Hollow>()
  for walls in find_outlines(strokes, miss) {
    if walls.size == 1 { continue }
    hollow = Hollow(walls, Bounds.around(walls.flat_map(i => strokes[i].points)), boxes)
    if not hollow.is_empty() { found.push(hollow) }
  }

  found.filter(hollow => not found.any(other => hollow.adjoins(other)))
}

fn Hollow.adjoins(self, other: Hollow) -> Bool {
  @walls.any(wall => other.walls.has(wall)) and not other.bounds.has(@bounds.center())
}

// A closed shape that's like none of the `stacked` ones may be a head. It keeps what it encloses,
// but not a button that it overlaps.
fn trim_heads(closed: [Hollow], stacked: [Bounds], boxes: [Bounds]) -> List<Hollow> {
  claim every i in 0..boxes.size {
    not have_one_for(closed, i, boxes) or have_one_for(result, i, boxes)
  }

  closed.map(hollow => if hollow.is_like_any(stacked) { hollow } else { hollow.trimmed(boxes) })
}

fn Hollow.new(walls: [Int], bounds: Bounds, boxes: [Bounds]) -> Hollow {
  claim result.walls == walls and result.bounds == bounds
  claim result.has_enclosed(boxes)

  var strokes = List<Int>()
  for i, box in boxes {
    if is_inside(box, bounds) { strokes.push(i) }
  }

  Hollow { walls, strokes, bounds }
}

fn Hollow.is_empty(self) -> Bool { @strokes.all(i => @walls.has(i)) }

// Without the strokes that stick out of it.
fn Hollow.trimmed(self, boxes: [Bounds]) -> Hollow {
  Hollow { ..self, strokes: @strokes.filter(i => @bounds.encloses(boxes[i])) }
}

fn Hollow.is_like_any(self, boxes: [Bounds]) -> Bool { boxes.any(box => are_alike(@bounds, box)) }

// The boxes that have two others of about their size, above them or below.
fn those_in_stacks(boxes: [Bounds]) -> List<Bounds> {
  boxes.filter(box => {
    first = boxes.find_where(other => are_stacked(box, other)) else return false
    boxes[first + 1..].any(other => are_stacked(box, other))
  })
}

fn are_stacked(box: Bounds, other: Bounds) -> Bool {
  are_alike(box, other) and not (other.bottom <= box.center().y <= other.top)
}

fn are_alike(box: Bounds, other: Bounds) -> Bool {
  are_similar(box.width(), other.width(), 0) and are_similar(box.height(), other.height(), 0)
}

// It may stick out a little, as a handle hangs from a drawer.
fn is_inside(box: Bounds, outline: Bounds) -> Bool {
  outline.left - point_spacing <= box.left
    and box.right <= outline.right + point_spacing
    and box.height() <= outline.height()
    and outline.has(box.center())
}

// For each stroke that's in one of the hollows, the position of the largest such hollow.
pub fn find_homes(hollows: [Hollow]) -> Map<Int, Int> {
  var homes = Map<Int, Int>()
  by_size = List
    .filled_by(hollows.size, i => i)
    .sorted_by(i => hollows[i].bounds.width() + hollows[i].bounds.height())
  for home in by_size {
    for i in hollows[home].strokes { homes[i] = home }
  }

  homes
}
