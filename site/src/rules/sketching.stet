// Drawing and erasing. A child just draws, so this guesses which figure each stroke belongs to.
import ./geometry { Bounds, Point, paper_edge }
import ./scene { Figure, Scene }
import ./stroke { Stroke, point_spacing }

const touching_reach = 20
const joining_reach = 50
const eraser_reach = 22

// Adds a stroke, and returns the id of the figure that it became part of. `current` is the figure
// that the last stroke went to.
pub fn draw(edit scene: Scene, stroke: Stroke, current: Int?) -> Int {
  // That figure has its own strokes, then those that it took in, and then the new one.
  spec before = old scene
  spec taken_in = find_taken_in(before, look_around(before, stroke))
  claim scene.strokes_of(result)
    == before.strokes_of(result) + taken_in.flat_map(id => before.strokes_of(id)) + [stroke]
  claim every id in taken_in { not scene.figures.has(id) }
  claim every id: Int {
    id == result or taken_in.has(id) or identical(scene.figures.get(id), before.figures.get(id))
  }

  // No stroke, pull or link is ever lost.
  claim every id, figure in before.figures {
    every drawn in figure.doodle.strokes {
      scene.strokes_of(id).has(drawn) or scene.strokes_of(result).has(drawn)
    }
  }

  claim every id, figure in before.figures { (scene.figures.get(id)?.pull else 0) == figure.pull }
  claim every link in before.links { scene.has_link(link.first.figure, link.second.figure) }

  around = look_around(scene, stroke)
  parts = find_taken_in(scene, around)
  var strokes = parts.flat_map(id => scene.figures[id].doodle.strokes)
  spec gathered = strokes
  prove gathered == taken_in.flat_map(id => before.strokes_of(id))
  prove every id in parts {
    every drawn in before.strokes_of(id) { gathered.has(drawn) }
  }

  strokes.push(stroke)

  is_shelter = shelters_several(scene, stroke.bounds(), parts)
  id = if find_host(scene, stroke, around, parts, current, is_shelter) is some(host) {
    scene.redraw(host, scene.figures[host].doodle.strokes + strokes)
    host
  } else {
    scene.add(strokes, is_shelter: is_shelter)
  }

  remove_all(edit scene, parts)
  prove scene.strokes_of(id) == before.strokes_of(id) + gathered + [stroke]
  prove every drawn in gathered { scene.strokes_of(id).has(drawn) }
  prove every drawn in before.strokes_of(id) { scene.strokes_of(id).has(drawn) }
  id
}

// A stroke takes in the scraps around it, and the features that it closes in. No other figures ever
// merge.
fn find_taken_in(scene: Scene, around: Surroundings) -> List<Int> {
  claim every id in result {
    scene.figures.get(id) is some(figure)
      and not figure.is_apart
      and figure.pull == 0
      and not scene.links.any(link => link.holds(id))
      and (not figure.doodle.slices.kinds.has(:plain)
        or (figure.doodle.strokes.size == 1 and not figure.is_shelter))
  }

  scene.figures.keys().filter(id => {
    (around.neighbors.has(id) and is_scrap(scene, id))
      or (around.inside.has(id) and is_feature(scene, id))
  })
}

fn find_host(
  scene: Scene,
  stroke: Stroke,
  around: Surroundings,
  taken_in: [Int],
  current: Int?,
  is_shelter: Bool,
) -> Int? {
  claim if result is some(id) { scene.figures.has(id) and not taken_in.has(id) }

  var hosts = scene.figures.keys().filter(id => around.neighbors.has(id) and not taken_in.has(id))

  // A head that takes in one eye mustn't merge it with another that's meant to stay out.
  if taken_in.any(id => not is_scrap(scene, id)) { hosts.retain(id => not around.inside.has(id)) }

  // A stroke that shelters several figures and touches none, as an umbrella does, isn't part of
  // them.
  touched = hosts.filter(id => comes_within(touching_reach, scene.figures[id], stroke))
  if is_shelter and touched.is_empty() {
    hosts.retain(id => shelters_several(scene, scene.figures[id].doodle.bounds, taken_in))
  }

  // One that it's on comes before one that it only comes close to.
  hosts.min_by(id => {
    figure = scene.figures[id]
    is_on = touched.has(id) or (id == current and is_drawn_in(scene, id, stroke, touched))
    (not is_on, id != current, figure.doodle.bounds.center().distance(stroke.bounds().center()))
  })
}

// An eye is drawn in its face, though it touches a pole that runs behind. But a hat that touches
// someone in a house is theirs.
fn is_drawn_in(scene: Scene, id: Int, stroke: Stroke, touched: [Int]) -> Bool {
  doodle = scene.figures[id].doodle
  room = doodle.bounds.padded(touching_reach)
  surround(doodle.strokes, stroke.bounds())
    and not touched.any(other => room.encloses(scene.figures[other].doodle.bounds))
}

fn remove_all(edit scene: Scene, ids: [Int]) {
  claim every id in ids { not scene.figures.has(id) }
  claim every id: Int {
    ids.has(id) or identical(scene.figures.get(id), (old scene).figures.get(id))
  }

  claim every link in (old scene).links {
    scene.links.has(link) or ids.has(link.first.figure) or ids.has(link.second.figure)
  }

  for id in ids { scene.remove(id) }
}

// A stroke's `neighbors` are the figures that it's near, and any small ones that it closes in, as a
// head does its eyes. It closes in those that are `inside`, alone or with the figures near it.
data Surroundings { neighbors: List<Int>, inside: List<Int> }

fn look_around(scene: Scene, stroke: Stroke) -> Surroundings {
  ids = scene.figures.keys()
  near = ids.filter(id => is_near(scene.figures[id], stroke))
  surrounded = ids.filter(id => is_surrounded(scene, id, stroke, near))

  // This stroke has to cover a side that the rest of the outline left open.
  outline = near.filter(id => not surrounded.has(id))
  inside = surrounded.filter(id => {
    area = scene.figures[id].doodle.bounds
    (sides_of(area, false) + sides_of(area, true)).any(side => {
      crosses(stroke, side) and not outline.any(other => has_ink_in(scene, other, side))
    })
  })

  neighbors = ids.filter(id => {
    doodle = scene.figures[id].doodle
    is_small = doodle.strokes.size == 1 or not doodle.slices.kinds.has(:plain)
    near.has(id) or (is_small and inside.has(id))
  })

  Surroundings { neighbors, inside }
}

// Whether there's ink on each side of a figure, from a stroke and the figures that are `near` that.
fn is_surrounded(scene: Scene, id: Int, stroke: Stroke, near: [Int]) -> Bool {
  is_close = near.has(id)
  open =
    sides_of(scene.figures[id].doodle.bounds, is_close).filter(side => not crosses(stroke, side))
  if not is_close {
    return open.all(side => near.any(other => has_ink_in(scene, other, side)))
  }

  // The stroke may only be adding to this figure, in a crowd. So one other has to do all the rest.
  open.is_empty()
    or near.any(other => other != id and open.all(side => has_ink_in(scene, other, side)))
}

// Whether there's ink to the left of an area, to its right, below it and above it.
fn surround(strokes: [Stroke], area: Bounds) -> Bool {
  sides_of(area, false).all(side => strokes.any(stroke => crosses(stroke, side)))
}

// The strips of paper that lead away from an area. They're wide, to allow for gaps in an outline.
// But for ink that `is_close` they leave out the corners, or a slanted line would cross all four.
fn sides_of(area: Bounds, is_close: Bool) -> List<Bounds> {
  middle = Bounds.around([area.center()]).padded(point_spacing)
  lanes = if is_close { area.padded(-1).joined(middle) } else { area.padded(joining_reach) }
  [
    Bounds { ..lanes, left: -paper_edge, right: area.left },
    Bounds { ..lanes, left: area.right, right: paper_edge },
    Bounds { ..lanes, bottom: -paper_edge, top: area.bottom },
    Bounds { ..lanes, bottom: area.top, top: paper_edge },
  ]
}

fn has_ink_in(scene: Scene, id: Int, area: Bounds) -> Bool {
  scene.figures[id].doodle.strokes.any(stroke => crosses(stroke, area))
}

fn crosses(stroke: Stroke, area: Bounds) -> Bool { stroke.points.any(point => area.has(point)) }

// A stroke is near a figure if it almost touches it, or is inside it.
fn is_near(figure: Figure, stroke: Stroke) -> Bool {
  (strokes, area) = (figure.doodle.strokes, stroke.bounds())
  strokes.any(own => own.is_filled and own.bounds().encloses(area))
    or surround(strokes, area)
    or comes_within(joining_reach, figure, stroke)
}

fn comes_within(reach: Int, figure: Figure, stroke: Stroke) -> Bool {
  figure.doodle.strokes.any(own => {
    area = own.bounds().padded(reach)
    stroke.points.any(point => area.has(point) and own.passes_near(point, reach))
  })
}

// A lone stroke, such as a foot that was drawn before its leg, is waiting to be joined to
// something.
fn is_scrap(scene: Scene, id: Int) -> Bool {
  figure = scene.figures[id]
  figure.doodle.strokes.size == 1 and not figure.is_shelter and is_loose(scene, id)
}

// A figure with nothing plain in it, such as an eye with its pupil, may be part of a face.
fn is_feature(scene: Scene, id: Int) -> Bool {
  not scene.figures[id].doodle.slices.kinds.has(:plain) and is_loose(scene, id)
}

// Whether the child has done nothing to show that it's a figure of its own.
fn is_loose(scene: Scene, id: Int) -> Bool {
  figure = scene.figures[id]
  not figure.is_apart and figure.pull == 0 and not scene.links.any(link => link.holds(id))
}

fn shelters_several(scene: Scene, roof: Bounds, taken_in: [Int]) -> Bool {
  sheltered = scene.figures.count((id, figure) => {
    center = figure.doodle.bounds.center()
    not is_scrap(scene, id)
      and not taken_in.has(id)
      and roof.left < center.x < roof.right
      and center.y < roof.center().y
  })

  sheltered >= 2
}

// Removes every stroke that passes under a point of `path`.
pub fn erase(edit scene: Scene, path: [Point]) {
  spec before = old scene
  claim every id: Int {
    scene.strokes_of(id) == before.strokes_of(id).filter(stroke => not is_rubbed(stroke, path))
  }

  claim every id, figure in scene.figures { before.figures.get(id)?.pull == figure.pull }
  claim scene.keeps_links_of(before)

  ids = scene.figures.keys()
  for at, id in ids {
    invariant every other: Int {
      if ids[..at].has(other) {
        scene.strokes_of(other) == before.strokes_of(other).filter(it => not is_rubbed(it, path))
      } else {
        identical(scene.figures.get(other), before.figures.get(other))
      }
    }

    strokes = scene.figures[id].doodle.strokes
    kept = strokes.filter(stroke => not path.any(point => stroke.passes_near(point, eraser_reach)))
    prove kept == strokes.filter(stroke => not is_rubbed(stroke, path))
    if kept.size < strokes.size { scene.redraw(id, kept) }
  }
}

spec fn is_rubbed(stroke: Stroke, path: [Point]) -> Bool {
  any rubbed in path {
    any own in stroke.points {
      (dx, dy) = (own.x - rubbed.x, own.y - rubbed.y)
      dx * dx + dy * dy <= eraser_reach * eraser_reach
    }
  }
}
