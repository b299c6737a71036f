// Drawing and erasing. A child just draws, so this guesses which figure each stroke belongs to.
import ./geometry { Bounds, Point, paper_edge }
import ./scene { Figure, Scene }
import ./stroke { Stroke }

const touching_reach = 20
const joining_reach = 50
const eraser_reach = 22
const grabbing_reach = 40

// Adds a stroke, and returns the id of the figure that it became part of. `current` is the figure
// that the last stroke went to.
pub fn draw(edit scene: Scene, stroke: Stroke, current: Int?) -> Int {
  // That figure has its own strokes, then the scraps that it took in, and then the new one.
  spec before = old scene
  spec taken_in = scraps_near(before, stroke)
  claim scene.strokes_of(result)
    == before.strokes_of(result) + taken_in.flat_map(id => before.strokes_of(id)) + [stroke]
  claim every id in taken_in { not scene.figures.has(id) }
  claim every id: Int {
    id == result or taken_in.has(id) or identical(scene.figures.get(id), before.figures.get(id))
  }

  // No stroke, pull or link is ever lost.
  claim every id, figure in before.figures {
    every drawn in figure.doodle.strokes {
      scene.strokes_of(id).has(drawn) or scene.strokes_of(result).has(drawn)
    }
  }

  claim every id, figure in before.figures { (scene.figures.get(id)?.pull else 0) == figure.pull }
  claim every link in before.links { scene.has_link(link.first.figure, link.second.figure) }

  scraps = scraps_near(scene, stroke)
  var strokes = scraps.flat_map(id => scene.figures[id].doodle.strokes)
  spec gathered = strokes
  prove gathered == taken_in.flat_map(id => before.strokes_of(id))
  prove every id in scraps {
    every drawn in before.strokes_of(id) { gathered.has(drawn) }
  }

  strokes.push(stroke)

  // A stroke that shelters several figures, as an umbrella does, isn't part of any of them.
  is_shelter = shelters_several(scene, stroke.bounds())
  id = if find_host(scene, stroke, current, is_shelter) is some(host) {
    scene.redraw(host, scene.figures[host].doodle.strokes + strokes)
    host
  } else {
    scene.add(strokes, is_apart: is_shelter)
  }

  remove_all(edit scene, scraps)
  prove scene.strokes_of(id) == before.strokes_of(id) + gathered + [stroke]
  prove every drawn in gathered { scene.strokes_of(id).has(drawn) }
  prove every drawn in before.strokes_of(id) { scene.strokes_of(id).has(drawn) }
  id
}

// Two larger figures never merge, and nor does one that was begun apart.
fn scraps_near(scene: Scene, stroke: Stroke) -> List<Int> {
  claim every id in result {
    scene.figures.get(id) is some(figure)
      and figure.doodle.strokes.size == 1
      and not figure.is_apart
      and is_scrap(scene, id)
  }

  neighbors(scene, stroke).filter(id => is_scrap(scene, id))
}

fn find_host(scene: Scene, stroke: Stroke, current: Int?, is_shelter: Bool) -> Int? {
  claim if result is some(id) { scene.figures.has(id) and not is_scrap(scene, id) }

  var hosts = neighbors(scene, stroke).filter(id => not is_scrap(scene, id))
  if is_shelter {
    hosts.retain(id => shelters_several(scene, scene.figures[id].doodle.bounds))
  }

  // One that it's on comes before one that it only comes close to.
  hosts.min_by(id => {
    figure = scene.figures[id]
    is_on = comes_within(touching_reach, figure, stroke)
      or (id == current and surround(figure.doodle.strokes, stroke.bounds()))
    (not is_on, id != current, figure.doodle.bounds.center().distance(stroke.bounds().center()))
  })
}

fn remove_all(edit scene: Scene, ids: [Int]) {
  claim every id in ids { not scene.figures.has(id) }
  claim every id: Int {
    ids.has(id) or identical(scene.figures.get(id), (old scene).figures.get(id))
  }

  claim every link in (old scene).links {
    scene.links.has(link) or ids.has(link.first.figure) or ids.has(link.second.figure)
  }

  for id in ids { scene.remove(id) }
}

// The figures that a stroke is near, and any features that it closes in, as a head does its eyes.
fn neighbors(scene: Scene, stroke: Stroke) -> List<Int> {
  claim every id in result { scene.figures.has(id) }

  near = scene.figures.keys().filter(id => is_near(scene.figures[id], stroke))
  fence = near.flat_map(id => scene.figures[id].doodle.strokes)
  closed_fence = fence + [stroke]
  scene.figures.keys().filter(id => {
    doodle = scene.figures[id].doodle
    is_feature = doodle.strokes.size == 1 or not doodle.slices.kinds.has(:plain)
    near.has(id)
      or (is_feature
        and surround(closed_fence, doodle.bounds)
        and not surround(fence, doodle.bounds))
  })
}

// Whether there's ink to the left of an area, to its right, below it and above it.
fn surround(strokes: [Stroke], area: Bounds) -> Bool {
  wide = area.padded(joining_reach)
  sides = [
    Bounds { ..wide, left: -paper_edge, right: area.left },
    Bounds { ..wide, left: area.right, right: paper_edge },
    Bounds { ..wide, bottom: -paper_edge, top: area.bottom },
    Bounds { ..wide, bottom: area.top, top: paper_edge },
  ]
  sides.all(side => strokes.any(stroke => stroke.points.any(point => side.has(point))))
}

// A stroke is near a figure if it almost touches it, or is inside it.
fn is_near(figure: Figure, stroke: Stroke) -> Bool {
  (strokes, area) = (figure.doodle.strokes, stroke.bounds())
  strokes.any(own => own.is_filled and own.bounds().encloses(area))
    or surround(strokes, area)
    or comes_within(joining_reach, figure, stroke)
}

fn comes_within(reach: Int, figure: Figure, stroke: Stroke) -> Bool {
  figure.doodle.strokes.any(own => {
    area = own.bounds().padded(reach)
    stroke.points.any(point => area.has(point) and own.passes_near(point, reach))
  })
}

// A lone stroke, such as a foot that was drawn before its leg, is waiting to be joined to
// something.
fn is_scrap(scene: Scene, id: Int) -> Bool {
  figure = scene.figures[id]
  figure.doodle.strokes.size == 1
    and not figure.is_apart
    and figure.pull == 0
    and not scene.links.any(link => link.holds(id))
}

fn shelters_several(scene: Scene, roof: Bounds) -> Bool {
  sheltered = scene.figures.count((id, figure) => {
    center = figure.doodle.bounds.center()
    not is_scrap(scene, id) and roof.left < center.x < roof.right and center.y < roof.center().y
  })

  sheltered >= 2
}

// Removes every stroke that passes under a point of `path`.
pub fn erase(edit scene: Scene, path: [Point]) {
  spec before = old scene
  claim every id: Int {
    scene.strokes_of(id) == before.strokes_of(id).filter(stroke => not is_rubbed(stroke, path))
  }

  claim every id, figure in scene.figures { before.figures.get(id)?.pull == figure.pull }
  claim scene.keeps_links_of(before)

  ids = scene.figures.keys()
  for at, id in ids {
    invariant every other: Int {
      if ids[..at].has(other) {
        scene.strokes_of(other) == before.strokes_of(other).filter(it => not is_rubbed(it, path))
      } else {
        identical(scene.figures.get(other), before.figures.get(other))
      }
    }

    strokes = scene.figures[id].doodle.strokes
    kept = strokes.filter(stroke => not path.any(point => stroke.passes_near(point, eraser_reach)))
    prove kept == strokes.filter(stroke => not is_rubbed(stroke, path))
    if kept.size < strokes.size { scene.redraw(id, kept) }
  }
}

spec fn is_rubbed(stroke: Stroke, path: [Point]) -> Bool {
  any rubbed in path {
    any own in stroke.points {
      (dx, dy) = (own.x - rubbed.x, own.y - rubbed.y)
      dx * dx + dy * dy <= eraser_reach * eraser_reach
    }
  }
}

// The figure that a press at this point means: the narrowest that has ink there, or else the
// narrowest that's around it.
pub fn figure_at(scene: Scene, point: Point) -> Int? {
  around =
    scene.figures.keys().filter(id => scene.figures[id].bounds().padded(grabbing_reach).has(point))
  around.min_by(id => {
    has_ink = scene.pose(id)
      .all_strokes()
      .any(stroke => stroke.respaced().passes_near(point, grabbing_reach))
    (not has_ink, scene.figures[id].doodle.bounds.width())
  })
}
