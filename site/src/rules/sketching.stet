// Drawing and erasing. Which figure a stroke belongs to is guessed in joining.stet.
import ./geometry { Point }
import ./joining { guess_joining }
import ./scene { Scene }
import ./stroke { Stroke }

const eraser_reach = 22

// Adds a stroke, and returns the id of the figure that it became part of.
pub fn draw(edit scene: Scene, stroke: Stroke, last_drawn_on: Int?) -> Int {
  // That figure has its own strokes, then those that it took in, and then the new one.
  spec before = old scene
  spec taken_in = guess_joining(before, stroke, last_drawn_on).taken_in
  claim scene.strokes_of(result)
    == before.strokes_of(result) + taken_in.flat_map(id => before.strokes_of(id)) + [stroke]
  claim every id in taken_in { not scene.figures.has(id) }
  claim every id: Int {
    id == result or taken_in.has(id) or identical(scene.figures.get(id), before.figures.get(id))
  }

  // No stroke, pull or link is ever lost.
  claim every id, figure in before.figures {
    every drawn in figure.doodle.strokes {
      scene.strokes_of(id).has(drawn) or scene.strokes_of(result).has(drawn)
    }
  }

  claim every id, figure in before.figures { (scene.figures.get(id)?.pull else 0) == figure.pull }
  claim every link in before.links { scene.has_link(link.first.figure, link.second.figure) }

  joining = guess_joining(scene, stroke, last_drawn_on)
  var strokes = joining.taken_in.flat_map(id => scene.figures[id].doodle.strokes)
  spec gathered = strokes
  prove gathered == taken_in.flat_map(id => before.strokes_of(id))
  prove every id in taken_in {
    every drawn in before.strokes_of(id) { gathered.has(drawn) }
  }

  strokes.push(stroke)
  id = if joining.host is some(host) {
    scene.redraw(host, scene.figures[host].doodle.strokes + strokes)
    host
  } else {
    scene.add(strokes, is_shelter: joining.is_shelter)
  }

  remove_all(edit scene, joining.taken_in)
  prove scene.strokes_of(id) == before.strokes_of(id) + gathered + [stroke]
  prove every drawn in gathered { scene.strokes_of(id).has(drawn) }
  prove every drawn in before.strokes_of(id) { scene.strokes_of(id).has(drawn) }
  id
}

fn remove_all(edit scene: Scene, ids: [Int]) {
  claim every id in ids { not scene.figures.has(id) }
  claim every id: Int {
    ids.has(id) or identical(scene.figures.get(id), (old scene).figures.get(id))
  }

  claim every link in (old scene).links {
    scene.links.has(link) or ids.has(link.first.figure) or ids.has(link.second.figure)
  }

  for id in ids { scene.remove(id) }
}

// Removes every stroke that passes under a point of `path`.
pub fn erase(edit scene: Scene, path: [Point]) {
  spec before = old scene
  claim every id: Int {
    scene.strokes_of(id) == before.strokes_of(id).filter(stroke => not is_rubbed(stroke, path))
  }

  claim every id, figure in scene.figures { before.figures.get(id)?.pull == figure.pull }
  claim scene.keeps_links_of(before)

  ids = scene.figures.keys()
  for at, id in ids {
    invariant every other: Int {
      if ids[..at].has(other) {
        scene.strokes_of(other) == before.strokes_of(other).filter(it => not is_rubbed(it, path))
      } else {
        identical(scene.figures.get(other), before.figures.get(other))
      }
    }

    strokes = scene.figures[id].doodle.strokes
    kept = strokes.filter(stroke => not path.any(point => stroke.passes_near(point, eraser_reach)))
    prove kept == strokes.filter(stroke => not is_rubbed(stroke, path))
    if kept.size < strokes.size { scene.redraw(id, kept) }
  }
}

spec fn is_rubbed(stroke: Stroke, path: [Point]) -> Bool {
  any rubbed in path {
    any own in stroke.points {
      (dx, dy) = (own.x - rubbed.x, own.y - rubbed.y)
      dx * dx + dy * dy <= eraser_reach * eraser_reach
    }
  }
}
