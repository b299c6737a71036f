// Moves the picked strokes. Each stays in its figure, wherever it's dropped.
import ./geometry { Bounds, Point, paper_edge }
import ./picking { Pick }
import ./scene { Scene }
import ./stroke { Stroke }

// Moves them by as much of `wanted` as the ground and the paper's edges allow, and returns that.
pub fn move_picked(edit scene: Scene, pick: Pick, wanted: Point) -> ignorable Point {
  spec before = old scene
  claim result == allowed_step(pick.bounds(before), wanted)
  claim every id: Int {
    are_shifted(scene.strokes_of(id), before.strokes_of(id), pick, id, result)
  }

  claim scene.has_pulls_and_links_of(before)

  // No ink is pushed into the ground, or off the paper, where it couldn't be saved.
  claim every id, figure in before.figures {
    every i, stroke in figure.doodle.strokes {
      every point in stroke.points { not pick.has(id, i) or may_move(point, result) }
    }
  }

  step = allowed_step(pick.bounds(scene), wanted)
  if step == Point(0, 0) { return step }
  ids = pick.figures(scene)
  for at, id in ids {
    invariant every other: Int {
      if ids[..at].has(other) {
        are_shifted(scene.strokes_of(other), before.strokes_of(other), pick, other, step)
      } else {
        identical(scene.figures.get(other), before.figures.get(other))
      }
    }

    invariant scene.has_pulls_and_links_of(before)

    // No figure is moved twice.
    prove not ids[..at].has(id)
    scene.redraw(id, shifted(scene.figures[id].doodle.strokes, pick, id, step))
    prove are_shifted(scene.strokes_of(id), before.strokes_of(id), pick, id, step)
  }

  step
}

fn shifted(strokes: [Stroke], pick: Pick, id: Int, step: Point) -> List<Stroke> {
  claim are_shifted(result, strokes, pick, id, step)

  List.filled_by(strokes.size, i => {
    if pick.has(id, i) { strokes[i].moved(step.x, step.y) } else { strokes[i] }
  })
}

// Whether a figure's picked strokes have all gone by `step`, and its others are as they were.
spec fn are_shifted(strokes: [Stroke], drawn: [Stroke], pick: Pick, id: Int, step: Point) -> Bool {
  strokes.size == drawn.size and every i, was in drawn {
    if pick.has(id, i) { strokes[i].is_moved(was, step.x, step.y) } else { strokes[i] == was }
  }
}

spec fn may_move(point: Point, step: Point) -> Bool {
  min(point.x, -paper_edge) <= point.x + step.x <= max(point.x, paper_edge)
    and min(point.y, 0) <= point.y + step.y <= max(point.y, paper_edge)
}

// What's below ground already may stay there, but goes no lower.
fn allowed_step(area: Bounds, wanted: Point) -> Point {
  // It falls short only at an edge or at the ground.
  claim result.x == wanted.x
    or (wanted.x < result.x <= 0 and area.left + result.x <= -paper_edge)
    or (wanted.x > result.x >= 0 and area.right + result.x >= paper_edge)
  claim result.y == wanted.y
    or (wanted.y < result.y <= 0 and area.bottom + result.y <= 0)
    or (wanted.y > result.y >= 0 and area.top + result.y >= paper_edge)

  Point(
    wanted.x.clamp(min(0, -paper_edge - area.left), max(0, paper_edge - area.right)),
    wanted.y.clamp(min(0, -area.bottom), max(0, paper_edge - area.top)),
  )
}
