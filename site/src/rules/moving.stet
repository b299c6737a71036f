// Moves the picked strokes. Each stays in its figure, wherever it's dropped.
import ./geometry { Bounds, Point, paper_edge }
import ./picking { Pick }
import ./scene { Scene }

// Moves them by as much of `wanted` as the ground and the paper's edges allow.
pub fn move_picked(edit scene: Scene, pick: Pick, wanted: Point) {
  step = allowed_step(pick.bounds(scene), wanted)
  if step == Point(0, 0) { return }
  for id in pick.figures(scene) {
    strokes = scene.figures[id].doodle.strokes
    scene.redraw(id, List.filled_by(strokes.size, i => {
      if pick.has(id, i) { strokes[i].moved(step.x, step.y) } else { strokes[i] }
    }))
  }
}

// What's below ground already may stay there, but goes no lower.
fn allowed_step(area: Bounds, wanted: Point) -> Point {
  Point(
    wanted.x.clamp(min(0, -paper_edge - area.left), max(0, paper_edge - area.right)),
    wanted.y.clamp(min(0, -area.bottom), max(0, paper_edge - area.top)),
  )
}
