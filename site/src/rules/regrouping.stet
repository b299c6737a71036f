// Takes the picked strokes out of their figures.
import ./picking { Pick }
import ./scene { Scene }

// As with erasing, a figure goes when its last stroke does, and its links go with it.
pub fn remove_picked(edit scene: Scene, pick: Pick) {
  for id in scene.figures.keys() {
    strokes = scene.figures[id].doodle.strokes
    kept = pick.rest_of(id, strokes)
    if kept.size < strokes.size { scene.redraw(id, kept) }
  }
}
