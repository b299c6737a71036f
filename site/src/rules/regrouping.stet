// Takes the picked strokes out of their figures, for good or to make a new one.
import ./picking { Pick }
import ./scene { Scene }

// As with erasing, a figure goes when its last stroke does, and its links go with it.
pub fn remove_picked(edit scene: Scene, pick: Pick) {
  for id in scene.figures.keys() {
    strokes = scene.figures[id].doodle.strokes
    kept = pick.rest_of(id, strokes)
    if kept.size < strokes.size { scene.redraw(id, kept) }
  }
}

// There's nothing to do if the pick is empty, or is exactly one figure already.
pub fn can_regroup(scene: Scene, pick: Pick) -> Bool {
  match pick.figures(scene) {
    [] => false
    [only] => not pick.whole_figures(scene).has(only)
    else => true
  }
}

// Makes the picked strokes one figure, and returns its id. It takes the place of the figures that
// are wholly picked, with their links and the greatest of their pulls.
pub fn regroup(edit scene: Scene, pick: Pick) -> Int {
  strokes = pick.strokes(scene)
  whole = pick.whole_figures(scene)
  pull = whole.map(id => scene.figures[id].pull).max() else 0
  friends = scene.figures.keys().filter(id => {
    not whole.has(id) and whole.any(member => scene.are_linked(member, id))
  })

  remove_picked(edit scene, pick)
  made = scene.add(strokes, is_apart: true)
  scene.set_pull(made, pull)
  for friend in friends { scene.link(made, friend) }
  made
}
