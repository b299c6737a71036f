// Same height, which pulls everyone up to the highest top.
import ./growth { Pull, max_pull }
import ./scene { Scene }

pub fn level(edit scene: Scene) {
  before = scene
  highest = highest_top(before, before.figures.keys()) else return
  for id, _ in before.figures {
    if higher_pull(before, id, highest) is some(pull) { scene.set_pull(id, pull) }
  }
}

pub fn can_level(scene: Scene) -> Bool {
  highest = highest_top(scene, scene.figures.keys()) else return false
  scene.figures.any((id, _) => higher_pull(scene, id, highest) is not none)
}

// The pull that it gives a figure, or none if it leaves that one alone. A troupe shares one pull,
// so it stops when its tallest member gets there.
fn higher_pull(scene: Scene, id: Int, highest: Int) -> Pull? {
  troupe = scene.troupe(id)
  top = try highest_top(scene, troupe)
  pull = min(scene.figures[id].pull + highest - top, max_pull)
  if pull > scene.figures[id].pull and may_rise(scene, troupe) { pull } else { none }
}

fn highest_top(scene: Scene, ids: [Int]) -> Int? {
  ids.map(id => scene.figures[id].bounds().top).max()
}

// A ball is never stretched, and doesn't float off by itself. But a friend may carry it.
fn may_rise(scene: Scene, troupe: [Int]) -> Bool {
  details = troupe.filter(id => scene.figures[id].is_all_detail())
  details.size < troupe.size and details.all(id => scene.is_lifted_whole(id))
}
