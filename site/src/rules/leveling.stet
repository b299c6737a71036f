// Same height, which pulls everyone up to the highest top.
import ./growth { Pull, max_pull }
import ./scene { Scene, members_share_a_troupe, pulls_change_nobody_who_rises_whole }

part proofs/leveling

pub fn level(edit scene: Scene) {
  spec was = old scene
  claim scene.has_drawings_of(was) and scene.links == was.links

  // Nobody gets shorter, and no top ends up higher than the highest was.
  claim every id, figure in was.figures { scene.figures[id].pull >= figure.pull }
  claim every id, _ in was.figures {
    any other, _ in was.figures { top_of(scene, id) <= top_of(was, other) }
  }

  // Just those who are due a pull get one, and they go all the way. So a second press finds nobody.
  claim every id, figure in was.figures {
    (scene.figures[id].pull != figure.pull) == is_due(was, id)
  }

  claim every id, _ in scene.figures { not is_due(scene, id) }

  // A figure that's all detail is never stretched.
  claim every id, figure in was.figures {
    not figure.doodle.is_all_detail()
      or scene.figures[id].pull == figure.pull
      or scene.rises_whole(id)
  }

  ids = scene.figures.keys()
  highest = highest_top(scene, ids) else return
  for at, id in ids {
    invariant is_on_the_way(scene, was, highest)
    invariant every done in ids[..at] { not is_due(scene, done) }

    spec before = scene
    if higher_pull(scene, id, highest) is some(pull) {
      scene.set_pull(id, pull)
      proof pull_stays_on_the_way(scene, before, was, id, highest)
      prove every done in ids[..=at] { not is_due(scene, done) } by {
        rising_makes_nobody_due(scene, before, done, highest)
      }
    }
  }

  prove every id, figure in was.figures {
    (scene.figures[id].pull != figure.pull) == is_due(was, id)
  } by {
    whoever_was_due_has_risen(scene, was, id, highest)
  }

  prove every id, _ in was.figures { scene.rises_whole(id) == was.rises_whole(id) } by {
    pulls_change_nobody_who_rises_whole(scene, was, id)
  }
}

pub fn can_level(scene: Scene) -> Bool {
  claim result == any id, _ in scene.figures { is_due(scene, id) }

  highest = highest_top(scene, scene.figures.keys()) else return false
  scene.figures.any((id, _) => higher_pull(scene, id, highest) is not none)
}

// Whether it's under the limit, someone is higher than all of its troupe, and that troupe may rise.
spec fn is_due(scene: Scene, id: Int) -> Bool {
  scene.figures.get(id) is some(figure)
    and figure.pull < max_pull
    and (any other, _ in scene.figures { is_below(scene, scene.troupe(id), top_of(scene, other)) })
    and spares_detail(scene, scene.troupe(id))
}

spec fn is_below(scene: Scene, ids: [Int], height: Int) -> Bool {
  every id in ids { top_of(scene, id) < height }
}

spec fn top_of(scene: Scene, id: Int) -> Int {
  if scene.figures.get(id) is some(figure) { figure.doodle.bounds.top + figure.pull } else { 0 }
}

spec fn spares_detail(scene: Scene, troupe: [Int]) -> Bool {
  (any id in troupe { not is_detail(scene, id) })
    and every id in troupe { not is_detail(scene, id) or scene.rises_whole(id) }
}

spec fn is_detail(scene: Scene, id: Int) -> Bool {
  scene.figures.get(id) is some(figure) and figure.doodle.is_all_detail()
}

// The pull that it gives a figure, or none if it leaves that one alone. A troupe shares one pull,
// so it stops when its tallest member gets there.
fn higher_pull(scene: Scene, id: Int, highest: Int) -> Pull? {
  proved require scene.figures.has(id) and is_highest(scene, highest)
  claim (result is not none) == is_due(scene, id)
  claim if result is some(pull) { is_far_enough(scene, id, pull, highest) }

  troupe = scene.troupe(id)
  top = try highest_top(scene, troupe)
  pull = min(scene.figures[id].pull + highest - top, max_pull)
  if pull > scene.figures[id].pull and may_rise(scene, troupe) { pull } else { none }
}

fn highest_top(scene: Scene, ids: [Int]) -> Int? {
  claim (result is none) == ids.is_empty()
  claim if result is some(top) {
    is_below(scene, ids, top + 1) and any id in ids { top_of(scene, id) == top }
  }

  ids.map(id => scene.figures[id].bounds().top).max()
}

// A ball is never stretched, and doesn't float off by itself. But a friend may carry it.
fn may_rise(scene: Scene, troupe: [Int]) -> Bool {
  claim result == spares_detail(scene, troupe)

  details = troupe.filter(id => scene.figures[id].doodle.is_all_detail())
  details.size < troupe.size and details.all(id => scene.is_lifted_whole(id))
}
