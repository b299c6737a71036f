// Takes the picked strokes out of their figures, for good or to make a new one.
import ./growth { Pull }
import ./picking { Pick }
import ./scene { Scene }
import ./stroke { Stroke }

// As with erasing, a figure goes when its last stroke does, and its links go with it.
pub fn remove_picked(edit scene: Scene, pick: Pick) {
  spec before = old scene
  claim every id: Int {
    scene.strokes_of(id) == pick.rest_of(id, before.strokes_of(id))
  }

  claim every id: Int {
    scene.figures.has(id) == (before.figures.has(id) and not pick.whole_figures(before).has(id))
  }

  claim every id, figure in scene.figures { before.figures.get(id)?.pull == figure.pull }
  claim scene.keeps_links_of(before) and scene.adds_no_link_to(before)

  ids = scene.figures.keys()
  for at, id in ids {
    invariant every other: Int {
      if ids[..at].has(other) {
        scene.strokes_of(other) == pick.rest_of(other, before.strokes_of(other))
          and scene.figures.has(other) == not pick.whole_figures(before).has(other)
      } else {
        identical(scene.figures.get(other), before.figures.get(other))
      }
    }

    strokes = scene.figures[id].doodle.strokes
    kept = pick.rest_of(id, strokes)
    if kept.size < strokes.size { scene.redraw(id, kept) }
  }
}

// There's nothing to do if the pick is empty, or is exactly one figure already.
pub fn can_regroup(scene: Scene, pick: Pick) -> Bool {
  match pick.figures(scene) {
    [] => false
    [only] => not pick.whole_figures(scene).has(only)
    else => true
  }
}

// Makes the picked strokes one figure, and returns its id. It takes the place of the figures that
// are wholly picked, with their links and the greatest of their pulls.
pub fn regroup(edit scene: Scene, pick: Pick) -> Int {
  spec before = old scene
  spec merged = pick.whole_figures(before)
  claim scene.figures.get(result) is some(figure)
    and figure.doodle.strokes == pick.strokes(before)
    and figure.is_apart
    and figure.pull == greatest_pull(before, merged)
  claim every id: Int {
    id == result or scene.strokes_of(id) == pick.rest_of(id, before.strokes_of(id))
  }

  // Nobody who's left is written over, or gets shorter.
  claim every id, was in before.figures {
    merged.has(id)
      or (id != result and scene.figures.get(id) is some(left) and left.pull >= was.pull)
  }

  // Each link is kept or handed on, unless it would tie the new figure to itself. None is made up.
  claim every link in before.links {
    (one, other) =
      (heir(link.first.figure, merged, result), heir(link.second.figure, merged, result))
    one == other or scene.has_link(one, other)
  }

  claim every link in scene.links {
    any was in before.links {
      link.joins(heir(was.first.figure, merged, result), heir(was.second.figure, merged, result))
    }
  }

  strokes = pick.strokes(scene)
  whole = pick.whole_figures(scene)
  pull = greatest_pull(scene, whole)
  friends = friends_of(scene, whole)
  remove_picked(edit scene, pick)
  add_linked(edit scene, strokes, pull, friends)
}

spec fn heir(id: Int, merged: [Int], made: Int) -> Int {
  if merged.has(id) { made } else { id }
}

fn greatest_pull(scene: Scene, ids: [Int]) -> Pull {
  claim every id in ids { scene.figures[id].pull <= result }
  claim result == 0 or any id in ids { scene.figures[id].pull == result }

  ids.map(id => scene.figures[id].pull).max() else 0
}

// The other figures that are linked to any of these.
fn friends_of(scene: Scene, ids: [Int]) -> List<Int> {
  claim every id: Int {
    result.has(id) == (not ids.has(id) and any member in ids { scene.has_link(member, id) })
  }

  scene.figures.keys().filter(id => {
    not ids.has(id) and ids.any(member => scene.are_linked(member, id))
  })
}

// Adds a figure that's linked to each of its friends, who grow to match it.
fn add_linked(edit scene: Scene, strokes: [Stroke], pull: Pull, friends: [Int]) -> Int {
  proved require every id in friends {
    scene.figures.get(id) is some(friend) and friend.pull <= pull
  }

  spec before = old scene
  claim not before.figures.has(result)
  claim scene.figures.get(result) is some(figure)
    and figure.doodle.strokes == strokes
    and figure.is_apart
    and figure.pull == pull
  claim every id: Int {
    id == result or scene.strokes_of(id) == before.strokes_of(id)
  }

  claim every id, was in before.figures {
    scene.figures.get(id) is some(now) and now.pull >= was.pull
  }

  claim every id in friends { scene.has_link(result, id) }
  claim every link in before.links { scene.links.has(link) }
  claim every link in scene.links {
    before.links.has(link) or any id in friends { link.joins(result, id) }
  }

  made = scene.add(strokes, is_apart: true)
  scene.set_pull(made, pull)
  spec added = scene
  for at, friend in friends {
    invariant scene.has_drawings_of(added) and scene.figures[made].pull == pull
    invariant every id, was in added.figures {
      scene.figures[id].pull >= was.pull
        and (scene.figures[id].pull == was.pull or scene.figures[id].pull == pull)
    }

    invariant every id in friends[..at] { scene.has_link(made, id) }

    prove scene.figures.get(friend) is some(figure) and figure.pull <= pull
    scene.link(made, friend)
  }

  made
}
