// Copies the picked strokes, and puts the copies to their right.
import ./geometry { paper_edge }
import ./picking { Pick }
import ./scene { Figure, Link, Scene }
import ./stroke { Stroke }

pub const most_figures = 30
pub const most_strokes = 600

// From the pick's right edge to the copies' left edge, which is 10 cm.
const gap = 30

pub type Obstacle = too_many_figures | too_many_strokes | off_the_paper

// Why the pick can't be copied, or none if it can.
pub fn find_obstacle(scene: Scene, pick: Pick) -> Obstacle? {
  // The numbers are the README's, written out so that changing a constant can't change the rule.
  spec area = pick.bounds(scene)
  claim (result is none)
    == (scene.figures.size + pick.whole_figures(scene).size <= 30
      and count_strokes(scene) + pick.strokes(scene).size <= 600
      and area.right + 30 + (area.right - area.left) <= 20_000)

  if scene.figures.size + pick.whole_figures(scene).size > most_figures { return :too_many_figures }
  if count_strokes(scene) + pick.strokes(scene).size > most_strokes { return :too_many_strokes }
  if pick.bounds(scene).right + shift_for(scene, pick) > paper_edge { return :off_the_paper }
  none
}

fn count_strokes(scene: Scene) -> Int {
  scene.figures.keys().sum(id => Int(scene.figures[id].doodle.strokes.size))
}

fn shift_for(scene: Scene, pick: Pick) -> Int { pick.bounds(scene).width() + gap }

// Returns the copies as a pick. If there's an obstacle, it changes nothing and returns `pick`.
pub fn copy_picked(edit scene: Scene, pick: Pick) -> Pick {
  spec before = old scene
  spec is_copied = find_obstacle(before, pick) is none
  spec originals = pick.whole_figures(before)
  spec shift = pick.bounds(before).right + 30 - pick.bounds(before).left
  claim if not is_copied { identical(scene, before) }

  // Every figure keeps its strokes, its pull and its links. One that's partly picked gains copies.
  claim every id, was in before.figures { scene.figures.get(id)?.pull == was.pull }
  claim every link in before.links { scene.has_link(link.first.figure, link.second.figure) }
  claim if is_copied {
    every id, was in before.figures {
      drawn = was.doodle.strokes
      scene.strokes_of(id)
        == if originals.has(id) { drawn } else { drawn + moved_right(pick.among(id, drawn), shift) }
    }
  }

  // Each whole figure gains a twin, and no other figure is added.
  claim if is_copied {
    scene.figures.size == before.figures.size + originals.size <= 30 and every id in originals {
      any twin, figure in scene.figures {
        not before.figures.has(twin) and is_twin(figure, before.figures[id], shift)
      }
    }
  }

  if find_obstacle(scene, pick) is not none { return pick }
  original = scene
  whole = pick.whole_figures(scene)
  dx = shift_for(scene, pick)
  copy_parts(edit scene, pick, whole, dx)
  prove dx == shift and whole == originals

  // The whole figures are still as they were, so their twins match the originals.
  spec parted = scene
  prove every id in whole {
    parted.figures[id].doodle.strokes == before.figures[id].doodle.strokes
      and parted.figures[id].pull == before.figures[id].pull
  }

  twins = copy_figures(edit scene, whole, dx)
  prove every i, id in whole {
    scene.figures.get(twins[i]) is some(figure)
      and not before.figures.has(twins[i])
      and is_twin(figure, before.figures[id], shift)
  }

  added_strokes(scene, original)
}

fn moved_right(strokes: [Stroke], dx: Int) -> List<Stroke> {
  claim are_moved_right(result, strokes, dx)

  strokes.map(stroke => stroke.moved(dx, 0))
}

spec fn are_moved_right(copies: [Stroke], drawn: [Stroke], dx: Int) -> Bool {
  copies.size == drawn.size and every i, was in drawn { copies[i].is_moved(was, dx, 0) }
}

spec fn is_twin(twin: Figure, figure: Figure, dx: Int) -> Bool {
  are_moved_right(twin.doodle.strokes, figure.doodle.strokes, dx)
    and twin.pull == figure.pull
    and twin.is_apart
}

// Copies of only some of a figure's strokes join that figure.
fn copy_parts(edit scene: Scene, pick: Pick, whole: [Int], dx: Int) {
  spec before = old scene
  claim scene.has_pulls_and_links_of(before) and scene.figures.size == before.figures.size
  claim every id, was in before.figures {
    drawn = was.doodle.strokes
    scene.strokes_of(id)
      == if whole.has(id) { drawn } else { drawn + moved_right(pick.among(id, drawn), dx) }
  }

  ids = scene.figures.keys()
  for at, id in ids {
    invariant scene.has_pulls_and_links_of(before) and scene.figures.size == before.figures.size
    invariant every other, was in before.figures {
      drawn = was.doodle.strokes
      scene.strokes_of(other)
        == if whole.has(other) or not ids[..at].has(other) {
          drawn
        } else {
          drawn + moved_right(pick.among(other, drawn), dx)
        }
    }

    strokes = scene.figures[id].doodle.strokes
    prove strokes == before.figures[id].doodle.strokes
    copies = moved_right(pick.among(id, strokes), dx)
    if not whole.has(id) and not copies.is_empty() { scene.redraw(id, strokes + copies) }
  }
}

// Adds a twin of each of these figures, and returns the twins' ids in the same order.
fn copy_figures(edit scene: Scene, ids: [Int], dx: Int) -> ignorable List<Int> {
  spec before = old scene
  proved require every id in ids { scene.figures.has(id) }
  claim are_twins(scene, result, before, ids, dx)

  // Twins are linked just where their originals are.
  claim scene.links.starts_with(before.links)
  claim copies_links(scene, before.links, ids, result)
  claim every link in scene.links { before.links.has(link) or is_copy(link, before, ids, result) }

  var twins = List<Int>()
  for at, id in ids {
    invariant are_twins(scene, twins, before, ids[..at], dx) and scene.links == before.links

    pull = scene.figures[id].pull
    twin = scene.add(moved_right(scene.figures[id].doodle.strokes, dx), is_apart: true)
    scene.set_pull(twin, pull)
    twins.push(twin)
  }

  spec unlinked = scene
  links = scene.links
  for at, link in links {
    invariant every id: Int { identical(scene.figures.get(id), unlinked.figures.get(id)) }
    invariant copies_links(scene, links[..at], ids, twins)
    invariant every tied in scene.links {
      before.links.has(tied) or is_copy(tied, before, ids, twins)
    }

    if ids.find(link.first.figure) is some(one) and ids.find(link.second.figure) is some(other) {
      scene.link(twins[one], twins[other])
    }
  }

  twins
}

// Whether the scene has the figures from before, unchanged, and a new twin for each of `ids`.
spec fn are_twins(scene: Scene, twins: [Int], before: Scene, ids: [Int], dx: Int) -> Bool {
  twins.size == ids.size
    and scene.figures.size == before.figures.size + ids.size
    and (every id, was in before.figures { identical(scene.figures.get(id), some(was)) })
    and every i, twin in twins {
      not before.figures.has(twin)
        and (every j in 0..i { twins[j] != twin })
        and scene.figures.get(twin) is some(figure)
        and before.figures.get(ids[i]) is some(was)
        and is_twin(figure, was, dx)
    }
}

spec fn copies_links(scene: Scene, links: [Link], ids: [Int], twins: [Int]) -> Bool {
  twins.size == ids.size and every link in links {
    if ids.find(link.first.figure) is some(one) and ids.find(link.second.figure) is some(other) {
      scene.has_link(twins[one], twins[other])
    }
  }
}

spec fn is_copy(link: Link, before: Scene, ids: [Int], twins: [Int]) -> Bool {
  twins.size == ids.size and any i, one in twins {
    any j, other in twins { link.joins(one, other) and before.has_link(ids[i], ids[j]) }
  }
}

fn added_strokes(scene: Scene, before: Scene) -> Pick {
  var added = Pick {}
  for id, figure in scene.figures {
    had = before.figures.get(id)?.doodle.strokes.size else 0
    added.add(id, had, figure.doodle.strokes.size - had)
  }

  added
}
