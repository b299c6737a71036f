// Copies the picked strokes, and puts the copies to their right.
import ./geometry { paper_edge }
import ./picking { Pick }
import ./scene { Scene }

pub const most_figures = 30
pub const most_strokes = 600

// From the pick's right edge to the copies' left edge, which is 10 cm.
const gap = 30

pub type Obstacle = too_many_figures | too_many_strokes | off_the_paper

// Why the pick can't be copied, or none if it can.
pub fn find_obstacle(scene: Scene, pick: Pick) -> Obstacle? {
  strokes = scene.figures.keys().sum(id => Int(scene.figures[id].doodle.strokes.size))
  if scene.figures.size + pick.whole_figures(scene).size > most_figures { return :too_many_figures }
  if strokes + pick.strokes(scene).size > most_strokes { return :too_many_strokes }
  if pick.bounds(scene).right + shift_for(scene, pick) > paper_edge { return :off_the_paper }
  none
}

fn shift_for(scene: Scene, pick: Pick) -> Int { pick.bounds(scene).width() + gap }

// Returns the copies as a pick. If there's an obstacle, it changes nothing and returns `pick`.
pub fn copy_picked(edit scene: Scene, pick: Pick) -> Pick {
  if find_obstacle(scene, pick) is not none { return pick }
  before = scene
  dx = shift_for(before, pick)
  var twins = Map<Int, Int>(), copied = Pick {}
  for id, figure in before.figures {
    strokes = figure.doodle.strokes
    copies = pick.among(id, strokes).map(stroke => stroke.moved(dx, 0))
    if copies.is_empty() { continue }
    if copies.size == strokes.size {
      twin = scene.add(copies, is_apart: true)
      scene.set_pull(twin, figure.pull)
      twins[id] = twin
      copied.add(twin, 0, copies.size)
    } else {
      scene.redraw(id, strokes + copies)
      copied.add(id, strokes.size, copies.size)
    }
  }

  for link in before.links {
    if twins.get(link.first.figure) is some(one) and twins.get(link.second.figure) is some(other) {
      scene.link(one, other)
    }
  }

  copied
}
