// Drawing and erasing. A child just draws, so this guesses which figure each stroke belongs to.
import ./geometry { Bounds, Point }
import ./scene { Figure, Scene }
import ./stroke { Stroke }

const joining_reach = 50
const eraser_reach = 22
const grabbing_reach = 40

// Adds a stroke, and returns the id of the figure that it became part of. `current` is the figure
// that the last stroke went to.
pub fn draw(edit scene: Scene, stroke: Stroke, current: Int?) -> Int {
  nearby = scene.figures.keys().filter(id => is_near(scene.figures[id], stroke))
  scraps = nearby.filter(id => is_scrap(scene, id))
  var hosts = nearby.filter(id => not scraps.has(id))

  // A stroke that shelters several figures, as an umbrella does, isn't part of any of them.
  is_shelter = shelters_several(scene, stroke.bounds())
  if is_shelter {
    hosts.retain(id => shelters_several(scene, scene.figures[id].doodle.bounds))
  }

  host = hosts.min_by(id => {
    distance = scene.figures[id].doodle.bounds.center().distance(stroke.bounds().center())
    (id != current, distance)
  })

  var strokes = scraps.flat_map(id => scene.figures[id].doodle.strokes)
  strokes.push(stroke)
  for id in scraps { scene.remove(id) }
  id = host else return scene.add(strokes, is_apart: is_shelter)
  scene.redraw(id, scene.figures[id].doodle.strokes + strokes)
  id
}

// A stroke is near a figure if it almost touches it, or is inside one of its closed shapes.
fn is_near(figure: Figure, stroke: Stroke) -> Bool {
  figure.doodle.strokes.any(own => {
    area = own.bounds()
    (own.is_filled and stroke.points.all(point => area.has(point)))
      or stroke.points.any(
        point => area.padded(joining_reach).has(point) and own.passes_near(point, joining_reach)
      )
  })
}

// A lone stroke, such as a foot that was drawn before its leg, is waiting to be joined to
// something.
fn is_scrap(scene: Scene, id: Int) -> Bool {
  figure = scene.figures[id]
  figure.doodle.strokes.size == 1
    and not figure.is_apart
    and figure.pull == 0
    and not scene.links.any(link => link.holds(id))
}

fn shelters_several(scene: Scene, roof: Bounds) -> Bool {
  sheltered = scene.figures.count((id, figure) => {
    center = figure.doodle.bounds.center()
    not is_scrap(scene, id) and roof.left < center.x < roof.right and center.y < roof.center().y
  })

  sheltered >= 2
}

// Removes every stroke that passes under a point of `path`.
pub fn erase(edit scene: Scene, path: [Point]) {
  for id in scene.figures.keys() {
    strokes = scene.figures[id].doodle.strokes
    kept = strokes.filter(stroke => not path.any(point => stroke.passes_near(point, eraser_reach)))
    if kept.size < strokes.size { scene.redraw(id, kept) }
  }
}

// The figure that a press at this point means: the narrowest that has ink there, or else the
// narrowest that's around it.
pub fn figure_at(scene: Scene, point: Point) -> Int? {
  around =
    scene.figures.keys().filter(id => scene.figures[id].bounds().padded(grabbing_reach).has(point))
  around.min_by(id => {
    has_ink = scene.pose(id).all_strokes().any(stroke => stroke.passes_near(point, grabbing_reach))
    (not has_ink, scene.figures[id].doodle.bounds.width())
  })
}
