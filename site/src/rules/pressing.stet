// What's shown under a press, and which figure that means to Pull and Link. Move makes its own
// choice among the same strokes, in picking.stet.
import ./geometry { Point }
import ./scene { Scene }
import ./stroke { Stroke }

const grabbing_reach = 40

// A stroke as it's shown, whose line is `gap` from a press. Its `place` is its figure's id, and its
// position in that figure's pose.
pub data Nearby { place: (Int, Int), stroke: Stroke, gap: Int }

// The strokes whose boxes come within `reach` of a point, in the order that they're painted.
pub fn find_nearby(scene: Scene, point: Point, reach: Int) -> List<Nearby> {
  var found = List<Nearby>()
  for id, _ in scene.figures {
    for position, stroke in take scene.pose(id).all_strokes() {
      if not stroke.bounds().padded(reach).has(point) { continue }
      gap = stroke.distance_to(point) else continue
      found.push(Nearby { place: (id, position), stroke, gap })
    }
  }

  found
}

// The figure that a press at this point means: the one whose line is nearest, or else the narrowest
// that's around it.
pub fn figure_at(scene: Scene, point: Point) -> Int? {
  figure_with_line_near(scene, point, grabbing_reach)
    else scene.figures.keys()
      .filter(id => scene.figures[id].bounds().padded(grabbing_reach).has(point))
      .min_by(id => scene.figures[id].bounds().width())
}

// Of the lines that are shown within `reach`, whose is the nearest. A tie goes to the narrowest
// figure.
pub fn figure_with_line_near(scene: Scene, point: Point, reach: Int) -> Int? {
  find_nearby(scene, point, reach)
    .filter_map(it => if it.gap <= reach { (it.place.0, it.gap) } else { none })
    .min_by(((id, gap)) => (gap, scene.figures[id].bounds().width()))?.0
}
