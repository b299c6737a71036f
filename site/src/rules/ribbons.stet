// A link is drawn as a ribbon from one grip to the other, tied in a bow.
import ./geometry { Point }
import ./scene { Grip, Link, Scene }
import ./shapes { line }
import ./stroke { Stroke }

pub fn ribbon(scene: Scene, link: Link) -> List<Stroke> {
  (from, to) = (held_at(scene, link.first), held_at(scene, link.second))
  sag = (to.x - from.x).abs() / 10
  curve = List.filled_by(21, step => {
    point = from.toward(to, step, 20)
    Point(point.x, point.y - sag * step * (20 - step) / 100)
  })

  Point { x, y } = curve[10]
  loops = [-26, 26].map(dx => line(:pink, [(x, y), (x + dx, y + 15), (x + dx, y - 15), (x, y)]))
  [Stroke.through(:pink, curve)].list() + loops
}

// Scene.pose claims that a grip rises by the whole pull.
fn held_at(scene: Scene, grip: Grip) -> Point {
  Point(grip.at.x, grip.at.y + scene.figures[grip.figure].pull)
}
