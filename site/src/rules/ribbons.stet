// A link is drawn as a ribbon from one grip to the other, tied in a bow.
import ./geometry { Point }
import ./scene { Grip, Link, Scene }
import ./shapes { line }
import ./stroke { Stroke }

pub fn ribbon(scene: Scene, link: Link) -> List<Stroke> {
  // It runs from the ink of one figure as it's shown to that of the other. However far they're
  // pulled, its ends are just as far apart as they were drawn.
  claim result.first() is some(cord)
    and cord.points.first() is some(start)
    and cord.points.last() is some(end)
    and if scene.links.has(link) {
      end.x - start.x == link.second.at.x - link.first.at.x
        and end.y - start.y == link.second.at.y - link.first.at.y
        and is_shown_at(scene, link.first, start)
        and is_shown_at(scene, link.second, end)
    }

  (from, to) = (held_at(scene, link.first), held_at(scene, link.second))
  sag = (to.x - from.x).abs() / 10
  curve = List.filled_by(21, step => {
    point = from.toward(to, step, 20)
    Point(point.x, point.y - sag * step * (20 - step) / 100)
  })

  Point { x, y } = curve[10]
  loops = [-26, 26].map(dx => line(:pink, [(x, y), (x + dx, y + 15), (x + dx, y - 15), (x, y)]))
  [Stroke.through(:pink, curve)].list() + loops
}

// Whether the figure's pose takes all of the ink that was drawn at the grip to this point.
spec fn is_shown_at(scene: Scene, grip: Grip, point: Point) -> Bool {
  scene.figures.get(grip.figure) is some(figure)
    and point.x == grip.at.x
    and point.y == grip.at.y + figure.pull
    and if scene.pose(grip.figure) returns pose { figure.doodle.raises(pose, grip.at, figure.pull) }
}

// This saves working out the pose again, and is proved to agree with it.
fn held_at(scene: Scene, grip: Grip) -> Point {
  claim if any link in scene.links { link.first == grip or link.second == grip } {
    is_shown_at(scene, grip, result)
  }

  Point(grip.at.x, grip.at.y + scene.figures[grip.figure].pull)
}
