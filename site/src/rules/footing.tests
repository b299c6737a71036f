// Whoever stands on the ground stays on it when linked, and goes up on stilts.
import ./drawings { Pen }
import ./scene { Scene }
import ./stroke { Stroke }

test "two people with big feet and short arms both stay on the ground" {
  pen = Pen {}
  person = pen.face() + [
    pen.line([(0, 190), (0, 90)]),
    pen.line([(-80, 0), (-50, 0), (0, 90), (50, 0), (80, 0)]),
    pen.line([(-35, 150), (35, 150)]),
  ]
  var scene = Scene()
  ids = [0, 400].map(x => scene.add(person.map(stroke => stroke.moved(x, 0))))
  scene.link(ids[0], ids[1])
  scene.set_pull(ids[0], 600)
  expect ids.map(id => scene.pose(id).strokes[5].bounds().bottom) == [0, 0]
}
