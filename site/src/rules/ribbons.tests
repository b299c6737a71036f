import ./drawings { moved }
import ./growth { Pull }
import ./shapes { circle }

type Button = Int where 0 <= it <= 3

test "a ribbon stays on the button that it's tied to, and that keeps its hole" (
  held: Button,
  pull: Pull,
) {
  buttons =
    [150, 270, 390, 510].flat_map(y => [circle(:red, (0, y), 30), line(:black, [(0, y - 15)])])
  height = 150 + held * 120
  var scene = Scene()
  coat = scene.add(buttons + [line(:black, [(0, 0), (0, 600)])])
  hand = scene.add([line(:black, [(300, 0), (300, height), (100, height)])])
  scene.link(coat, hand)
  scene.set_pull(hand, pull)

  [from, .., to] = ribbon(scene, scene.links[0])[0].points else panic("there's no ribbon")
  shown = scene.pose(coat).strokes[held * 2..][..2]
  expect scene.figures[coat].doodle.patterns.size == 1
  expect shown == moved(buttons[held * 2..][..2], 0, pull)
  expect shown[0].points.has(from) and to == Point(100, height + pull)
}

test "hands that meet at one point are tied with just a knot and its bow" {
  var scene = Scene()
  ids = [-100, 100].map(x => scene.add([line(:black, [(x, 0), (x, 200), (0, 200)])]))
  scene.link(ids[0], ids[1])
  scene.set_pull(ids[0], 300)
  strokes = ribbon(scene, scene.links[0])
  expect strokes.size == 3 and strokes[0].points == [Point(0, 500)]
}
