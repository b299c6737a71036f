import ./growth { Pull }
import ./shapes { circle }

type Button = Int where 0 <= it <= 3

test "a ribbon stays on the button that it's tied to, and that keeps its hole" (
  held: Button,
  pull: Pull,
) {
  buttons =
    [150, 270, 390, 510].flat_map(y => [circle(:red, (0, y), 30), line(:black, [(0, y - 15)])])
  height = 150 + held * 120
  var scene = Scene()
  coat = scene.add(buttons + [line(:black, [(0, 0), (0, 600)])])
  hand = scene.add([line(:black, [(300, 0), (300, height), (100, height)])])
  scene.link(coat, hand)
  scene.set_pull(hand, pull)

  [from, .., to] = ribbon(scene, scene.links[0])[0].points else panic("there's no ribbon")
  shown = scene.pose(coat).strokes[held * 2..][..2]
  expect scene.figures[coat].doodle.patterns.size == 1
  expect shown == buttons[held * 2..][..2].map(stroke => stroke.moved(0, pull))
  expect shown[0].points.has(from) and to == Point(100, height + pull)
}
