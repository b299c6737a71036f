import ./drawings { stroke_counts }
import ./joining { drawn, person }

test "erasing a hand moves its grip, and erasing a figure unties it" {
  var scene = drawn(person(0) + person(300))
  ids = scene.figures.keys()
  scene.link(ids[0], ids[1])
  expect scene.links[0].first.at == Point(120, 200)
  erase(edit scene, [Point(-100, 200)])
  expect stroke_counts(scene) == [3, 4] and scene.links[0].first.at.y > 300
  erase(edit scene, [Point(0, 300), Point(0, 400)])
  expect stroke_counts(scene) == [4] and scene.links.is_empty()
}
