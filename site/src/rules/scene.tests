import ./drawings { moved, pulls }
import ./shapes { arc, circle, line }

// Its hands are at height 200, and its feet stick out farther than they do.
fn person(x: Int) -> List<Stroke> {
  [
    line(:black, [(x, 0), (x, 300)]),
    line(:black, [(x - 96, 200), (x + 96, 200)]),
    line(:black, [(x - 120, 0), (x + 120, 0)]),
    circle(:black, (x, 340), 40),
  ]
}

// Two people, with the ids 1 and 2, hold the umbrella 3. Figure 4 looks on.
fn parade() -> Scene {
  var scene = Scene()
  scene.add(person(-96))
  scene.add(person(96))
  scene.add([line(:red, [(0, 160), (0, 480)]), arc(:red, (0, 400), (200, 80), 0.0, 0.5)])
  scene.add(person(600))
  scene.link(1, 3)
  scene.link(3, 2)
  scene
}

test "pulling any of a troupe pulls them all, and nobody else" {
  var scene = parade()
  scene.set_pull(each(1, 2, 3), 500)
  expect pulls(scene) == [500, 500, 500, 0]
}

test "the people grow below their hands, and the umbrella is held up" (pull: Pull) {
  var scene = parade()
  scene.set_pull(1, pull)
  expect scene.pose(3).strokes == moved(scene.figures[3].doodle.strokes, 0, pull)
  for id in [1, 2] {
    expect scene.pose(id).strokes[1].points.all(point => point.y == 200 + pull)
    expect scene.pose(id).strokes[2].points.all(point => point.y == 0)
  }
}

test "a hand stays on the rung that it holds" (pull: Pull) {
  var scene = Scene()
  scene.add(person(0))
  rungs = List.filled_by(7, i => line(:red, [(96, 50 + i * 50), (176, 50 + i * 50)]))
  scene.add(rungs + [line(:red, [(176, 0), (176, 400)])])
  scene.link(1, 2)
  scene.set_pull(2, pull)
  expect scene.pose(2).strokes[3].points[0] == Point(96, 200 + pull)
}

test "people who stand apart are joined by their hands, and not their feet" {
  var scene = parade()
  scene.link(2, 4)
  expect (scene.links[2].first.at, scene.links[2].second.at) == (Point(192, 200), Point(504, 200))
}

test "linking brings the shorter up, and unlinking leaves them free" {
  var scene = parade()
  scene.set_pull(4, 300)
  scene.link(2, 4)
  expect pulls(scene) == [300, 300, 300, 300]
  scene.unlink(2, 3)
  scene.set_pull(4, 0)
  expect pulls(scene) == [300, 0, 300, 0]
}

test "a ring of links is fine, but no link is made twice, or from a figure to itself" {
  var scene = parade()
  for (first, second) in [(1, 2), (2, 1), (1, 1), (1, 99)] { scene.link(first, second) }
  scene.set_pull(2, 70)
  expect scene.links.size == 3 and pulls(scene) == [70, 70, 70, 0]
}

test "a hand that just misses the pole holds it, even though the canopy rests on the head" {
  var scene = Scene()
  scene.add(person(0))
  scene.add([line(:red, [(120, 120), (120, 380)]), line(:red, [(-80, 380), (320, 380)])])
  scene.link(2, 1)
  expect scene.links[0].second.at == Point(96, 200)
}

test "a person who stands a little higher than a friend isn't taken to be held up" {
  var scene = Scene()
  scene.add(person(-96))
  scene.add(moved(person(96), 0, 30))
  scene.link(1, 2)
  scene.set_pull(1, 500)
  expect scene.pose(2).strokes[2].points.all(point => point.y == 30)
}

test "two posts that are as close all the way up are tied at the lowest point that will do" {
  var scene = Scene()
  ids = [0, 30].map(x => scene.add([line(:black, [(x, 320), (x, 0)])]))
  scene.link(ids[0], ids[1])
  expect (scene.links[0].first.at, scene.links[0].second.at) == (Point(0, 80), Point(30, 80))
}
