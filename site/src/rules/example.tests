import ./growth { Pull }

test "the stockings, buttons, mane, spots and rungs are found, and nothing else" {
  figures = example_scene().figures.values()
  sizes = figures.map(figure => figure.doodle.patterns.map(pattern => Int(pattern.marks.size)))
  expect sizes == [[], [3, 3], [3], [], [5, 3], [4]]
}

test "every face stays round" (pull: Pull) {
  var scene = example_scene()
  for id in scene.figures.keys() { scene.set_pull(id, pull) }
  for (id, head) in [(1, 0), (2, 0), (3, 0), (5, 10), (6, 13)] {
    expect scene.pose(id).strokes[head] == scene.figures[id].doodle.strokes[head].moved(0, pull)
  }
}
