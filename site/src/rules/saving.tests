import ./example { example_scene }
import ./picture { picture }
import ./shapes { circle, line }

fn opened(text: Str) -> Scene {
  (json.try_decode<SavedScene>(text) else panic("not a save")).open()
}

test "the example opens just as it was saved" {
  expect opened(json.encode(save(example_scene()))) == example_scene()
}

test "links find their figures again after an earlier figure was removed" {
  var scene = Scene()
  ids = [0, 100, 200, 300].map(
    x => scene.add([circle(:red, (x, 50), 50)], is_apart: x == 100, is_shelter: x == 200)
  )
  scene.link(ids[3], ids[2])
  scene.set_pull(ids[2], 70)
  scene.remove(ids[0])

  reopened = opened(json.encode(save(scene)))
  expect reopened.figures.values() == scene.figures.values()
  expect reopened.links.map(link => (link.first.figure, link.second.figure)) == [(3, 2)]
}

test "a stroke at the edge of the paper is saved" {
  corner = each(Point(99_999, 99_999), Point(-99_999, -99_999)).on_paper()
  var scene = Scene()
  scene.add([line(:blue, [(corner.x, corner.y)])])
  expect opened(json.encode(save(scene))) == scene
}

test "a save with empty figures, senseless links and uneven pulls still opens" {
  scene = opened(
    `{"links":[[0,0],[0,9],[-1,0],[0,1],[1,0],[1,2]],"figures":[`
      + `{"pull":5,"is_apart":false,"strokes":[]},`
      + `{"pull":90,"is_apart":false,"strokes":[{"ink":"red","points":[]}]},`
      + `{"pull":0,"is_apart":false,"strokes":[{"ink":"red","points":[[7,8]]}]}]}`
  )
  expect scene.links.size == 2 and scene.figures.all((_, figure) => figure.pull == 90)
  expect picture(scene).contains("7,-98 7,-98")
}
