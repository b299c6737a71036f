// Which figure a press means, in a crowd whose lines run close together.
import random { Rng }
import ./drawings { Pen, by_hand, moved, scene_of }
import ./growth { Pull }
import ./joining { drawn, person }
import ./picking { Pick }
import ./sessions { some_drawing }
import ./shapes { line }

fn huddle(edit rng: Rng) -> Scene {
  var scene = Scene()
  for _ in 0..rng.between(2, 4) {
    drawing = moved(some_drawing(edit rng), rng.between(-120, 120), rng.below(100))
    id = scene.add(drawing.map(stroke => by_hand(stroke, 2, edit rng)))
    if rng.chance(0.6) { scene.set_pull(id, rng.below(900)) }
  }

  if rng.chance(0.3) { scene.link(1, 2) }
  scene
}

fn distance_to_segment(point: Point, from: Point, to: Point) -> F64 {
  (x, y) = (F64(point.x - from.x), F64(point.y - from.y))
  (across, up) = (F64(to.x - from.x), F64(to.y - from.y))
  along = ((x * across + y * up) / max(across * across + up * up, 1.0)).clamp(0.0, 1.0)
  (x - across * along).hypot(y - up * along)
}

fn distance_to_lines(point: Point, strokes: [Stroke]) -> F64 {
  var nearest = 1e9
  for stroke in strokes {
    for i, to in stroke.points {
      nearest = min(nearest, distance_to_segment(point, stroke.points[max(0, i - 1)], to))
    }
  }

  nearest
}

// Points are whole numbers, so the page may be out by one or two in each distance.
test "a press takes the nearest line as it's shown, or else the narrowest figure round it" (
  seed: u32,
) {
  var rng = random.new(seed)
  scene = huddle(edit rng)
  ids = scene.figures.keys()
  shown = ids.map(id => scene.pose(id).all_strokes())
  strokes = shown.flatten()
  for miss in [0, 0, 0, 10, 10, 40, 40, 120] {
    points = strokes[rng.below(strokes.size)].points
    i = rng.below(points.size)
    aim = points[max(0, i - 1)].toward(points[i], rng.below(10), 10)
    press = Point(aim.x + rng.between(-miss, miss), aim.y + rng.between(-miss, miss))
    gaps = shown.map(lines => distance_to_lines(press, lines))
    nearest = gaps.min() else panic("there's nobody")
    if nearest <= 38.0 {
      expect figure_at(scene, press) is some(id) and gaps[id - 1] <= nearest + 3.0
    } else if nearest > 43.0 {
      around = ids.filter(id => scene.figures[id].bounds().padded(40).has(press))
      expect figure_at(scene, press) == around.min_by(id => scene.figures[id].bounds().width())
    }
  }
}

test "where lines cross, Pull and Link take the narrowest figure, and Move the first one drawn" {
  desk: List<Stroke> = [Pen {}.line([(-150, 0), (-150, 150), (150, 150), (150, 0)])]
  post: List<Stroke> = [Pen {}.line([(0, 0), (0, 300)])]
  (scene, narrowest) = each((scene_of([desk, post]), 2), (scene_of([post, desk]), 1))
  expect figure_at(scene, Point(0, 150)) == narrowest
  expect Pick {}.after_press(scene, Point(0, 150), 20) == Pick.whole(scene, 1)
}

test "a press on a very long leg grabs its owner, and not a neighbor" {
  var scene = Scene()
  table_top = scene.add([line(:black, [(-150, 0), (-150, 120), (150, 120), (150, 0)])])
  lamp = scene.add([line(:black, [(60, 0), (60, 300), (130, 300)])])
  for id in [table_top, lamp] { scene.set_pull(id, 2400) }
  expect figure_at(scene, Point(150, 1260)) == table_top
}

test "a press anywhere along a line grabs its figure, at any pull" (pull: Pull, seed: u32) {
  var rng = random.new(seed), scene = Scene()
  height = rng.between(60, 300)
  wide = scene.add([line(:black, [(-150, 0), (-150, height), (150, height), (150, 0)])])
  narrow = scene.add([line(:black, [(60, 0), (60, 400), (130, 400)])])
  for id in [wide, narrow] { scene.set_pull(id, pull) }
  y = rng.below(height + pull - 50)
  expect figure_at(scene, Point(150, y)) == wide and figure_at(scene, Point(60, y)) == narrow
}

test "a figure is grabbed where it has been pulled to" {
  var scene = drawn(person(0) + person(400))
  second = scene.figures.keys()[1]
  expect figure_at(scene, Point(400, 900)) is none
  scene.set_pull(second, 500)
  expect figure_at(scene, Point(400, 900)) == second
}
