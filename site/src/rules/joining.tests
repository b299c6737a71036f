import random
import ./drawings { Pen, in_pieces, moved, stroke_counts }
import ./example { example_scene }
import ./sessions { expect_to_reload, some_drawing }
import ./shapes { arc, circle, line }
import ./sketching { draw }

pub fn person(x: Int) -> List<Stroke> {
  [
    circle(:black, (x, 400), 100),
    circle(:black, (x, 400), 5),
    line(:black, [(x, 300), (x, 0)]),
    line(:black, [(x - 120, 200), (x + 120, 200)]),
  ]
}

pub fn drawn(strokes: [Stroke]) -> Scene {
  var scene = Scene(), current: Int? = none
  for stroke in strokes { current = draw(edit scene, stroke, current) }
  scene
}

test "people who are drawn one after another stay apart, even if their hands meet" {
  expect stroke_counts(drawn(person(0) + person(260) + person(900))) == [4, 4, 4]
}

test "a foot that's drawn before its leg ends up on it" {
  foot = line(:black, [(0, 0), (60, 0)])
  expect stroke_counts(drawn([foot].list() + person(0))) == [5]
}

test "a hat that's added later goes to the person under it" {
  hat = line(:red, [(-60, 500), (0, 600), (60, 500)])
  expect stroke_counts(drawn(person(0) + person(400) + [hat])) == [5, 4]
}

test "an umbrella over two people is a figure of its own, though it touches them" {
  umbrella = [
    arc(:red, (150, 510), (260, 150), 0.0, 0.5),
    line(:red, [(-110, 510), (410, 510)]),
    line(:red, [(150, 510), (150, 180)]),
  ]
  expect stroke_counts(drawn(person(0) + person(300) + umbrella)) == [4, 4, 3]
}

test "a canopy of one stroke isn't taken in by a person who reaches up to it" {
  canopy = arc(:red, (150, 510), (260, 150), 0.0, 0.5)
  arm = line(:black, [(-120, 200), (-120, 480)])
  parade = person(0) + person(300) + [canopy] + person(900)
  expect stroke_counts(drawn(parade + [arm])) == [5, 4, 1, 4]
}

test "a stroke that touches two earlier figures goes to the nearer" {
  people = person(0) + person(260) + person(900)
  expect stroke_counts(drawn(people + [circle(:red, (140, 200), 8)])) == [4, 5, 4]
}

test "eyes that are drawn before their head end up in it" {
  eyes = [-35, 35].map(x => circle(:black, (x, 420), 6))
  rest = [circle(:black, (0, 400), 110), line(:black, [(0, 290), (0, 0)])]
  expect stroke_counts(drawn(eyes.list() + rest)) == [4]
}

type Size = Int where 60 <= it <= 200
type Pieces = Int where 1 <= it <= 4

test "a face or a shirt is one figure, whether its outline or what's in it is drawn first" (
  size: Size,
  pieces: Pieces,
  seed: u32,
) {
  var rng = random.new(seed)
  (outline, inside) = if rng.chance(0.5) {
    eyes = [-size / 2, size / 2].map(x => circle(:black, (x, 340), 4))
    (circle(:black, (0, 300), size), eyes.list() + [line(:red, [(-10, 260), (10, 260)])])
  } else {
    buttons = [230, 300, 370].map(y => circle(:red, (0, y), 8))
    (Pen {}.box(size, 150, 450), buttons.list())
  }

  // Each piece adjoins the last, since two larger figures would never merge.
  sides = in_pieces(outline, pieces, edit rng).sorted_by(it => {
    outline.points.find(it.points[1]) else panic("a piece is part of its outline")
  })

  strokes = if rng.chance(0.5) { sides + inside } else { inside + sides }
  expect stroke_counts(drawn(strokes)) == [strokes.size]
}

test "an arch doesn't take in a ball that's under it, nor a house the person who's in it" {
  arch = line(:red, [(-300, 0), (-300, 700), (300, 700), (300, 0)])
  house = Pen {}.box(300, -70, 700)
  expect stroke_counts(drawn([circle(:blue, (0, 100), 40), arch])) == [1, 1]
  expect stroke_counts(drawn(person(0) + [house])) == [4, 1]
}

test "a hat that's drawn under the umbrella goes to the girl who wears it" {
  var scene = example_scene()
  hat = line(:red, [(-620, 496), (-580, 600), (-540, 496)])
  expect draw(edit scene, hat, none) == 2
}

test "a stroke that touches just one figure joins it, whichever was drawn on last" (seed: u32) {
  var rng = random.new(seed), scene = Scene()
  gap = rng.between(250, 330)
  ids = [
    scene.add(person(0)),
    scene.add(person(gap)),
    scene.add([arc(:red, (150, 560), (300, 100), 0.0, 0.5), line(:red, [(-150, 560), (450, 560)])]),
  ]
  wearer = ids[rng.below(3)]
  ink = scene.figures[wearer].doodle.strokes.flat_map(stroke => stroke.points)
  from = ink[rng.below(ink.size)]
  stroke =
    line(:blue, [(from.x, from.y), (from.x + rng.between(-40, 40), from.y + rng.between(-40, 40))])

  // A rough hand may miss by 20.
  touched = ids.filter(id => {
    scene.figures[id].doodle.strokes.any(own => stroke.points.any(it => own.passes_near(it, 20)))
  })

  if touched == [wearer] {
    expect draw(edit scene, stroke, ids.get(rng.below(4))) == wearer
  }
}

test "an eye goes to the face that's being drawn, though a pole runs behind it" {
  var scene = Scene()
  scene.add([line(:red, [(40, 0), (40, 700)]), line(:red, [(40, 700), (200, 700)])])
  head = scene.add([circle(:black, (0, 400), 100)], is_apart: true)
  expect draw(edit scene, circle(:black, (40, 420), 5), head) == head
}

fn eye(x: Int, y: Int, radius: Int) -> List<Stroke> {
  [circle(:black, (x, y), radius), line(:black, [(x, y)])]
}

test "two eyes with pupils that are drawn before their head both end up in it" {
  y = each(420, 370)
  eyes = eye(-60, y, 25) + eye(60, y, 25)
  face = eyes + [circle(:black, (0, 380), 160), line(:black, [(-50, 320), (0, 290), (50, 320)])]
  legs = [-40, 40].map(x => line(:black, [(x, 225), (x, 0)]))
  var scene = drawn(face + legs)
  expect stroke_counts(drawn(eyes)) == [2, 2] and stroke_counts(scene) == [8]

  id = scene.figures.keys()[0]
  scene.set_pull(id, 600)
  shown = scene.pose(id).all_strokes()
  expect shown[..6] == moved(face, 0, 600)
  expect shown[6..].map(leg => leg.bounds().bottom) == [0, 0]
  expect scene.lowered(0).pose(id).all_strokes() == face + legs
}

type Radius = Int where 130 <= it <= 260

// The eyes may be far from the outline or close to it. A brow over both is taken for a shelter.
test "a face is one figure, however many strokes its features have when the head comes" (
  radius: Radius,
  is_in_halves: Bool,
  seed: u32,
) {
  var rng = random.new(seed)
  (x, y) = (rng.between(45, radius / 2), 400 + rng.between(-10, radius / 4))
  var features = [-x, x]
    .map(at => {
      rings = List.filled_by(rng.below(3), i => circle(:blue, (at, y), 6 + i * 5))
      eye(at, y, rng.between(12, 18)) + rings
    })
    .list()

  if rng.chance(0.5) { features.push(eye(0, 400 - radius * 2 / 3, 15)) }
  rng.shuffle(edit features)
  if y + 80 < 400 + radius * 3 / 4 and rng.chance(0.5) {
    features.push([line(:black, [(-x - 5, y + 80), (x + 5, y + 80)])])
  }

  from = F64(rng.below(8)) / 8.0
  head: List<Stroke> = if is_in_halves {
    [from, from + 0.5].map(start => arc(:black, (0, 400), (radius, radius), start, start + 0.5))
  } else {
    [arc(:black, (0, 400), (radius, radius), from, from + 1.0)]
  }

  strokes = features.flat_map(it => it) + head
  scene = drawn(strokes)
  expect stroke_counts(scene) == [strokes.size]
  expect strokes.all(stroke => scene.figures.values()[0].doodle.strokes.has(stroke))
}

type Reason = linked | pulled | begun_apart | has_plain_slice

test "an outline leaves out a figure that's linked, pulled, begun apart or partly plain" {
  (reason, is_newest) = (each(Reason.all), each(false, true))
  var scene = Scene()
  stalk: List<Stroke> = if reason == :has_plain_slice {
    [line(:red, [(60, 395), (60, 300)])]
  } else {
    []
  }

  free = scene.add(eye(-60, 420, 25))
  spared = scene.add(eye(60, 420, 25) + stalk, is_apart: reason == :begun_apart)
  if reason == :linked { scene.link(spared, scene.add(person(900))) }
  if reason == :pulled { scene.set_pull(spared, 60) }
  was = scene.figures[spared]

  outline = circle(:black, (0, 380), each(130, 200))
  head = draw(edit scene, outline, if is_newest { spared } else { free })
  expect scene.figures[head].doodle.strokes == eye(-60, 420, 25) + [outline]
  expect scene.figures[spared] == was
}

test "a line through two figures isn't an outline, whichever way it runs" (seed: u32) {
  var rng = random.new(seed)
  (dx, dy) = (rng.between(-150, 150), rng.between(120, 150))
  eyes = eye(0, 400, 25) + eye(dx, 400 + dy, 25)
  scene = drawn(eyes + [line(:red, [(-dx, 400 - dy), (dx * 2, 400 + dy * 2)])])
  expect stroke_counts(scene) == [2, 3]
}

test "a house that's drawn round two people takes in neither, but joins one if it touches their feet" {
  (floor, counts): (Int, List<Int>) = each((-30, [9, 9, 1]), (0, [9, 10]))
  people = [-120, 120].flat_map(x => moved(Pen {}.person(), x, 0))
  house = line(:black, [(-300, floor), (300, floor), (300, 400), (-300, 400), (-300, floor)])
  expect stroke_counts(drawn(people + [house])) == counts
}

test "arms that reach to a neighbor and an umbrella go to the face that's between them" {
  var scene = Scene()
  scene.add(moved(Pen {}.person(), -240, 0))
  scene.add(Pen {}.umbrella())
  face = scene.add(moved(Pen {}.face(), -100, 0))
  expect draw(edit scene, line(:black, [(-180, 180), (0, 180)]), face) == face
  expect stroke_counts(scene) == [9, 2, 5]
}

test "a head in two halves takes in a nose that the first half almost closed in" {
  features = eye(62, 425, 13) + eye(0, 314, 15) + eye(-62, 425, 18)
  head = [0.375, 0.875].map(from => arc(:black, (0, 400), (130, 130), from, from + 0.5))
  expect stroke_counts(drawn(features + head)) == [8]
}

// Each figure is begun with New figure.
fn drawn_apart(figures: [List<Stroke>]) -> Scene {
  var scene = Scene()
  for strokes in figures {
    var current = scene.add([strokes[0]], is_apart: true)
    for stroke in strokes[1..] { current = draw(edit scene, stroke, current) }
  }

  scene
}

const pen = Pen {}
const party_hat = pen.line([(-35, 245), (35, 245), (0, 310), (-35, 245)])

test "a roof joins its walls, and goes up with them, though someone is in the house" {
  var scene = drawn_apart([pen.person(), pen.house()])
  expect stroke_counts(scene) == [9, 3]
  scene.set_pull(2, 600)
  expect scene.pose(2).strokes[2] == pen.house()[2].moved(0, 600)
  expect scene.pose(1).all_strokes() == pen.person()
  expect scene.lowered(0).pose(2).all_strokes() == pen.house()
  expect_to_reload(scene)
}

test "arms over a child, and a hat over a table, join the person that they touch" {
  grown_up = Pen { percent: 200 }.person()[..5] + [
    pen.line([(0, 180), (-70, 0)]),
    pen.line([(0, 180), (70, 0)]),
    pen.line([(-170, 320), (170, 320)]),
  ]
  table = [pen.line([(-120, 150), (120, 150)])].list()
    + [-100, 100].map(x => pen.line([(x, 150), (x, 0)]))
  figures: List<List<Stroke>> = each(
    [moved(pen.person(), 150, 0), grown_up],
    [table, moved(pen.person() + [party_hat], 0, 150)],
  )
  scene = drawn_apart(figures)
  expect scene.figures.keys().map(id => scene.pose(id).all_strokes()) == figures
  expect_to_reload(scene)
}

test "a canopy over two people starts a figure, unless it touches a pole that one of them has" {
  (umbrella, counts): (List<Stroke>, List<Int>) =
    each((pen.umbrella(), [9, 9, 2]), (pen.umbrella().reversed(), [9, 11]))
  var scene = drawn_apart([-60, 60].map(x => moved(pen.person(), x, 0))), current = 2
  for stroke in umbrella { current = draw(edit scene, stroke, current) }
  expect stroke_counts(scene) == counts
  expect_to_reload(scene)
}

test "a hat goes to the person in a house, though the house was drawn on last" {
  var scene = drawn_apart([pen.person(), pen.house()[..2].list()])
  expect draw(edit scene, pen.line([(-45, 250), (45, 250)]), 2) == 1
}

test "a line of any width joins a figure that it touches, whoever is below it or round it" (
  seed: u32,
) {
  var rng = random.new(seed), scene = Scene()
  for _ in 0..rng.between(2, 4) {
    drawing = if rng.chance(0.3) { Pen { percent: 150 }.house() } else { some_drawing(edit rng) }
    lift = if rng.chance(0.5) { 0 } else { rng.below(300) }
    scene.add(moved(drawing, rng.between(-200, 200), lift), is_apart: true)
  }

  ids = scene.figures.keys()
  ink = scene.figures[ids[rng.below(ids.size)]].doodle.strokes.flat_map(it => it.points)
  at = ink[rng.below(ink.size)]
  ends = [-1, 1].map(side => (at.x + side * rng.below(300), at.y + rng.between(-60, 60)))
  stroke = line(:red, [ends[0], (at.x, at.y), ends[1]])
  touched = ids.filter(id => {
    scene.figures[id].doodle.strokes.any(own => stroke.points.any(it => own.passes_near(it, 20)))
  })

  // The one exception is a line inside the figure that's being drawn, such as an eye, which touches
  // only what runs behind that figure and out of it.
  current = ids[rng.below(ids.size)]
  around = scene.figures[current].bounds().padded(20)
  is_exception = around.has(stroke.bounds().center())
    and not touched.any(id => around.encloses(scene.figures[id].bounds()))
  joined = draw(edit scene, stroke, current)
  expect touched.has(joined) or (is_exception and joined == current)
  expect scene.figures.keys() == ids
}

test "a canopy that touches nobody starts a figure, though it's near enough to join one" {
  var scene = drawn_apart([-60, 60].map(x => moved(pen.person(), x, 0)))
  gap = each(21, 50, 80)
  expect draw(edit scene, pen.dome().moved(0, gap - 80), 2) == 3
}
