// A stick person has nothing that repeats, however small it's drawn.
import random
import ./doodle { Doodle }
import ./drawings { Pen, both_legs, by_hand, feet_of, moved, posed }
import ./geometry { Point }
import ./growth { Pull }
import ./random_people { random_person }
import ./scene { Scene }
import ./stroke { Stroke }
import ./xray { highlights }

fn shows_repeats(strokes: [Stroke]) -> Bool {
  highlights(Doodle(strokes), posed(strokes, 600)).any(it => it.finding is :repeats | :added)
}

test "a stick person keeps its one face, and its limbs" {
  drawn = Pen { percent: each(60, 80, 100, 120, 200) }.person()
  strokes = posed(drawn, 600).all_strokes()
  expect strokes.size == 9 and not shows_repeats(drawn)
  expect strokes[..4] == moved(drawn[..4], 0, 600)
  body = strokes[4]
  expect body.bounds().top == strokes[0].bounds().bottom
  expect feet_of(strokes) == [0, 0]
  for leg in both_legs { expect strokes[leg].points.first() == body.points.last() }
  for arm in strokes[7..] { expect body.bounds().has(arm.points[0]) }
  expect posed(drawn, 0).all_strokes() == drawn
}

test "so does one with a blank head, and a single stroke for each pair of limbs" {
  pen = Pen { percent: each(60, 80, 100, 120, 200) }
  drawn: List<Stroke> = [
    pen.ring(0, 220, 30),
    pen.line([(0, 190), (0, 90)]),
    pen.line([(-40, 0), (0, 90), (40, 0)]),
    pen.line([(-50, 150), (50, 150)]),
  ]
  strokes = posed(drawn, 600).all_strokes()
  expect strokes.size == 4 and not shows_repeats(drawn)
  (head, body, legs, arms) = (strokes[0], strokes[1].bounds(), strokes[2], strokes[3])
  expect head == drawn[0].moved(0, 600) and body.top == head.bounds().bottom
  expect legs.points.has(Point(0, body.bottom)) and body.has(arms.bounds().center())
  expect legs.points.first()?.y == 0 and legs.points.last()?.y == 0
  expect posed(drawn, 0).all_strokes() == drawn
}

test "two small people under an umbrella stay on the ground, and keep hold of it" {
  var scene = Scene()
  people = [-60, 60].map(x => scene.add(moved(Pen {}.person(), x, 0)))
  umbrella = scene.add(Pen {}.umbrella())
  for person in people { scene.link(person, umbrella) }
  drawn = scene.figures.values().map(figure => figure.doodle.strokes)

  scene.set_pull(umbrella, 600)
  expect scene.pose(umbrella).all_strokes() == moved(drawn[2], 0, 600)
  for i, inner_arm in [8, 7] {
    strokes = scene.pose(people[i]).all_strokes()
    expect feet_of(strokes) == [0, 0]
    expect strokes.size == 9 and strokes[inner_arm].points.last() == Point(0, 720)
    expect strokes[..4] == moved(drawn[i][..4], 0, 600)
  }

  scene.set_pull(umbrella, 0)
  expect scene.figures.keys().map(id => scene.pose(id).all_strokes()) == drawn
}

test "a small person's body grows, as well as its legs" {
  drawn = Pen { percent: each(100, 60, 80, 120, 200) }.person()
  growth = posed(drawn, 600).strokes[4].bounds().height() - drawn[4].bounds().height()
  expect 100 <= growth <= 120
}

test "a face stays round above a short body and short legs" {
  pen = Pen {}
  drawn = pen.face() + [
    pen.line([(0, 190), (0, 130)]),
    pen.line([(-40, 165), (40, 165)]),
    pen.line([(-15, 95), (0, 130), (15, 95)]),
  ]
  expect posed(drawn, 600).strokes[..4] == moved(pen.face(), 0, 600)
}

test "a foot, an arm and a hat brim beside a staff aren't its rungs" {
  pen = Pen {}
  drawn: List<Stroke> = [
    pen.ring(0, 140, 24),
    pen.line([(0, 116), (0, 60)]),
    pen.line([(-19, 0), (0, 60), (19, 0)]),
    pen.line([(19, 0), (34, 0)]),
    pen.line([(0, 93), (29, 78)]),
    pen.line([(-28, 163), (27, 163)]),
    pen.line([(37, 0), (37, 160)]),
  ]
  expect posed(drawn, 600).all_strokes().size == drawn.size
}

test "nor are legs, arms and a face" {
  pen = Pen {}
  drawn: List<Stroke> = [
    pen.ring(0, 145, 23),
    pen.line([(-9, 156)]),
    pen.line([(9, 156)]),
    pen.line([(-7, 136), (0, 132), (7, 136)]),
    pen.line([(0, 121), (0, 58)]),
    pen.line([(-27, 0), (0, 58), (27, 0)]),
    pen.line([(-26, 68), (0, 101), (26, 68)]),
    pen.line([(38, 0), (38, 163)]),
  ]
  expect posed(drawn, 600).all_strokes().size == drawn.size
}

// People from half a meter tall to about the height of the stage.
type Percent = Int where 60 <= it <= 400
type Shake = Int where 0 <= it <= 3

test "no stick person gains a stroke" (seed: u32, percent: Percent, shake: Shake, pull: Pull) {
  var rng = random.new(seed)
  person = random_person(Pen { percent }, edit rng)
  drawn = person.strokes().map(stroke => by_hand(stroke, shake, edit rng))
  expect posed(drawn, pull).all_strokes().size == drawn.size
}

test "any stick person keeps its face, its joints and its footing" (
  seed: u32,
  percent: Percent,
  shake: Shake,
  pull: Pull,
) {
  var rng = random.new(seed)
  person = random_person(Pen { percent }, edit rng)
  meant = person.strokes()
  drawn = meant.map(stroke => by_hand(stroke, shake, edit rng))
  pulled = posed(drawn, pull).strokes

  lift = pulled[0].bounds().top - drawn[0].bounds().top
  for i in 0..person.face.size { expect pulled[i] == drawn[i].moved(0, lift) }
  for i, stroke in meant {
    if stroke.bounds().bottom <= 0 { expect pulled[i].bounds().bottom == drawn[i].bounds().bottom }
    for j, other in meant {
      for end in 0..2 {
        if not other.passes_near(ends(stroke)[end], 5) { continue }

        // A joint may open by less than half the width of a line.
        expect distance_to_ink(ends(pulled[i])[end], pulled[j])
          <= distance_to_ink(ends(drawn[i])[end], drawn[j]) + 4
      }
    }
  }
}

fn ends(stroke: Stroke) -> List<Point> { [stroke.points[0], stroke.points[stroke.points.size - 1]] }

fn distance_to_ink(point: Point, stroke: Stroke) -> Int {
  var nearest = point.distance(stroke.points[0])
  for i in 1..stroke.points.size {
    (from, to) = (stroke.points[i - 1], stroke.points[i])
    along = (point.x - from.x) * (to.x - from.x) + (point.y - from.y) * (to.y - from.y)
    length = from.squared_distance(to)
    nearest = min(nearest, point.distance(from.toward(to, along.clamp(0, length), length)))
  }

  nearest
}

test "a person of any size grows below the hand that holds a pole" (
  seed: u32,
  percent: Percent,
  shake: Shake,
  pull: Pull,
) {
  var rng = random.new(seed), scene = Scene()
  pen = Pen { percent }
  drawn = pen.person().map(stroke => by_hand(stroke, shake, edit rng))
  person = scene.add(drawn)
  pole = scene.add([pen.line([(60, 110), (60, 330)])])
  scene.link(person, pole)
  scene.set_pull(pole, pull)

  strokes = scene.pose(person).all_strokes()
  for leg in both_legs {
    expect strokes[leg].points.last() == drawn[leg].points.last()
  }

  expect strokes[8..] == [drawn[8].moved(0, pull)]
}
