// Whoever stands on the ground stays on it when linked, and goes up on stilts.
import random { Rng }
import ./drawings { Pen, both_legs, by_hand, feet_of, moved, posed, scene_of }
import ./geometry { Bounds, Point }
import ./growth { Pull }
import ./random_people { Person, random_person }
import ./ribbons { ribbon }
import ./scene { Link, Scene }
import ./sessions { expect_to_reload }
import ./stroke { Stroke }
import ./xray { highlights }

test "two people with big feet and short arms both stay on the ground" {
  pen = Pen {}
  person = pen.face() + [
    pen.line([(0, 190), (0, 90)]),
    pen.line([(-80, 0), (-50, 0), (0, 90), (50, 0), (80, 0)]),
    pen.line([(-35, 150), (35, 150)]),
  ]
  var scene = Scene()
  ids = [0, 400].map(x => scene.add(moved(person, x, 0)))
  scene.link(ids[0], ids[1])
  scene.set_pull(ids[0], 600)
  expect ids.map(id => scene.pose(id).strokes[5].bounds().bottom) == [0, 0]
}

type Neighbor = person | ball | post
type Percent = Int where 80 <= it <= 250

fn lowest(strokes: [Stroke]) -> Int { Bounds.around(strokes.flat_map(it => it.points)).bottom }

// Legs that are all knees and feet can't stretch, and their owner may be lifted whole.
fn has_only_detail_below_grip(scene: Scene, id: Int) -> Bool {
  Link { first, second } = scene.links[0]
  grip = if first.figure == id { first } else { second }
  slices = scene.figures[id].doodle.slices
  slices.kinds[..grip.at.y - slices.bottom].all(kind => kind == :detail)
}

test "a person stays on the ground when linked to anything that stands beside it" (
  neighbor: Neighbor,
  percent: Percent,
  pull: Pull,
  seed: u32,
) {
  var rng = random.new(seed), scene = Scene()
  other_pen = Pen { percent: rng.between(80, 250) }
  person = random_person(Pen { percent }, edit rng).strokes()
  other: List<Stroke> = match neighbor {
    :person => random_person(other_pen, edit rng).strokes()
    :ball => [other_pen.ring(0, 20, 20)]
    :post => [other_pen.line([(0, 0), (0, rng.between(30, 400))])]
  }

  (dx, dy) = (rng.between(150, 900), rng.between(-15, 15))
  var drawn = [person, moved(other, dx, dy)]
  for edit strokes in drawn {
    strokes = strokes.map(stroke => by_hand(stroke, 2, edit rng))
  }

  ids = drawn.map(strokes => scene.add(strokes))
  first = rng.below(2)
  scene.link(ids[first], ids[1 - first])
  scene.set_pull(ids[0], pull)
  people = if neighbor == :person { 2 } else { 1 }
  for i in 0..people {
    if not has_only_detail_below_grip(scene, ids[i]) {
      expect lowest(scene.pose(ids[i]).strokes) == lowest(drawn[i])
    }
  }
}

test "a hand that touches a tall tree holds it there, however low that is on the tree" {
  var scene = Scene()
  ids = [scene.add(Pen {}.person()), scene.add([Pen {}.line([(60, 0), (60, 1000)])])]
  scene.link(ids[0], ids[1])
  expect (scene.links[0].first.at.y, scene.links[0].second.at.y) == (120, 120)
}

test "someone with slanted legs and low hands grows long legs beside a friend" {
  var scene = Scene()
  wide = moved(Pen {}.wide_person(), -150, 0)
  friend = moved(Pen {}.person(), 150, 0)
  ids = [scene.add(wide), scene.add(friend, is_apart: true)]
  scene.link(ids[0], ids[1])
  scene.set_pull(ids[0], 600)
  for i, drawn in [wide, friend] {
    shown = scene.pose(ids[i]).all_strokes()
    expect feet_of(shown) == [0, 0]
    expect shown[..4] == moved(drawn[..4], 0, 600)
    expect scene.lowered(0).pose(ids[i]).all_strokes() == drawn
  }

  [from, .., to] = ribbon(scene, scene.links[0])[0].points else panic("there's no ribbon")
  for i, end in [from, to] {
    expect scene.pose(ids[i]).strokes.any(it => it.points.has(end))
  }
}

// A person whose legs are spread by 40 to 50 degrees, and whose hands hang low.
fn straddler(pen: Pen, edit rng: Rng) -> List<Stroke> {
  (foot, reach, hand) = (rng.between(76, 107), rng.between(40, 110), rng.between(60, 130))
  pen.face() + [pen.line([(0, 190), (0, 90)])] + [-1, 1].flat_map(side => {
    [pen.line([(0, 90), (side * foot, 0)]), pen.line([(0, 175), (side * reach, hand)])]
  })
}

// A bird with short legs and a very long neck. Either may be upright or slanted.
fn goose(pen: Pen, edit rng: Rng) -> List<Stroke> {
  (foot, head) = (rng.between(10, 70), -rng.below(420))
  moved(pen.face(), pen.scaled(head), pen.scaled(390)) + [
    pen.line([(0, 220), (head, 580)]),
    pen.ring(0, 140, 80),
    pen.line([(0, 60), (-foot, 0)]),
    pen.line([(0, 60), (foot, 0)]),
  ]
}

test "whoever has plain or slanted legs keeps their feet down, their face and their hold" (
  percent: Percent,
  pull: Pull,
  seed: u32,
) {
  var rng = random.new(seed), scene = Scene()
  pen = Pen { percent }
  meant = if rng.chance(0.5) { straddler(pen, edit rng) } else { goose(pen, edit rng) }
  drawn = meant.map(stroke => by_hand(stroke, 2, edit rng))
  other: List<Stroke> = match rng.below(3) {
    0 => pen.person()
    1 => pen.umbrella(bottom: 90)
    else => [pen.ring(0, 40, 40)]
  }

  dx = pen.scaled(rng.between(100, 300))
  ids = [scene.add(drawn), scene.add(moved(other, dx, 0))]
  scene.link(ids[0], ids[1])
  scene.set_pull(ids[0], pull)

  shown = scene.pose(ids[0]).all_strokes()
  expect lowest(shown) == lowest(drawn) and shown.size == drawn.size
  expect shown[..4] == moved(drawn[..4], 0, pull)
  hand = ribbon(scene, scene.links[0])[0].points[0]
  expect shown.any(stroke => stroke.points.has(hand))
  if other is [ball] {
    expect scene.pose(ids[1]).all_strokes() == [ball.moved(dx, pull)]
  }
}

test "someone with slanted legs holds an umbrella up, and only the legs stretch" {
  var scene = Scene()
  wide = moved(Pen {}.wide_person(), -60, 0)
  umbrella = Pen {}.umbrella(bottom: 90)
  ids = [scene.add(wide), scene.add(umbrella, is_apart: true)]
  scene.link(ids[0], ids[1])
  scene.set_pull(ids[0], 600)
  shown = scene.pose(ids[0]).all_strokes()
  expect shown.size == 9 and shown[8].points.last() == Point(0, 700)
  for i in [0, 1, 2, 3, 4, 7, 8] { expect shown[i] == wide[i].moved(0, 600) }
  for leg in both_legs {
    expect shown[leg].points.first() == shown[4].points.last()
    expect shown[leg].points.last() == wide[leg].points.last()
  }

  expect scene.pose(ids[1]).all_strokes() == moved(umbrella, 0, 600)
  expect scene.lowered(0).pose(ids[0]).all_strokes() == wide

  // The hips are at 690 now, and the hands at 700.
  found = highlights(scene.figures[ids[0]].doodle.value, scene.pose(ids[0]))
  expect found.filter(it => it.finding == :stretches).map(it => (it.area.bottom, it.area.top))
    == [(6, 684)]
}

test "with no link, someone with slanted legs grows only in the body" {
  wide = Pen {}.wide_person()
  shown = posed(wide, 600).strokes
  for leg in both_legs { expect shown[leg] == wide[leg] }
  expect (shown[4].bounds().bottom, shown[4].bounds().top) == (90, 790)
}

test "a ball that's linked to a person is lifted whole" {
  var scene = Scene()
  ball = Pen {}.ring(200, 40, 40)
  ids = [scene.add(Pen {}.person()), scene.add([ball], is_apart: true)]
  scene.link(ids[0], ids[1])
  scene.set_pull(ids[0], 600)
  expect lowest(scene.pose(ids[0]).strokes) == 0
  expect scene.pose(ids[1]).all_strokes() == [ball.moved(0, 600)]
}

test "a ball that's linked to someone with slanted legs is lifted whole" {
  var scene = Scene()
  (wide, ball) = (Pen {}.wide_person(), Pen {}.ring(200, 40, 40))
  ids = [scene.add(wide), scene.add([ball], is_apart: true)]
  scene.link(ids[0], ids[1])
  scene.set_pull(ids[0], 600)
  expect feet_of(scene.pose(ids[0]).strokes) == [0, 0]
  expect scene.pose(ids[1]).all_strokes() == [ball.moved(0, 600)]
  expect scene.lowered(0).pose(ids[1]).all_strokes() == [ball]
  expect_to_reload(scene)
}

test "two balls that are linked only to each other stretch" {
  var scene = Scene()
  ids = [0, 200].map(x => scene.add([Pen {}.ring(x, 40, 40)]))
  scene.link(ids[0], ids[1])
  scene.set_pull(ids[0], 600)
  for id in ids {
    shown = scene.pose(id).strokes[0].bounds()
    expect (shown.bottom, shown.top) == (0, 680)
  }
}

test "legs that are only a sliver beside a long neck stretch, if they're all that's below the grip" {
  pen = Pen {}
  bird = [pen.line([(0, 0), (0, 36)]), pen.ring(0, 116, 80), pen.line([(0, 196), (-400, 560)])]
  var scene = Scene()
  ids = [scene.add(bird), scene.add(moved(pen.person(), 200, 0))]
  scene.link(ids[0], ids[1])
  scene.set_pull(ids[0], 600)
  shown = scene.pose(ids[0]).strokes
  expect lowest(shown) == 0 and shown[1..] == moved(bird[1..], 0, 600)
  expect posed(bird, 600).strokes[..2] == bird[..2]
}

test "someone in a round skirt stays on the ground, though a ball is nearest to the skirt" {
  pen = Pen {}
  dancer = moved(pen.face(), 0, 60)
    + [pen.ring(0, 60, 60), pen.line([(0, 250), (0, 120)]), pen.line([(-40, 220), (40, 220)])]
  ball = pen.ring(150, 40, 40)
  var scene = scene_of([dancer, [ball]])
  scene.link(1, 2)
  scene.set_pull(1, 600)
  expect scene.pose(1).strokes[..5] == moved(dancer[..4], 0, 600) + [dancer[4]]
  expect scene.pose(2).strokes == [ball.moved(0, 600)]
}

test "someone who's drawn over 20 cm up beside a ball is taken to be held up" {
  (feet, shown) = each((60, 60), (61, 661), (100, 700))
  var scene = scene_of([moved(Pen {}.person(), 0, feet), [Pen {}.ring(150, -10, 40)]])
  scene.link(1, 2)
  scene.set_pull(1, 600)
  expect lowest(scene.pose(1).strokes) == shown
}

// The claim in Scene.pose takes the page's word for what's detail. These are real people.
test "people on the ground keep their feet and faces, however high or low their friends are" (
  pull: Pull,
  seed: u32,
) {
  var rng = random.new(seed), scene = Scene(), people = List<(Int, Person)>()
  for _ in 0..rng.between(2, 4) {
    pen = Pen { percent: rng.between(80, 200) }
    x = rng.between(-400, 400)
    if people.is_empty() or rng.chance(0.4) {
      person = random_person(pen, edit rng)
      feet = if rng.chance(0.3) { 60 } else { rng.between(-200, 60) }
      people.push((scene.add(moved(person.strokes(), x, feet - lowest(person.strokes()))), person))
    } else {
      thing: List<Stroke> = if rng.chance(0.5) { [pen.ring(0, 40, 40)] } else { pen.umbrella() }
      scene.add(moved(thing, x, rng.between(-400, 300)))
    }
  }

  for id in 2..=scene.figures.size { scene.link(id, rng.between(1, id - 1)) }
  scene.set_pull(1, pull)
  for (id, person) in people {
    (drawn, shown) = (scene.figures[id].doodle.strokes, scene.pose(id).strokes)
    expect lowest(shown) == lowest(drawn)
    lift = shown[0].bounds().top - drawn[0].bounds().top
    expect shown[..person.face.size] == moved(drawn[..person.face.size], 0, lift)
  }
}

test "an apple on the ground is lifted whole, and doesn't stand on its stalk" {
  apple: List<Stroke> = [Pen {}.ring(150, 40, 40), Pen {}.line([(150, 80), (150, 100)])]
  var scene = scene_of([Pen {}.person(), apple])
  scene.link(1, 2)
  scene.set_pull(1, 600)
  expect scene.pose(2).strokes == moved(apple, 0, 600)
}
