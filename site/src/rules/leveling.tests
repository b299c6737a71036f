import random { Rng }
import ./drawings { Pen, by_hand, moved, pulls, scene_of, under_umbrella }
import ./geometry { Bounds }
import ./sessions { expect_ribbons_on_ink, expect_to_reload, some_drawing }
import ./stroke { Stroke }

const pen = Pen {}

fn person(x: Int) -> List<Stroke> { moved(pen.person(), x, 0) }
fn big(x: Int) -> List<Stroke> { moved(Pen { percent: 200 }.person(), x, 0) }
fn ball(x: Int, y: Int) -> List<Stroke> { [pen.ring(x, y, 40)] }

fn leveled(take scene: Scene) -> Scene {
  level(edit scene)
  expect not can_level(scene)
  scene
}

// The box round a figure's ink as it's shown, with any added marks.
fn shown(scene: Scene, id: Int) -> Bounds {
  Bounds.around(scene.pose(id).all_strokes().flat_map(stroke => stroke.points))
}

fn is_as_drawn(scene: Scene, id: Int, lift: Int) -> Bool {
  scene.pose(id).all_strokes() == moved(scene.figures[id].doodle.strokes, 0, lift)
}

test "a shirt and a ladder come up to a pulled person, with more stripes and rungs" {
  var scene = scene_of([person(-300), pen.striped_person(), moved(pen.ladder(), 300, 0)])
  scene.set_pull(1, 600)
  after = leveled(scene)
  expect can_level(scene) and pulls(after) == [600, 600, 690]
  for id in 1..=3 {
    expect shown(after, id).bottom == 0 and shown(after, id).top == 850
  }

  expect [1, 2, 3].map(id => Int(after.pose(id).copies.size)) == [0, 10, 17]
}

test "nobody is pulled by more than 8 m" {
  var scene = scene_of([person(-300), big(200)])
  expect pulls(leveled(scene)) == [250, 0]
  scene.set_pull(2, 2400)
  expect pulls(leveled(scene)) == [2400, 2400]
}

test "tops are measured from the ground, even if they're all below it" {
  var scene = scene_of([moved(pen.person(), -300, 100), pen.striped_person()])
  scene.set_pull(2, 600)
  expect pulls(leveled(scene)) == [500, 600]
  buried = scene_of([moved(pen.person(), -300, -400), moved(pen.person(), 0, -300)])
  expect pulls(leveled(buried)) == [100, 0]
}

test "a ball, a face, a dot and a level line stay put, and a sun's top counts" {
  sun: List<Stroke> = [pen.ring(300, 700, 60)]
  details: List<List<Stroke>> = [
    ball(0, 40),
    sun,
    pen.face(),
    [pen.line([(90, 9)])],
    [pen.line([(-500, 0), (500, 0)])],
  ]
  expect pulls(leveled(scene_of(details + [person(-300)]))) == [0, 0, 0, 0, 0, 510]
  expect not can_level(scene_of(details))
}

test "a sun that has rays is stretched, as the help says" {
  rays = [(0, 1), (1, 0), (0, -1), (-1, 0)].map(((x, y)) => pen.line([
    (x * 70, y * 70),
    (x * 120, y * 120),
  ]))
  after = leveled(scene_of([moved(rays + [pen.ring(0, 0, 60)], 300, 200), big(-200)]))
  expect pulls(after) == [180, 0] and shown(after, 1).height() == 420
}

test "there's nothing to do on a blank page, for one person, or for a tie" {
  expect not can_level(scene_of([person(-300), person(0)][..each(0..=2)]))
}

test "a troupe rises until its tallest member gets there" {
  var scene = under_umbrella()
  expect not can_level(scene)
  other = scene.add(person(500))
  expect pulls(leveled(scene)) == [600, 600, 600, 760]
  scene.set_pull(other, 1000)
  expect pulls(leveled(scene)) == [840, 840, 840, 1000]
}

test "a ball that someone holds is carried up whole, and no higher than the highest" {
  (y, pull) = each((120, 250), (300, 160))
  var scene = scene_of([person(0), ball(100, y), big(500)])
  scene.link(1, 2)
  after = leveled(scene)
  expect pulls(after) == [pull, pull, 0] and is_as_drawn(after, 2, pull)
}

test "a troupe stays down if a pull would stretch its ball" {
  var scene = scene_of([ball(0, 40), each(ball(90, 40), pen.umbrella()), big(500)])
  scene.link(1, 2)
  expect not can_level(scene)
  scene.set_pull(1, 50)
  expect not is_as_drawn(scene, 1, 50) and not can_level(scene)
}

// A child who pulls each figure up a unit at a time, and stops before anyone is too high. She
// leaves a troupe alone if it's all detail, or if a trial pull shows that some detail is stretched.
fn leveled_by_hand(before: Scene) -> Scene {
  highest = before.figures.keys().map(id => shown(before, id).top).max() else return before
  var scene = before
  for id, _ in before.figures {
    var trial = before
    trial.set_pull(id, 100)
    troupe = before.troupe(id)
    details = troupe.filter(member => {
      before.figures[member].doodle.slices.kinds.all(kind => kind is :detail | :sliver)
    })

    if details == troupe or details.any(member => not is_as_drawn(trial, member, 100)) { continue }
    var pull = scene.figures[id].pull
    while pull < 2400 and troupe.all(it => before.figures[it].doodle.bounds.top + pull < highest) {
      pull += 1
    }

    scene.set_pull(id, pull)
  }

  scene
}

fn random_crowd(edit rng: Rng) -> Scene {
  var scene = Scene()
  for _ in 0..rng.between(2, 6) {
    (dx, dy) = (rng.between(-600, 600), if rng.chance(0.5) { 0 } else { rng.between(-60, 400) })
    scene.add(moved(some_drawing(edit rng), dx, dy).map(it => by_hand(it, 2, edit rng)))
  }

  count = scene.figures.size
  for _ in 0..rng.below(4) { scene.link(rng.between(1, count), rng.between(1, count)) }
  for _ in 0..rng.below(3) {
    scene.set_pull(rng.between(1, count), rng.between(1, 8) * 300)
  }

  scene
}

test "it does what a careful child would, and no ink ends up above the highest top" (seed: u32) {
  set_time_limit(5m)
  var rng = random.new(seed)
  before = random_crowd(edit rng)
  after = leveled(before)
  expect after == leveled_by_hand(before) and can_level(before) == (after != before)
  expect leveled(after) == after
  for id, _ in before.figures {
    expect shown(after, id).top >= shown(before, id).top
    expect before.figures.any((other, _) => shown(after, id).top <= shown(before, other).top)
  }

  expect_ribbons_on_ink(after)
  expect_to_reload(after)
}
