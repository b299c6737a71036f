import random
import ./drawings { Pen, by_hand, feet_of, moved }
import ./example { example_scene }
import ./growth { Pull }
import ./picking { looped, picked }
import ./random_people { random_person }
import ./ribbons { ribbon }
import ./sessions { expect_to_reload }
import ./sketching { draw }

test "a striped figure that's moved gains the same ten stripes in its new place" {
  var scene = Scene()
  id = scene.add(Pen {}.striped_person())
  scene.set_pull(id, 600)
  pulled = scene.pose(id).all_strokes()
  move_picked(edit scene, Pick.whole(scene, id), Point(250, 40))
  expect pulled.size == 20 and scene.pose(id).all_strokes() == moved(pulled, 250, 40)
  expect scene.lowered(0).pose(id).all_strokes() == moved(Pen {}.striped_person(), 250, 40)
}

test "an unlinked figure that's moved whole pulls exactly as it did" (
  pull: Pull,
  dx: i16,
  dy: u16,
  seed: u32,
) {
  var rng = random.new(seed), scene = Scene()
  figures = example_scene().figures.values()
  meant = if rng.chance(0.5) {
    figures[rng.below(figures.size)].doodle.strokes
  } else {
    random_person(Pen { percent: rng.between(50, 250) }, edit rng).strokes()
  }

  id = scene.add(meant.map(stroke => by_hand(stroke.moved(0, -99), 3, edit rng)))
  scene.set_pull(id, pull)
  pulled = scene.pose(id).all_strokes()
  step = Point(Int(dx) / 2, Int(dy) / 4)
  move_picked(edit scene, Pick.whole(scene, id), step)
  expect scene.pose(id).all_strokes() == moved(pulled, step.x, step.y)
}

test "picked strokes stop together at the ground and at the paper's edges" {
  (start, wanted, gone) = each(
    (40, Point(5, -70), Point(5, -40)),
    (-25, Point(5, -70), Point(5, 0)),
    (-25, Point(0, 10), Point(0, 10)),
    (0, Point(30_000, 7), Point(19_640, 7)),
    (0, Point(-30_000, 30_000), Point(-19_940, 19_650)),
  )
  var scene = Scene()
  drawn = [moved(Pen {}.person(), 0, start), moved(Pen {}.person(), 300, start + 100)]
  for strokes in drawn { scene.add(strokes) }
  move_picked(edit scene, looped(scene, [(-99, -99), (400, -99), (400, 500), (-99, 500)]), wanted)
  for i, strokes in drawn {
    expect scene.pose(i + 1).strokes == moved(strokes, gone.x, gone.y)
  }
}

test "a stroke that's dropped on another figure stays in its own, and nothing else moves" {
  var scene = Scene()
  (person, friend) = (Pen {}.person(), moved(Pen {}.person(), 300, 0))
  ids = [scene.add(person), scene.add(friend)]
  move_picked(edit scene, picked([(ids[0], 8)]), Point(300, -500))
  expect scene.pose(ids[0]).strokes == person[..8] + [person[8].moved(300, -120)]
  expect scene.pose(ids[1]).strokes == friend
}

test "a move that goes nowhere changes nothing, not even the order of the links" {
  var scene = example_scene()
  move_picked(edit scene, Pick.whole(scene, 1), Point(0, 0))
  move_picked(edit scene, Pick {}, Point(30, 30))
  expect scene == example_scene()
}

test "someone who's moved under their umbrella takes hold of its pole" {
  var scene = Scene()
  person = scene.add(moved(Pen {}.person(), -300, 0))
  drawn = Pen {}.umbrella()
  umbrella = scene.add([drawn[0]], is_apart: true)
  expect draw(edit scene, drawn[1], umbrella) == umbrella
  scene.link(person, umbrella)
  scene.set_pull(person, 600)

  move_picked(edit scene, Pick.whole(scene, person), Point(240, 0))
  expect scene.figures.values().map(it => it.pull) == [600, 600] and scene.links.size == 1
  shown = scene.pose(person).strokes
  expect feet_of(shown) == [0, 0]
  expect shown[8].points.last() == Point(0, 720)
  expect ribbon(scene, scene.links[0])[0].points.all(it => it.distance(Point(0, 720)) <= 4)
  expect scene.pose(umbrella).all_strokes() == moved(drawn, 0, 600)
  expect scene.lowered(0).pose(umbrella).all_strokes() == drawn
  expect_to_reload(scene)
}
