import ./drawings { Pen, feet_of, linked_pairs, moved, pulls, stroke_counts, under_umbrella }
import ./geometry { Point }
import ./picking { looped, picked }
import ./sessions { expect_to_reload }
import ./sketching { draw, erase }

test "removing the umbrella leaves two unlinked people, still pulled" {
  var scene = under_umbrella()
  remove_picked(edit scene, Pick.whole(scene, 3))
  expect pulls(scene) == [600, 600] and scene.links.is_empty()
}

test "removing the hand that holds the umbrella is just like erasing it" {
  var removed = under_umbrella(), erased = under_umbrella()
  remove_picked(edit removed, picked([(1, 8)]))
  erase(edit erased, [Point(-30, 145)])
  expect removed == erased and removed.figures[1].doodle.strokes.size == 8
}

test "a pole that joined a person is made one umbrella with its dome, and both people hold it" {
  var scene = Scene(), current: Int? = none
  people = [-60, 60].map(x => moved(Pen {}.person(), x, 0))
  umbrella = Pen {}.umbrella().reversed()
  for stroke in people[0] { current = draw(edit scene, stroke, current) }
  current = scene.add(people[1][..1], is_apart: true)
  for stroke in people[1][1..] + umbrella[..1] { current = draw(edit scene, stroke, current) }

  // The dome touches the pole, so it joins that person too, unless it's begun with New figure.
  if each(false, true) {
    scene.add(umbrella[1..], is_apart: true)
    expect stroke_counts(scene) == [9, 10, 1]
  } else {
    _ = draw(edit scene, umbrella[1], current)
    expect stroke_counts(scene) == [9, 11]
  }

  right: List<(Int, Int)> = [(260, 480), (260, 310), (15, 310), (15, 95)]
  pick = looped(scene, right.reversed() + right.map(((x, y)) => (-x, y)))
  expect pick.strokes(scene) == umbrella and can_regroup(scene, pick)
  made = regroup(edit scene, pick)
  ids = scene.figures.keys()
  expect ids.map(id => scene.pose(id).all_strokes()) == [people[0], people[1], umbrella]

  for id in ids[..2] { scene.link(id, made) }
  scene.set_pull(made, 600)
  for (id, inner_arm) in [(ids[0], 8), (ids[1], 7)] {
    shown = scene.pose(id).strokes
    expect feet_of(shown) == [0, 0]
    expect shown[inner_arm].points.last() == Point(0, 720)
  }

  expect scene.pose(made).all_strokes() == moved(umbrella, 0, 600)
  expect_to_reload(scene)
}

test "stripes that are taken off a pulled shirt start at their first height, and it gains none" {
  var scene = Scene()
  shirt = scene.add(Pen {}.striped_person())
  scene.set_pull(shirt, 600)
  pick = looped(scene, [(-120, 175), (70, 175), (70, 85), (-120, 85)])
  made = regroup(edit scene, pick)
  expect stroke_counts(scene) == [7, 3] and pulls(scene) == [600, 0] and scene.links.is_empty()
  expect scene.pose(shirt).copies.is_empty() and scene.figures[made].is_apart
  expect_to_reload(scene)
}

test "two people who are made one hand on their links, and their greater pull" {
  var scene = Scene()
  for x in [-400, -150, 150, 400] { scene.add(moved(Pen {}.person(), x, 0)) }
  for (first, second, pull) in [(1, 2, 600), (3, 4, 300)] {
    scene.link(first, second)
    scene.set_pull(first, pull)
  }

  if each(false, true) { scene.link(2, 3) }
  pick = looped(scene, [(-280, 300), (280, 300), (280, -40), (-280, -40)])
  made = regroup(edit scene, pick)
  expect stroke_counts(scene) == [9, 9, 18] and pulls(scene) == [600, 600, 600]
  expect linked_pairs(scene) == [(1, made), (4, made)]
  expect_to_reload(scene)
  people = [1, 4, made].flat_map(id => scene.pose(id).strokes)
  for person in people.chunks(9) { expect feet_of(person) == [0, 0] }
}

test "a friend of two that are made one is linked once, and a figure with strokes left keeps its own" {
  var scene = under_umbrella(), pick = picked([(3, 1)])
  scene.set_pull(scene.add(moved(Pen {}.person(), 400, 0)), 900)
  for id in [1, 2] { pick.add(id, 0, 9) }
  pick.add(4, 8, 1)
  made = regroup(edit scene, pick)
  expect stroke_counts(scene) == [1, 8, 20] and pulls(scene) == [600, 900, 600]
  expect linked_pairs(scene) == [(3, made)]
}

test "nothing, or exactly one figure, can't be made one figure" {
  scene = under_umbrella()
  expect not can_regroup(scene, Pick {}) and not can_regroup(scene, Pick.whole(scene, 3))
  expect can_regroup(scene, picked([(3, 0)]))
  expect can_regroup(scene, picked([(3, 0), (3, 1), (1, 0)]))
}
