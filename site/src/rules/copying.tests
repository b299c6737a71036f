import ./drawings { Pen, linked_pairs, moved, pulls, under_umbrella }
import ./geometry { Point }
import ./moving { move_picked }
import ./picking { looped, picked }
import ./sessions { expect_to_reload }

test "a copy of a whole troupe has the same pull and links, and is pulled by itself" {
  var scene = under_umbrella()
  everything = looped(scene, [(-260, 480), (260, 480), (260, -40), (-260, -40)])
  expect copy_picked(edit scene, everything).whole_figures(scene) == [4, 5, 6]
  expect linked_pairs(scene) == [(1, 3), (2, 3), (4, 6), (5, 6)] and pulls(scene) == [600; 6]
  for id in 1..=3 {
    expect scene.pose(id + 3).all_strokes() == moved(scene.pose(id).all_strokes(), 390, 0)
    expect scene.figures[id + 3].is_apart
  }

  scene.set_pull(5, 0)
  expect pulls(scene) == [600, 600, 600, 0, 0, 0]
}

test "a copy of one of a troupe is pulled as far, and isn't linked" {
  var scene = under_umbrella()
  expect copy_picked(edit scene, Pick.whole(scene, 1)) == Pick.whole(scene, 4)
  expect linked_pairs(scene) == [(1, 3), (2, 3)] and pulls(scene) == [600; 4]
  expect scene.figures[4].doodle.strokes == moved(Pen {}.person(), 90, 0)
  expect_to_reload(scene)
}

test "a link isn't copied if only part of one of its figures is" {
  var scene = under_umbrella(), pick = Pick.whole(scene, 2)
  pick.add(3, 1, 1)
  copies = copy_picked(edit scene, pick)
  expect linked_pairs(scene) == [(1, 3), (2, 3)] and copies.whole_figures(scene) == [4]
  expect scene.figures[3].doodle.strokes[2] == Pen {}.pole().moved(150, 0) and copies.has(3, 2)
}

test "a copied stripe joins its shirt, and makes a pattern once it's moved into place" {
  var scene = Scene()
  id = scene.add(Pen {}.striped_person()[..9])
  scene.set_pull(id, 600)
  expect scene.pose(id).copies.is_empty()
  stripe = looped(scene, [(-120, 145), (70, 145), (70, 115), (-120, 115)])
  copies = copy_picked(edit scene, stripe)
  expect scene.figures.size == 1 and copies == picked([(id, 9)])
  expect copies.strokes(scene) == [Pen {}.line([(80, 130), (180, 130)])]
  move_picked(edit scene, copies, Point(-130, 30))
  expect scene.pose(id).copies.size == 10
  expect scene.lowered(0).pose(id).all_strokes() == Pen {}.striped_person()
  expect_to_reload(scene)
}

test "a person can be copied 29 times, and three people who are one figure 21 times" {
  (people, times, obstacle) = each((1, 29, Obstacle.too_many_figures), (3, 21, :too_many_strokes))
  var scene = Scene()
  strokes = List.filled_by(people, i => moved(Pen {}.person(), i * 150, 0)).flatten()
  id = scene.add(strokes)
  var pick = Pick.whole(scene, id)
  for turn in 1..=times {
    expect find_obstacle(scene, pick) is none
    pick = copy_picked(edit scene, pick)
    expect pick.strokes(scene) == moved(strokes, turn * people * 150, 0)
  }

  full = scene
  expect scene.figures.size == times + 1 and find_obstacle(scene, pick) == obstacle
  expect copy_picked(edit scene, pick) == pick and scene == full

  // One more stroke makes no more figures.
  expect find_obstacle(scene, picked([(1, 0)])) is none
}

test "a copy may be the 600th stroke, and may touch the paper's edge" {
  (count, right, obstacle) = each(
    (599, 19_870, none),
    (600, 19_870, some(Obstacle.too_many_strokes)),
    (599, 19_871, some(Obstacle.off_the_paper)),
  )
  var scene = Scene()
  id = scene.add(List.filled(count, Pen {}.line([(right - 100, 50), (right, 50)])))
  expect find_obstacle(scene, picked([(id, 0)])) == obstacle
}
