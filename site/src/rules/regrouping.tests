import ./drawings { pulls, under_umbrella }
import ./geometry { Point }
import ./picking { picked }
import ./sketching { erase }

test "removing the umbrella leaves two unlinked people, still pulled" {
  var scene = under_umbrella()
  remove_picked(edit scene, Pick.whole(scene, 3))
  expect pulls(scene) == [600, 600] and scene.links.is_empty()
}

test "removing the hand that holds the umbrella is just like erasing it" {
  var removed = under_umbrella(), erased = under_umbrella()
  remove_picked(edit removed, picked([(1, 8)]))
  erase(edit erased, [Point(-30, 145)])
  expect removed == erased and removed.figures[1].doodle.strokes.size == 8
}
