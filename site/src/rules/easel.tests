import ./example { example_scene }
import ./geometry { Point }
import ./shapes { line }
import ./sketching { draw, erase }

fn put_away(scene: Scene) -> Easel {
  var easel = Easel { scene }
  easel.start_over(Scene(), example_scene())
  easel
}

test "the example isn't put away after it's been pulled, linked, untied and saved" {
  var scene = example_scene()
  scene.link(5, 6)
  scene.unlink(1, 4)
  scene.set_pull(6, 900)
  expect put_away(save(scene).open()).put_away is none
}

test "the example is put away if a stroke has been added or erased, or both" {
  (is_added, is_erased) = each((true, false), (false, true), (true, true))
  var scene = example_scene()
  if is_added {
    _ = draw(edit scene, line(:red, [(1200, 0), (1200, 90)]), none)
  }

  if is_erased { erase(edit scene, [Point(-435, 812)]) }
  scene.link(5, 6)
  scene.set_pull(6, 900)

  var easel = put_away(scene).save().open()
  easel.bring_back(example_scene())
  expect easel.scene.figures == scene.figures and easel.scene.links == scene.links
}
