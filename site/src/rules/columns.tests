// Columns of marks that are side by side each gain marks of their own.
import ./drawings { Pen, coat, posed, scene_of }
import ./sessions { expect_to_reload }
import ./stroke { Stroke }

const pen = Pen {}

// The first seven strokes are a face, a body and legs, and the rest are marks at -x and x.
fn expect_two_columns(drawn: List<Stroke>, x: Int) {
  var scene = scene_of([drawn])
  scene.set_pull(1, 600)
  across = scene.pose(1).all_strokes()[7..].map(mark => mark.bounds().center().x)
  expect across.all(it => it == -x or it == x)
  expect across.count(it => it == -x) >= 7 and across.count(it => it == x) >= 7
  expect scene.lowered(0).pose(1).all_strokes() == drawn
  expect_to_reload(scene)
}

test "both columns of a coat's buttons multiply, though they're a little out of level" {
  (x, right) = each((22, [150, 220, 286]), (20, [154, 216, 286]), (22, [150, 220, 290]))
  expect_two_columns(coat(x, [150, 220, 290], right), x)
}

test "stripes stay on their own leg" {
  legs = [-20, 20].map(x => pen.line([(x, 280), (x, 0)]))
  stripes = [70, 140, 210].map(y => pen.line([(-32, y), (-8, y)]))
    + [74, 136, 206].map(y => pen.line([(8, y), (32, y)]))
  expect_two_columns(Pen { percent: 200 }.face() + [pen.box(60, 280, 380)] + legs + stripes, 20)
}
