// Columns of marks that are side by side each gain marks of their own.
import random
import ./doodle { Doodle }
import ./drawings { Pen, coat, posed, scene_of }
import ./geometry { Bounds }
import ./sessions { expect_to_reload }
import ./stroke { Stroke }

const pen = Pen {}

// The first seven strokes are a face, a body and legs, and the rest are marks at -x and x.
fn expect_two_columns(drawn: List<Stroke>, x: Int) {
  var scene = scene_of([drawn])
  scene.set_pull(1, 600)
  across = scene.pose(1).all_strokes()[7..].map(mark => mark.bounds().center().x)
  expect across.all(it => it == -x or it == x)
  expect across.count(it => it == -x) >= 7 and across.count(it => it == x) >= 7
  expect scene.lowered(0).pose(1).all_strokes() == drawn
  expect_to_reload(scene)
}

test "both columns of a coat's buttons multiply, though they're a little out of level" {
  (x, right) = each((22, [150, 220, 286]), (20, [154, 216, 286]), (22, [150, 220, 290]))
  expect_two_columns(coat(x, [150, 220, 290], right), x)
}

test "stripes stay on their own leg" {
  legs = [-20, 20].map(x => pen.line([(x, 280), (x, 0)]))
  stripes = [70, 140, 210].map(y => pen.line([(-32, y), (-8, y)]))
    + [74, 136, 206].map(y => pen.line([(8, y), (32, y)]))
  expect_two_columns(Pen { percent: 200 }.face() + [pen.box(60, 280, 380)] + legs + stripes, 20)
}

type Trim = button | small_button | dot | stripe

// One mark about the origin.
fn Trim.stroke(self) -> Stroke {
  match self {
    :button => pen.ring(0, 0, 10)
    :small_button => pen.ring(0, 0, 5)
    :dot => pen.line([(0, 0)])
    :stripe => pen.line([(-12, 0), (12, 0)])
  }
}

// Their rows may be level, staggered or out of step, and each mark is up to 3 out each way. They
// may be as close as the README allows.
test "each column gains marks, and every copy stays in its own" (trim: Trim, seed: u32) {
  var rng = random.new(seed), columns = List<List<Stroke>>()
  mark = trim.stroke()
  (usual, lean, is_level) = (rng.between(45, 110), rng.between(-2, 2), rng.chance(0.5))
  closest = if is_level and lean == 0 { 6 } else { 20 }
  apart = max(mark.bounds().width(), closest) + 7 + lean.abs() * 240 / 20 + rng.below(30)
  for column in 0..rng.between(2, 3) {
    pitch = if is_level or rng.chance(0.5) { usual } else { rng.between(45, 110) }
    first = if is_level { 60 } else { 60 + rng.below(pitch) }
    columns.push(List.filled_by(rng.between(3, 5), i => {
      y = first + i * pitch + rng.between(-3, 3)
      mark.moved(column * apart + y * lean / 20 + rng.between(-3, 3), y)
    }))
  }

  var drawn = columns.flatten() + [pen.box(300, 0, 680)]
  rng.shuffle(edit drawn)
  doodle = Doodle(drawn)
  found = doodle.patterns.map(pattern => pattern.marks.map(it => drawn[it.strokes[0]]))
  expect found.size == columns.size and columns.all(column => found.has(column))

  copies = posed(drawn, 1500).copies
  for column in columns {
    centers = Bounds.around(column.map(stroke => stroke.bounds().center()))
    own = copies.filter(added => column.has(drawn[added.original.strokes[0]]))
    expect not own.is_empty()
    expect own.all(added => centers.left <= added.strokes[0].bounds().center().x <= centers.right)
  }
}
