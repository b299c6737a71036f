// A mark repeats with all that's drawn inside it, however wide it is.
import ./drawings { Pen, moved, posed, scene_of }
import ./sessions { expect_to_reload }
import ./stroke { Stroke }

const pen = Pen {}

// The heights of the marks, if the strokes are all whole copies of this one, drawn about height 0.
fn heights_of(mark: [Stroke], strokes: [Stroke]) -> List<Int> {
  found = strokes.chunks(mark.size).list()
  heights = found.map(it => it[0].bounds().top - mark[0].bounds().top)
  expect strokes == heights.flat_map(y => moved(mark, 0, y))
  heights
}

test "a totem pole gains whole faces, however wide they are" {
  drawn = pen.totem_pole(each(110, 140))
  face = moved(drawn[2..6], 0, -100)
  expect heights_of(face, posed(drawn, 600).all_strokes()[2..]).size == 8
}

test "each of a chest's drawers has one knob at its center, at every pull" {
  var scene = scene_of([pen.chest()])
  drawer = moved(pen.chest()[1..3], 0, -50)
  for pull in 0..=2400 by 5 {
    scene.set_pull(1, pull)
    drawers = heights_of(drawer, scene.pose(1).all_strokes()[1..])
    if pull == 600 { expect drawers.size == 11 }
  }

  expect_to_reload(scene)
}

test "drawers that are too unlike to repeat whole don't repeat without their knobs" {
  drawers = [50, 130, 210].map(y => pen.box(50, y - 20, y + 20))
  scribble = pen.line(List.filled_by(13, i => (i % 2 * 40 - 20, 118 + i * 2)))
  drawn = [pen.box(95, 0, 260), pen.ring(0, 50, 8), scribble].list() + drawers
  expect posed(drawn, 600).copies.is_empty()
}

test "an arm that hangs over a button doesn't take one of its holes" {
  button: List<Stroke> = [pen.ring(0, 0, 20), pen.line([(-8, 0)]), pen.line([(8, 0)])]
  body: List<Stroke> = [pen.box(40, 0, 400), pen.line([(10, 250), (50, 150)])]
  shown = posed(body + [60, 130, 200, 270].flat_map(y => moved(button, 0, y)), 600).all_strokes()
  expect heights_of(button, shown[2..]).size > 4
}
