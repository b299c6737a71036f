import ./drawings { post }
import ./shapes { arc, circle, line }

fn bands_of(kind: Kind, strokes: [Stroke]) -> List<(Int, Int)> {
  bounds = Bounds.around(strokes.flat_map(stroke => stroke.points))
  bands = Slices.examine(strokes, [], bounds, []).bands()
  bands.filter(band => band.kind == kind).map(band => (band.bottom, band.top))
}

test "an upright line is plain, apart from its ends" {
  expect bands_of(:plain, [post(0, 0, 200)]) == [(10, 190)]
  expect bands_of(:plain, [post(0, 200, 0)]) == [(10, 190)]
}

test "a line across makes detail of its slices" {
  arms = line(:black, [(-50, 120), (50, 120)])
  expect bands_of(:plain, [post(0, 0, 200), arms]) == [(10, 110), (130, 190)]
}

test "a shaky line is still plain" {
  shaky = line(:black, List.filled_by(21, i => (i % 2 * 6, i * 10)))
  expect bands_of(:plain, [shaky]) == [(10, 190)]
}

test "a line that leans far is only light detail" {
  expect bands_of(:plain, [line(:black, [(0, 0), (100, 200)])]) == [(10, 190)]
  expect bands_of(:light_detail, [line(:black, [(0, 0), (220, 200)])]) == [(10, 190)]
}

test "a crowd of lines is only light detail" {
  expect bands_of(:plain, List.filled_by(8, i => post(i * 20, 0, 200))) == [(10, 190)]
  expect bands_of(:light_detail, List.filled_by(9, i => post(i * 20, 0, 200))) == [(10, 190)]
}

test "a round face is all detail, wherever the crayon started" {
  start = F64(each(0..8)) / 8.0
  radii = each((30, 30), (300, 300), (100, 150), (150, 100))
  face = arc(:black, (0, 0), radii, start, start + 1.0)
  expect bands_of(:detail, [face]) == [(face.bounds().bottom, face.bounds().top)]
}

test "a robot's square head is detail, but an empty box isn't" {
  box = line(:black, [(-80, 200), (80, 200), (80, 360), (-80, 360), (-80, 200)])
  body = post(0, 0, 200)
  robot = [body, box, circle(:red, (-30, 330), 8), circle(:red, (30, 330), 8)]
  expect bands_of(:plain, robot) == [(10, 190)]
  expect bands_of(:plain, [body, box]).size == 2
}

test "neither empty space nor a sliver is plain" {
  expect bands_of(:plain, [post(0, 0, 300), post(0, 400, 450)]) == [(10, 290)]
}

test "a box with pockets isn't a head if it's low down, or tall" {
  (bottom, top, pole) = each((0, 160, post(0, 160, 400)), (400, 800, post(0, 0, 400)))
  box = line(:black, [(-80, bottom), (80, bottom), (80, top), (-80, top), (-80, bottom)])
  pockets = [-30, 30].map(x => circle(:red, (x, top - 30), 8))
  expect bands_of(:plain, pockets + [box, pole]).any(band => bottom < band.0 and band.1 < top)
}
