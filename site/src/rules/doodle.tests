import ./drawings { posed }
import ./shapes { arc, circle, line }

// A face with its eyes and smile, on a ladder of a body.
fn clown() -> List<Stroke> {
  [
    circle(:black, (0, 360), 60),
    circle(:black, (-20, 380), 4),
    circle(:black, (20, 380), 4),
    arc(:red, (0, 345), (30, 20), 0.5, 1.0),
    line(:blue, [(-40, 0), (-40, 300), (40, 300), (40, 0)]),
    line(:red, [(-40, 60), (40, 70)]),
    line(:red, [(-40, 140), (40, 150)]),
    line(:red, [(-40, 220), (40, 230)]),
  ]
}

test "the face rides up whole, and the feet stay down" (pull: Pull) {
  pose = posed(clown(), pull)
  for i in 0..4 { expect pose.strokes[i] == clown()[i].moved(0, pull) }
  expect pose.strokes[4].bounds() == Bounds { left: -40, right: 40, bottom: 0, top: 300 + pull }
}

test "stripes fill the body from end to end" {
  pose = posed(clown(), 240)
  stripes =
    pose.all_strokes().filter(stroke => stroke.ink == :red and stroke.bounds().width() == 80)
  expect stripes.map(stripe => stripe.bounds().bottom).sorted() == [60, 140, 220, 300, 380, 460]
  expect stripes.all(stripe => stripe.bounds().height() == 10)
}

test "a hand that hangs beside a striped shirt leaves no bare patch below it" {
  pose = posed(clown() + [line(:blue, [(40, 300), (90, 140)])], 900)
  expect pose.strokes[5] == clown()[5]
}

test "buttons beside an arm stay level with it" (pull: Pull) {
  body = [line(:black, [(0, 0), (0, 400)]), line(:black, [(0, 200), (150, 210)])]
  buttons = [100, 150, 200, 250].map(y => circle(:red, (30, y), 12))
  pose = posed(body.list() + buttons, pull)
  expect pose.strokes[4].bounds().center().y == pose.strokes[1].points[0].y
}

test "a large button that touches two details, or a detail and a grip, holds them together" {
  buttons = [100, 250, 400].map(y => circle(:red, (0, y), 55))
  body = buttons + [line(:black, [(0, 0), (0, 500)]), line(:black, [(50, 210), (250, 210)])]
  (strokes, ceiling) = each((body + [line(:black, [(-50, 290), (-250, 290)])], 500), (body, 290))
  pose = Doodle(strokes).pose(ceiling, 600)
  expect pose.strokes[1].bounds().center().y - pose.strokes[4].points[0].y == 40
}

test "a face with no body has to stretch" {
  expect posed(clown()[..4], 100).strokes[0].bounds().height() == 220
}

test "a dot or a level line is lifted whole" {
  stroke = each(line(:red, [(5, 5)]), line(:red, [(0, 5), (90, 5)]))
  expect posed([stroke], 100).all_strokes() == [stroke.moved(0, 100)]
}

type Scribble =
  | scrawl(List<(u8, u8)>)
  | ring(u8, u8, u8)
  | column(x: u8, y: u8, pitch: u8, tilt: i8)

fn Scribble.strokes(self) -> List<Stroke> {
  match self {
    :scrawl(corners) => [line(:black, corners.map(((x, y)) => (Int(x), Int(y) * 3)))]
    :ring(x, y, radius) => [circle(:blue, (Int(x), Int(y) * 3), Int(radius))]
    :column(x, y, pitch, tilt) => List.filled_by(4, i => {
      height = Int(y) + i * pitch
      line(:red, [(Int(x), height), (Int(x) + 60, height + tilt)])
    })
  }
}

test "any scribble grows by just what it's pulled, and its marks keep their shape" (
  scribbles: List<Scribble>,
  pull: Pull,
) {
  doodle = Doodle(scribbles.first_items(8).flat_map(scribble => scribble.strokes()))
  pose = doodle.pose(doodle.bounds.top, pull)
  points = pose.strokes.flat_map(stroke => stroke.points)
  if not points.is_empty() { expect Bounds.around(points).top == doodle.bounds.top + pull }
  for i, drawn in doodle.strokes {
    if not is_repeated(doodle.patterns, i) { continue }
    expect pose.strokes[i] == drawn.moved(0, pose.strokes[i].bounds().top - drawn.bounds().top)
  }
}

test "in any scribble, a mark that's among detail or above the ceiling stays with its slices" (
  scribbles: List<Scribble>,
  ceiling: u8,
  pull: Pull,
) {
  doodle = Doodle(scribbles.first_items(8).flat_map(scribble => scribble.strokes()))
  pose = doodle.pose(Int(ceiling) * 4, pull)
  for i, drawn in doodle.strokes {
    lift = pose.growth.lift(drawn.bounds().bottom)
    if drawn.bounds().height() > 0 and is_firm(pose.growth, drawn.bounds()) {
      expect pose.strokes[i] == drawn.moved(0, lift)
    }
  }
}

fn is_firm(growth: Growth, area: Bounds) -> Bool {
  not growth.gives[area.bottom - growth.bottom..area.top - growth.bottom].has(true)
}

test "long bare legs below the stripes grow too" {
  legs = line(:black, [(0, 0), (0, 520)])
  stripes = [400, 450, 500].map(y => line(:red, [(-40, y), (40, y)]))

  // Of the 490 plain slices, 390 are below the lowest stripe.
  expect posed(stripes + [legs], 490).strokes[0] == stripes[0].moved(0, 390)
}

test "a short striped shirt on very long legs gains stripes" {
  body = [line(:black, [(0, 0), (0, 900)]), line(:blue, [(0, 900), (0, 1040)])]
  stripes = [930, 970, 1010].map(y => line(:red, [(-40, y), (40, y)]))
  expect not posed(stripes + body, 1200).copies.is_empty()
}

test "no button crosses a belt" (pull: Pull) {
  belt = each(175, 225)
  body = [line(:black, [(0, 0), (0, 400)]), line(:black, [(-150, belt), (150, belt)])]
  buttons = [100, 150, 200, 250, 300].map(y => circle(:red, (0, y), 4))
  pose = posed(buttons + body, pull)
  for i, button in buttons {
    y = button.bounds().center().y
    expect (pose.strokes[i].bounds().top < pose.strokes[6].bounds().top) == (y < belt)

    // The two beside it stay with their slices.
    if (y - belt).abs() == 25 {
      expect pose.strokes[i] == button.moved(0, pose.growth.lift(y))
    }
  }
}
