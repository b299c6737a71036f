import ./shapes { arc, circle, line }
import ./stroke { Ink }

fn rung(y: Int, x: Int = 0, ink: Ink = :black) -> Stroke { line(ink, [(x - 40, y), (x + 40, y)]) }

// The heights of each pattern's marks.
fn found(strokes: [Stroke]) -> List<List<Int>> {
  find_patterns(strokes).map(pattern => pattern.marks.map(mark => mark.middle()))
}

test "three rungs make a pattern in whatever order they're drawn, but two don't" {
  expect found([rung(100), rung(0), rung(50)]) == [[0, 50, 100]]
  expect found([rung(0), rung(50)]).is_empty()
}

test "the spacing has to be roughly even" {
  expect found([rung(0), rung(44), rung(102), rung(150)]) == [[0, 44, 102, 150]]
  expect found([rung(0), rung(40), rung(160)]).is_empty()
  expect found([rung(0), rung(100), rung(150), rung(200), rung(300)]) == [[100, 150, 200]]
}

test "the stripes on two legs are two patterns" {
  strokes = [0, 50, 100].flat_map(y => [rung(y), rung(y + 10, x: 120)])
  expect found(strokes) == [[0, 50, 100], [10, 60, 110]]
}

test "a leaning ladder is a pattern" {
  expect found([rung(0), rung(60, x: 25), rung(120, x: 50)]) == [[0, 60, 120]]
}

test "a button and its holes are one mark" {
  strokes = [0, 80, 160].flat_map(y => [
    circle(:black, (-8, y), 2),
    circle(:red, (0, y), 22),
    circle(:black, (8, y), 2),
  ])
  marks = find_patterns(strokes).flat_map(pattern => pattern.marks)
  expect marks.map(mark => mark.strokes) == [[0, 1, 2], [3, 4, 5], [6, 7, 8]]
}

test "an eye, a nose and a mouth aren't a pattern" {
  mouth = arc(:red, (0, 10), (40, 20), 0.5, 1.0)
  expect found([mouth, circle(:black, (0, 40), 5), circle(:black, (-20, 80), 5)]).is_empty()
}

test "colors that take turns are noticed" {
  (inks, cycle) = each(
    ([Ink.red, :red, :red, :red], 1),
    ([Ink.red, :blue, :red, :blue], 2),
    ([Ink.red, :blue, :green, :red], 3),
    ([Ink.red, :blue, :green, :pink], 1),
  )
  strokes = List.filled_by(4, i => rung(i * 50, ink: inks[i]))
  expect find_patterns(strokes).map(pattern => pattern.color_cycle()) == [cycle]
}

fn post(x: Int, bottom: Int, top: Int) -> Stroke { line(:black, [(x, bottom), (x, top)]) }

test "marks need a line that runs past them all, which may be drawn in pieces" {
  rungs = [50, 150, 250].map(y => rung(y))
  expect found(rungs + [post(40, 0, 245)]) == [[50, 150, 250]]
  expect found(rungs + [post(40, 0, 100), post(44, 105, 300)]) == [[50, 150, 250]]
  expect found(rungs + [post(40, 0, 200)]).is_empty()
}

test "marks have to be on that line, or between two" {
  rungs = [50, 150, 250].map(y => rung(y))
  expect found(rungs + [post(90, 0, 300)]).is_empty()
  expect found(rungs + [post(90, 0, 300), post(-90, 0, 300)]) == [[50, 150, 250]]
}

test "a mouth that's in step with the buttons isn't one of them" {
  rings = [50, 100, 150, 200].map(y => circle(:black, (0, y), 8))
  expect found(rings + [post(0, 0, 192), circle(:black, (0, 230), 45)]) == [[50, 100, 150]]
}

test "lines that meet end to end aren't marks, but dashes and laces are" {
  expect found([0, 60, 120].map(y => post(0, y, y + 56))).is_empty()
  expect found([0, 60, 120].map(y => post(0, y, y + 30))) == [[15, 75, 135]]
  laces = [0, 60, 120].flat_map(y => [-30, 30].map(x => line(:red, [(x, y), (-x, y + 60)])))
  expect found(laces + [post(30, 0, 180)]) == [[30, 90, 150]]
}

test "a slanting line, a peak and a ring aren't alike, though they're the same size" {
  slant = line(:black, [(-30, 0), (30, 60)])
  peak = line(:black, [(-30, 100), (0, 160), (30, 100)])
  expect found([slant, peak, circle(:black, (0, 230), 30), post(30, 0, 300)]).is_empty()
}

test "three dots in a ring are a face if the top one has a twin" {
  dots = [-20, 0, 20].map(y => circle(:black, (-8, y), 3)) + [circle(:black, (0, 0), 70)]
  expect found(dots) == [[-20, 0, 20]]
  expect found(dots + [circle(:black, (25, 20), 3)]).is_empty()
}

test "a mark is at most 40 cm tall, however many strokes it has" {
  (height, patterns) = each((120, 1), (121, 0), (178, 0))
  expect found([0, 230, 460].map(y => post(0, y, y + height))).size == patterns
  doubled = [0, 230, 460].flat_map(y => [post(0, y, y + 120), post(2, y + 60, y + height)])
  expect found(doubled).size == patterns
}
