import ./drawings { Pen, post }
import ./shapes { arc, circle, line }
import ./stroke { Ink }

fn rung(y: Int, x: Int = 0, ink: Ink = :black) -> Stroke { line(ink, [(x - 40, y), (x + 40, y)]) }

// The heights of each pattern's marks.
fn found(strokes: [Stroke]) -> List<List<Int>> {
  find_patterns(strokes).map(pattern => pattern.marks.map(mark => mark.middle()))
}

test "three rungs make a pattern in whatever order they're drawn, but two don't" {
  expect found([rung(100), rung(0), rung(50)]) == [[0, 50, 100]]
  expect found([rung(0), rung(50)]).is_empty()
}

test "the spacing has to be roughly even" {
  expect found([rung(0), rung(44), rung(102), rung(150)]) == [[0, 44, 102, 150]]
  expect found([rung(0), rung(40), rung(160)]).is_empty()
  expect found([rung(0), rung(100), rung(150), rung(200), rung(300)]) == [[100, 150, 200]]
}

test "the stripes on two legs are two patterns" {
  strokes = [0, 50, 100].flat_map(y => [rung(y), rung(y + 10, x: 120)])
  expect found(strokes) == [[0, 50, 100], [10, 60, 110]]
}

test "a leaning ladder is a pattern" {
  expect found([rung(0), rung(60, x: 25), rung(120, x: 50)]) == [[0, 60, 120]]
}

test "a button and its holes are one mark" {
  strokes = [0, 80, 160].flat_map(y => [
    circle(:black, (-8, y), 2),
    circle(:red, (0, y), 22),
    circle(:black, (8, y), 2),
  ])
  marks = find_patterns(strokes).flat_map(pattern => pattern.marks)
  expect marks.map(mark => mark.strokes) == [[0, 1, 2], [3, 4, 5], [6, 7, 8]]
}

test "an eye, a nose and a mouth aren't a pattern" {
  mouth = arc(:red, (0, 10), (40, 20), 0.5, 1.0)
  expect found([mouth, circle(:black, (0, 40), 5), circle(:black, (-20, 80), 5)]).is_empty()
}

test "colors that take turns are noticed" {
  (inks, cycle) = each(
    ([Ink.red, :red, :red, :red], 1),
    ([Ink.red, :blue, :red, :blue], 2),
    ([Ink.red, :blue, :green, :red], 3),
    ([Ink.red, :blue, :green, :pink], 1),
  )
  strokes = List.filled_by(4, i => rung(i * 50, ink: inks[i]))
  expect find_patterns(strokes).map(pattern => pattern.color_cycle()) == [cycle]
}

test "marks need a line that runs past them all, which may be drawn in pieces" {
  rungs = [50, 150, 250].map(y => rung(y))
  expect found(rungs + [post(40, 0, 245)]) == [[50, 150, 250]]
  expect found(rungs + [post(40, 0, 100), post(44, 105, 300)]) == [[50, 150, 250]]
  expect found(rungs + [post(40, 0, 200)]).is_empty()
}

test "marks have to be on that line, or between two" {
  rungs = [50, 150, 250].map(y => rung(y))
  expect found(rungs + [post(90, 0, 300)]).is_empty()
  expect found(rungs + [post(90, 0, 300), post(-90, 0, 300)]) == [[50, 150, 250]]
}

test "a mouth that's in step with the buttons isn't one of them" {
  rings = [50, 100, 150, 200].map(y => circle(:black, (0, y), 8))
  expect found(rings + [post(0, 0, 192), circle(:black, (0, 230), 45)]) == [[50, 100, 150]]
}

test "lines that meet end to end aren't marks, but dashes and laces are" {
  expect found([0, 60, 120].map(y => post(0, y, y + 56))).is_empty()
  expect found([0, 60, 120].map(y => post(0, y, y + 30))) == [[15, 75, 135]]
  laces = [0, 60, 120].flat_map(y => [-30, 30].map(x => line(:red, [(x, y), (-x, y + 60)])))
  expect found(laces + [post(30, 0, 180)]) == [[30, 90, 150]]
}

test "a slanting line, a peak and a ring aren't alike, though they're the same size" {
  slant = line(:black, [(-30, 0), (30, 60)])
  peak = line(:black, [(-30, 100), (0, 160), (30, 100)])
  expect found([slant, peak, circle(:black, (0, 230), 30), post(30, 0, 300)]).is_empty()
}

test "three dots in a ring are a face if the top one has a twin" {
  dots = [-20, 0, 20].map(y => circle(:black, (-8, y), 3)) + [circle(:black, (0, 0), 70)]
  expect found(dots) == [[-20, 0, 20]]
  expect found(dots + [circle(:black, (25, 20), 3)]).is_empty()
}

test "a mark is at most 40 cm tall, however many strokes it has" {
  (height, patterns) = each((120, 1), (121, 0), (178, 0))
  expect found([0, 230, 460].map(y => post(0, y, y + height))).size == patterns
  doubled = [0, 230, 460].flat_map(y => [post(0, y, y + 120), post(2, y + 60, y + height)])
  expect found(doubled).size == patterns
}

test "marks are from 4 cm to 80 cm apart" {
  (gap, patterns) = each((11, 0), (12, 1), (240, 1), (241, 0))
  expect found([rung(0), rung(gap), rung(gap * 2)]).size == patterns
}

fn box(reach: Int, bottom: Int, top: Int) -> Stroke { Pen {}.box(reach, bottom, top) }

test "two buttons on a shirt and one on a skirt don't repeat, even inside a coat" {
  coat = [60, 160, 260].map(y => circle(:red, (0, y), 8)) + [box(100, -20, 340)]
  expect found(coat + [box(60, 0, 320)]) == [[60, 160, 260]]
  expect found(coat + [box(60, 0, 110), box(60, 110, 320)]).is_empty()
}

test "marks may all be a little to one side of a line, but not some on it and some off" {
  pole = post(0, 0, 300)
  expect found([pole, rung(50, x: 55), rung(150, x: 55), rung(250, x: 55)]).size == 1
  expect found([pole, rung(50, x: 40), rung(150, x: 55), rung(250, x: 40)]).is_empty()
}

test "marks that swing from side to side aren't a pattern" {
  expect found([rung(0), rung(100, x: 40), rung(200)]).is_empty()
}

test "bundles of strokes that stand alone need room between them" {
  (gap, patterns) = each((60, 0), (90, 1))
  crosses = [0, gap, gap * 2].flat_map(y => [-30, 30].map(x => line(:red, [(x, y), (-x, y + 60)])))
  expect found(crosses).size == patterns
}

test "a scribble isn't like a rung of its size" {
  scribble = line(:black, List.filled_by(7, i => (i % 2 * 80 - 40, 97 + i)))
  expect found([rung(0), rung(50), scribble]).is_empty()
}

test "a cross is the same mark in one stroke as in two" {
  crosses = [0, 150].flat_map(y => [-50, 50].map(x => line(:red, [(x, y), (-x, y + 100)])))
  in_one = line(:red, [(-50, 300), (50, 400), (0, 350), (-50, 400), (50, 300)])
  expect found(crosses + [in_one]) == [[50, 200, 350]]
}

test "a badge on a wide stripe, or an arm at the end of one, isn't copied with it" {
  (reach, extra) = each((100, circle(:red, (0, 50), 5)), (40, line(:red, [(10, 50), (70, 50)])))
  strokes =
    [0, 50, 100].map(y => line(:black, [(-reach, y), (reach, y)])) + [extra, post(0, -50, 150)]
  marks = find_patterns(strokes).flat_map(pattern => pattern.marks)
  expect marks.map(mark => mark.strokes) == [[0], [1], [2]]
}

test "a top mark isn't an eye if the shape is tall, or its twin is outside it or much larger" {
  dots = [-40, 0, 40].map(y => circle(:black, (-30, y), 3))
  (outline, twin) = each(
    (box(70, -200, 200), circle(:black, (30, 40), 3)),
    (box(70, -80, 80), circle(:black, (100, 40), 3)),
    (box(70, -80, 80), circle(:black, (30, 40), 25)),
  )
  expect found(dots + [outline, twin]) == [[-40, 0, 40]]
}

test "tall strokes that mostly overlap are shading, and not a column of marks" {
  shading = [0, 1, 2, 3].map(i => line(:red, [(i * 12, i * 20), (i * 12, i * 20 + 110)]))
  expect find_patterns(shading).is_empty()
}

test "the smallest shirt that can hold three stripes doesn't take them in" {
  shirt = line(:blue, [(-14, 0), (-14, 28), (14, 28), (14, 0)])
  stripes = [2, 14, 26].map(y => line(:red, [(-14, y), (14, y)]))
  expect find_patterns(stripes + [shirt]).map(pattern => pattern.marks.size) == [3]
}
