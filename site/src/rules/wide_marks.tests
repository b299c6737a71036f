// A mark repeats with all that's drawn inside it, however wide it is.
import random { Rng }
import ./doodle { Doodle }
import ./drawings { Pen, by_hand, moved, posed, scene_of }
import ./sessions { expect_to_reload }
import ./shapes { arc }
import ./stroke { Stroke }

const pen = Pen {}

// The heights of the marks, if the strokes are all whole copies of this one, drawn about height 0.
fn heights_of(mark: [Stroke], strokes: [Stroke]) -> List<Int> {
  found = strokes.chunks(mark.size).list()
  heights = found.map(it => it[0].bounds().top - mark[0].bounds().top)
  expect strokes == heights.flat_map(y => moved(mark, 0, y))
  heights
}

test "a totem pole gains whole faces, however wide they are" {
  drawn = pen.totem_pole(each(110, 140))
  face = moved(drawn[2..6], 0, -100)
  expect heights_of(face, posed(drawn, 600).all_strokes()[2..]).size == 8
}

test "each of a chest's drawers has one knob at its center, at every pull" {
  var scene = scene_of([pen.chest()])
  drawer = moved(pen.chest()[1..3], 0, -50)
  for pull in 0..=2400 by 5 {
    scene.set_pull(1, pull)
    drawers = heights_of(drawer, scene.pose(1).all_strokes()[1..])
    if pull == 600 { expect drawers.size == 11 }
  }

  expect_to_reload(scene)
}

test "drawers that are too unlike to repeat whole don't repeat without their knobs" {
  drawers = [50, 130, 210].map(y => pen.box(50, y - 20, y + 20))
  scribble = pen.line(List.filled_by(13, i => (i % 2 * 40 - 20, 118 + i * 2)))
  drawn = [pen.box(95, 0, 260), pen.ring(0, 50, 8), scribble].list() + drawers
  expect posed(drawn, 600).copies.is_empty()
}

test "an arm that hangs over a button doesn't take one of its holes" {
  button: List<Stroke> = [pen.ring(0, 0, 20), pen.line([(-8, 0)]), pen.line([(8, 0)])]
  body: List<Stroke> = [pen.box(40, 0, 400), pen.line([(10, 250), (50, 150)])]
  shown = posed(body + [60, 130, 200, 270].flat_map(y => moved(button, 0, y)), 600).all_strokes()
  expect heights_of(button, shown[2..]).size > 4
}

test "a pair of arms in one curve doesn't take the button under it" {
  arms = arc(:black, (0, 245), (80, 25), 0.0, 0.5)
  buttons = [115, 185, 255].map(y => pen.ring(0, y, 10))
  expect not posed(buttons + [arms, pen.line([(0, 0), (0, 300)])], 600).copies.is_empty()
}

test "a wide head that overlaps the top button doesn't take it" {
  buttons = [60, 110, 160, 210].map(y => pen.ring(0, y, 10))
  drawn = buttons + [pen.box(70, 0, 215), pen.box(70, 205, 305)]
  expect Doodle(drawn).patterns.map(it => it.marks.size) == [4]
}

test "trays that get wider toward the bottom repeat with what's in them" {
  trays = [100, 72, 52].map(x => Outline.cup.strokes(x, 30) + [pen.ring(0, 0, 8)])
  var rng = random.new(0)
  expect count_whole_repeats(trays, 100, 90, edit rng) == 3
}

test "a ladder gains rungs, though its rails are in pieces that meet at one" {
  rails = [-40, 40].flat_map(x => [pen.line([(x, 0), (x, 100)]), pen.line([(x, 100), (x, 200)])])
  rungs = [0, 50, 100, 150, 200].map(y => pen.line([(-40, y), (40, y)]))
  expect Doodle(rails + rungs).patterns.map(pattern => pattern.marks.size) == [5]
}

type Outline = box | oval | open_oval | cup | cup_and_lid | two_corners | four_sides | two_halves
type Filling = knob | two_knobs | face | panel | hanging_ring

// It reaches x to each side of the origin, and y above and below it.
fn Outline.strokes(self, x: Int, y: Int) -> List<Stroke> {
  corners = [(-x, y), (-x, -y), (x, -y), (x, y), (-x, y)]
  match self {
    :box => [pen.line(corners)]
    :oval => [arc(:black, (0, 0), (x, y), 0.0, 1.0)]
    :open_oval => [arc(:black, (0, 0), (x, y), 0.3, 1.2)]
    :cup => [pen.line(corners[..4])]
    :cup_and_lid => [pen.line(corners[..4]), pen.line(corners[3..])]
    :two_corners => [pen.line(corners[..3]), pen.line(corners[2..])]
    :four_sides => List.filled_by(4, i => pen.line(corners[i..=i + 1]))
    :two_halves => [0.0, 0.5].map(from => arc(:black, (0, 0), (x, y), from, from + 0.5))
  }
}

fn Filling.strokes(self, x: Int, y: Int) -> List<Stroke> {
  match self {
    :knob => [pen.ring(0, 0, 8)]
    :two_knobs => [-x / 2, x / 2].map(at => pen.ring(at, 0, 6))
    :face => [-x / 3, x / 3].map(at => pen.line([(at, y / 3)]))
      + [pen.line([(-x / 3, -y / 3), (0, -y / 2), (x / 3, -y / 3)])]
    :panel => [pen.box(x * 2 / 3, -y / 2, y / 2), pen.line([(0, 0)])]
    :hanging_ring => [pen.ring(0, 10 - y, 16)]
  }
}

// Stacks the marks between two rails, by hand and in any order. Any that repeats has to do so with
// just its own strokes. Returns how many do.
fn count_whole_repeats(marks: [List<Stroke>], x: Int, pitch: Int, edit rng: Rng) -> Int {
  stack = List.filled_by(marks.size, i => {
    moved(marks[i], 0, (i + 1) * pitch).map(stroke => by_hand(stroke, 2, edit rng))
  })

  rails = [-x - 20, x + 20].map(at => pen.line([(at, 0), (at, (marks.size + 1) * pitch)]))
  var drawn = rails + stack.flatten()
  rng.shuffle(edit drawn)
  repeated = Doodle(drawn).patterns.flat_map(pattern => pattern.marks)
  for mark in repeated {
    own = mark.strokes.map(i => drawn[i])
    expect stack.any(meant => meant.size == own.size and meant.all(stroke => own.has(stroke)))
  }

  repeated.size
}

type Reach = Int where 35 <= it <= 300

test "like marks of any width repeat with all that's in them, however they're outlined" (
  outline: Outline,
  filling: Filling,
  x: Reach,
  seed: u32,
) {
  var rng = random.new(seed)
  (y, count) = (rng.between(25, 52), rng.between(3, 5))
  marks = List.filled(count, outline.strokes(x, y) + filling.strokes(x, y))
  expect count_whole_repeats(marks, x, y * 2 + rng.between(20, 60), edit rng) == count
}

test "marks that differ inside, or are too tall, repeat whole or not at all" (
  outline: Outline,
  fillings: (Filling, Filling, Filling),
  x: Reach,
  seed: u32,
) {
  var rng = random.new(seed)
  y = rng.between(25, 90)
  marks = [fillings.0, fillings.1, fillings.2].map(it => outline.strokes(x, y) + it.strokes(x, y))
  expect count_whole_repeats(marks, x, y * 2 + rng.between(20, 60), edit rng) is 0 | 3
}
