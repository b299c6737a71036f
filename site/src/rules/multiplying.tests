// Stripes, rungs and buttons multiply, on a small figure as on a large one.
import random
import ./drawings { Pen, moved, posed }
import ./stroke { Stroke }

test "buttons of several strokes multiply whole" {
  pen = Pen {}
  button: List<Stroke> = each(
    [-6, 6].map(x => pen.line([(x, 0)])) + [pen.ring(0, 0, 20)],
    [-15, 15].map(x => pen.line([(x, -15), (-x, 15)])),
  )
  legs = [-25, 25].map(x => pen.line([(x, 120), (x, 0)]))
  person = Pen { percent: 200 }.face() + [pen.box(60, 120, 380)] + legs
  drawn = person + [180, 250, 320].flat_map(y => moved(button, 0, y))
  strokes = posed(drawn, 600).all_strokes()
  expect strokes.size == person.size + 8 * button.size
  for found in strokes[person.size..].chunks(button.size) {
    expect found == moved(button, 0, found[0].bounds().center().y)
  }

  expect posed(drawn, 0).all_strokes() == drawn
}

test "a small ladder gains rungs" {
  drawn = Pen {}.ladder()
  lowest_rung = drawn[2]
  strokes = posed(drawn, 600).all_strokes()
  expect strokes[..2].map(rail => rail.bounds().height()) == [760, 760]
  expect strokes[2..].sorted_by(it => it.bounds().top)
    == List.filled_by(18, i => lowest_rung.moved(0, i * 40))
  expect posed(drawn, 0).all_strokes() == drawn
}

test "a small shirt gains stripes" {
  pen = Pen { percent: each(100, 40, 60, 200) }
  drawn = pen.striped_person()
  first_stripe = drawn.size - 3
  stripe = drawn[first_stripe].moved(0, -pen.scaled(100))
  strokes = posed(drawn, 600).all_strokes()
  stripes = strokes[first_stripe..].sorted_by(it => it.bounds().top)
  expect stripes.size > 3
  expect strokes[4].bounds().height() > drawn[4].bounds().height()
  for i, found in stripes {
    expect found == stripe.moved(0, found.bounds().top)
    expect strokes[4].bounds().encloses(found.bounds())
    if i > 0 {
      expect (found.bounds().top - stripes[i - 1].bounds().top - pen.scaled(30)).abs() <= 2
    }
  }

  expect posed(drawn, 0).all_strokes() == drawn
}

test "a stripe beside an arm multiplies without the arm" {
  pen = Pen {}
  arms = [-90, 90].map(x => pen.line([(0, 180), (x, 152)]))
  stripes = [96, 128, 160].map(y => pen.line([(-40, y), (40, y)]))
  pose = posed(stripes + pen.face() + arms + [pen.line([(0, 190), (0, 0)])], 600)
  expect not pose.copies.is_empty()
  expect pose.copies.all(added => added.original.strokes.all(i => i < stripes.size))
}

type Body = shirt | open_shirt | rails | broken_rails | stick
type Trim = stripe | chevron | dot | ring | button | cross | plus

fn Body.strokes(self, pen: Pen, hem: Int) -> List<Stroke> {
  match self {
    :shirt => [pen.box(40, hem, 190)]
    :open_shirt => [pen.line([(-40, hem), (-40, 190), (40, 190), (40, hem)])]
    :rails => [-40, 40].map(x => pen.line([(x, hem), (x, 190)]))
    :broken_rails =>
      [-40, 40].flat_map(x => [pen.line([(x, hem), (x, 115)]), pen.line([(x, 115), (x, 190)])])
    :stick => [pen.line([(0, hem), (0, 190)])]
  }
}

fn Trim.strokes(self, pen: Pen, y: Int) -> List<Stroke> {
  match self {
    :stripe => [pen.line([(-40, y), (40, y)])]
    :chevron => [pen.line([(-40, y + 8), (0, y - 8), (40, y + 8)])]
    :dot => [pen.line([(0, y)])]
    :ring => [pen.ring(0, y, 8)]
    :button => [pen.ring(0, y, 11), pen.line([(-4, y)]), pen.line([(4, y)])]
    :cross => [-9, 9].map(x => pen.line([(-x, y - 9), (x, y + 9)]))
    :plus => [pen.line([(-9, y), (9, y)]), pen.line([(0, y - 9), (0, y + 9)])]
  }
}

type Percent = Int where 50 <= it <= 300
type Count = Int where 3 <= it <= 6
type Pitch = Int where 30 <= it <= 45

test "any marks on any body multiply whole at any size, and nothing else does" (
  body: Body,
  trim: Trim,
  percent: Percent,
  count: Count,
  pitch: Pitch,
  seed: u32,
) {
  pen = Pen { percent }
  hem = 190 - (count + 1) * pitch
  marks = List.filled_by(count, i => trim.strokes(pen, hem + (i + 1) * pitch))
  legs = [-20, 20].map(x => pen.line([(0, hem), (x, hem - 70)]))
  var drawn = pen.face() + body.strokes(pen, hem) + legs + marks.flatten(), rng = random.new(seed)
  rng.shuffle(edit drawn)

  copies = posed(drawn, 600).copies
  expect not copies.is_empty()
  for added in copies {
    original = added.original.strokes.map(i => drawn[i])
    expect marks.any(mark => mark.size == original.size and mark.all(it => original.has(it)))
  }
}
