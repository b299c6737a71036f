import ./growth { Pull }
import ./pattern_search { find_patterns }
import ./shapes { circle, line }
import ./slices { Kind, Slices }
import ./stroke { Ink, Stroke }

fn rungs(inks: [Ink]) -> List<Stroke> {
  List.filled_by(inks.size, i => line(inks[i], [(0, i * 50), (80, i * 50)]))
}

// The height and ink of every mark and copy, from the lowest up. The slices from 0 to 150 are
// plain, apart from those in `detail`.
fn laid_out(strokes: [Stroke], pull: Pull, detail: (Int, Int) = (0, 0)) -> List<(Int, Ink)> {
  kinds = List.filled_by(150, y => if detail.0 <= y < detail.1 { Kind.detail } else { Kind.plain })
  patterns = find_patterns(strokes)
  marks = patterns[0].marks
  layout = arrange(patterns[0], Growth(Slices { bottom: 0, kinds }, 150, pull))
  drawn = List.filled_by(marks.size, i => (marks[i].middle() + layout.lifts[i], marks[i].ink))
  added = layout.copies.map(it => (marks[it.source].middle() + it.dy, marks[it.source].ink))
  (drawn + added).sorted_by(mark => mark.0)
}

fn heights(strokes: [Stroke], pull: Pull, detail: (Int, Int) = (0, 0)) -> List<Int> {
  laid_out(strokes, pull, detail: detail).map(mark => mark.0)
}

test "rungs spread out until there's room for one more" {
  ladder = rungs([Ink.red; 4])
  expect heights(ladder, 0) == [0, 50, 100, 150]
  expect heights(ladder, 24) == [0, 58, 116, 174]
  expect heights(ladder, 26) == [0, 44, 88, 132, 176]
  expect heights(ladder, 200) == [0, 50, 100, 150, 200, 250, 300, 350]
}

test "rungs stay about as far apart as they were drawn" (pull: Pull) {
  found = heights(rungs([Ink.red; 4]), pull)
  expect found.first() == 0 and found.last() == 150 + pull
  for i in 1..found.size { expect 42 <= found[i] - found[i - 1] <= 59 }
}

test "colors go on taking turns" (pull: Pull) {
  cycle = each(2, 3)
  inks = [Ink.red, :blue, :green]
  for i, mark in laid_out(rungs(List.filled_by(4, n => inks[n % cycle])), pull) {
    expect mark.1 == inks[i % cycle]
  }
}

test "fat buttons wait for room, and never overlap" {
  buttons = List.filled_by(4, i => circle(:red, (0, i * 50), 23))
  expect heights(buttons, 49).size == 4
  expect heights(buttons, 50) == [0, 50, 100, 150, 200]
}

test "marks in detail stay put, and the copies go where the room was made" {
  expect heights(rungs([Ink.red; 4]), 110, detail: (0, 101)) == [0, 50, 100, 153, 206, 260]
}

test "copies follow a ladder that leans" {
  patterns =
    find_patterns([0, 1, 2].map(i => line(:red, [(i * 20, i * 50), (i * 20 + 80, i * 50)])))
  growth = Growth(Slices { bottom: 0, kinds: List.filled(100, Kind.plain) }, 100, 100)
  expect arrange(patterns[0], growth).copies == [
    Placement { source: 0, gap: 0, dx: 10, dy: 50 },
    Placement { source: 1, gap: 1, dx: 10, dy: 100 },
  ]
}

test "marks aren't squeezed below two thirds of their spacing to fit in more colors" {
  ladder = rungs([Ink.red, :blue, :green, :red])
  expect heights(ladder, 80, detail: (0, 101)) == [0, 50, 100, 230]
  expect heights(ladder, 90, detail: (0, 101)) == [0, 50, 100, 135, 170, 205, 240]
}
