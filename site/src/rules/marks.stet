// A mark is a short stroke, or a few that belong together, such as a button and its holes.
import ./geometry { Bounds }
import ./stroke { Ink, Stroke }

const tallest_mark = 120

// How far a child's hand may miss by, however small the marks are.
pub const wobble = 20

// `strokes` are positions in the figure's list of strokes. `length` counts their points.
pub data Mark { strokes: List<Int>, bounds: Bounds, ink: Ink, length: Int }

// All of a figure's marks, from the lowest up.
pub fn find_marks(strokes: [Stroke]) -> List<Mark> {
  var parts = List.filled_by(strokes.size, i => {
    Mark {
      strokes: [i],
      bounds: strokes[i].bounds(),
      ink: strokes[i].ink,
      length: strokes[i].points.size,
    }
  })

  parts.retain(part => part.bounds.height() <= tallest_mark)

  // The largest go first, so that a button is there to take in its holes.
  parts.sort_by(part => -(part.bounds.width() + part.bounds.height()))
  var marks = List<Mark>()
  for part in parts {
    if edit marks.first_where(mark => mark.takes_in(part.bounds)) is some(mark) {
      mark.strokes.extend(part.strokes)
      mark.strokes.sort()
      mark.bounds = mark.bounds.joined(part.bounds)
      mark.length += part.length
    } else {
      marks.push(part)
    }
  }

  marks.sorted_by(mark => mark.middle())
}

// A wide mark, such as a stripe, only takes in a stroke that goes over it again.
fn Mark.takes_in(self, part: Bounds) -> Bool {
  @bounds.padded(4).has(part.center())
    and (@bounds.width() <= tallest_mark or are_similar(@bounds.width(), part.width(), 0))
}

// The height of its center.
pub fn Mark.middle(self) -> Int { @bounds.center().y }

pub fn Mark.looks_like(self, other: Mark) -> Bool {
  are_similar(@bounds.width(), other.bounds.width(), wobble)
    and are_similar(@bounds.height(), other.bounds.height(), wobble)
    and are_similar(@length, other.length, 10)
}

// Whether the larger is at most half as large again as the smaller, give or take `slack`.
fn are_similar(a: Int, b: Int, slack: Int) -> Bool { max(a, b) <= min(a, b) * 3 / 2 + slack }
