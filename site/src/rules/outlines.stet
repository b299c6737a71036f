// Finds closed shapes. A child may draw one in a single stroke, or in a few that meet end to end.
import ./geometry { Point }
import ./stroke { Stroke }

const most_pieces = 4

// An open stroke, taken one way round.
type Side { stroke: Int, from: Point, to: Point }

// Each closed shape is given as the positions of its strokes. Where two strokes meet, each of them
// may `miss` the joint by that much.
pub fn find_outlines(strokes: [Stroke], miss: Int) -> Set<List<Int>> {
  var outlines = Set<List<Int>>(), sides = List<Side>()
  for stroke, line in strokes {
    if line.is_filled {
      outlines.add([stroke])
    } else if line.points is [from, .., to] and from.distance(to) > miss {
      sides.extend([Side { stroke, from, to }, Side { stroke, from: to, to: from }])
    }
  }

  sides.sort_by(side => side.from.y)
  for side in sides {
    if loop_from(side, sides, miss * 2) is some(outline) { outlines.add(outline) }
  }

  outlines
}

// Follows strokes from end to end until they come back. Where there's a choice, it takes one that
// closes the loop, or else the nearest. The sides are in order of the height that they start at.
fn loop_from(first: Side, sides: [Side], reach: Int) -> List<Int>? {
  var strokes: List<Int> = [first.stroke], end = first.to
  while strokes.size < most_pieces {
    above = sides[sides.partition_point(side => side.from.y < end.y - reach)..]
    level = above[..above.partition_point(side => side.from.y <= end.y + reach)]
    next = try level
      .filter(side => meet(side.from, end, reach) and not strokes.has(side.stroke))
      .min_by(
        side => (not meet(side.to, first.from, reach), side.from.squared_distance(end), side.stroke)
      )
    strokes.push(next.stroke)
    end = next.to
    if meet(end, first.from, reach) { return strokes.sorted() }
  }

  none
}

fn meet(a: Point, b: Point, reach: Int) -> Bool { a.squared_distance(b) <= reach * reach }
