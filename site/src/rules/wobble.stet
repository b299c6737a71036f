// How far a child's hand may miss by, within one figure. It shrinks with a small figure, which it
// would otherwise blur away. Slices, outlines and the search for patterns go by it, but have a few
// fixed margins too. Joining strokes and tying ribbons have only fixed ones.
import ./geometry { Bounds }
import ./stroke { Stroke, point_spacing }

const widest_wobble = 20

// It's a tenth of the figure's tallest line, or of half its height if that's more.
pub fn wobble_of(strokes: [Stroke], figure: Bounds) -> Int {
  tallest = strokes.map(stroke => stroke.bounds().height()).max() else 0
  (max(tallest, figure.height() / 2) / 10).clamp(point_spacing, widest_wobble)
}
