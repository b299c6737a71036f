// The knobs that float above the figures.
import ./geometry { Bounds, Point }
import ./growth { Pull }
import ./scene { Figure, Scene }

// `at` is the top of the figure, and `number` counts the figures from the left.
pub data Knob { key figure: Int, number: Int, at: Point, pull: Pull, troupe_size: Int }

pub fn figure_knobs(scene: Scene) -> List<Knob> {
  ids = scene.figures.keys().sorted_by(id => scene.figures[id].bounds().center().x)
  List.filled_by(ids.size, i => {
    figure = scene.figures[ids[i]]
    at = crown(figure)
    Knob {
      figure: ids[i],
      number: i + 1,
      at,
      pull: figure.pull,
      troupe_size: scene.troupe(ids[i]).size,
    }
  })
}

// The middle of a figure's highest part, such as a giraffe's head.
fn crown(figure: Figure) -> Point {
  drawn = figure.doodle.bounds
  points = figure.doodle.strokes.flat_map(stroke => stroke.points)
  highest = points.filter(point => point.y >= drawn.top - drawn.height() / 10)
  Point(Bounds.around(highest).center().x, figure.bounds().top)
}

// Linked figures share one knob, which is on the tallest.
pub fn troupe_knobs(scene: Scene) -> List<Knob> {
  figure_knobs(scene).filter(knob => {
    scene.troupe(knob.figure).max_by(id => (scene.figures[id].bounds().top, id)) == knob.figure
  })
}
