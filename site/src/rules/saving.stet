// A scene as it's kept in the browser. Only what the child did is saved, and the rest is worked out
// again when it's opened.
import json { Json }
import ./geometry { Point, paper_edge }
import ./growth { Pull }
import ./scene { Scene }
import ./stroke { Ink, Stroke }

type Coordinate = Int where -paper_edge <= it <= paper_edge

data SavedStroke is Json { ink: Ink, points: List<(Coordinate, Coordinate)> }
data SavedFigure is Json { strokes: List<SavedStroke>, pull: Pull, is_apart: Bool }

// Each link has the positions of two figures.
pub data SavedScene is Json { figures: List<SavedFigure> = [], links: List<(Int, Int)> = [] }

pub fn save(scene: Scene) -> SavedScene {
  ids = scene.figures.keys()
  figures = scene.figures.values().map(figure => {
    strokes = figure.doodle.strokes.map(save_stroke)
    SavedFigure { strokes, pull: figure.pull, is_apart: figure.is_apart }
  })

  links = scene.links.filter_map(link => {
    (try ids.find(link.first.figure), try ids.find(link.second.figure))
  })

  SavedScene { figures, links }
}

fn save_stroke(stroke: Stroke) -> SavedStroke {
  SavedStroke { ink: stroke.ink, points: stroke.points.map(point => (point.x, point.y)) }
}

pub fn SavedScene.open(self) -> Scene {
  var scene = Scene(), ids = List<Int>()
  for figure in @figures {
    id = scene.add(figure.strokes.map(open_stroke), is_apart: figure.is_apart)
    scene.set_pull(id, figure.pull)
    ids.push(id)
  }

  for (first, second) in @links {
    if ids.get(first) is some(one) and ids.get(second) is some(other) { scene.link(one, other) }
  }

  scene
}

fn open_stroke(stroke: SavedStroke) -> Stroke {
  Stroke(stroke.ink, stroke.points.map(((x, y)) => Point(x, y)))
}
