// A scene as it's saved. Only what the child did is in it, and the rest is worked out again when
// it's opened. The browser keeps up to two of these together, as easel.stet's SavedEasel.
import json { Json }
import ./geometry { Point, paper_edge }
import ./growth { Pull }
import ./scene { Figure, Scene }
import ./stroke { Ink, Stroke }

part proofs/saving

type Coordinate = Int where -paper_edge <= it <= paper_edge

pub data SavedStroke is Json { ink: Ink, points: List<(Coordinate, Coordinate)> }

pub data SavedFigure is Json {
  strokes: List<SavedStroke>,
  pull: Pull,
  is_apart: Bool,
  is_shelter: Bool = false,
}

// Each link has the positions of two figures.
pub data SavedScene is Json { figures: List<SavedFigure> = [], links: List<(Int, Int)> = [] }

// Saving and then opening gives the same figures in the same order, with the same links. Only their
// ids may differ.
pub proof fn opens_as_saved(scene: Scene, saved: SavedScene, opened: Scene) {
  require identical(saved, save(scene)) and identical(opened, saved.open())

  spec ids = scene.figures.keys()
  spec new_ids = opened.figures.keys()
  claim new_ids.size == ids.size
  claim every i in 0..ids.size {
    is_restored(opened.figures[new_ids[i]], scene.figures[ids[i]])
  }

  claim every i in 0..ids.size {
    every j in 0..ids.size {
      opened.has_link(new_ids[i], new_ids[j]) == scene.has_link(ids[i], ids[j])
    }
  }

  // Both figures match the one that was saved.
  prove every i in 0..ids.size {
    is_restored(opened.figures[new_ids[i]], scene.figures[ids[i]])
  } by {
    figure_comes_back(scene.figures[ids[i]], saved.figures[i], opened.figures[new_ids[i]])
  }

  // Both scenes have just the links that were saved.
  links_come_back(scene, saved.links, opened)
}

// Whether a stroke is colored in isn't saved, so that comes back if Stroke.new decided it.
spec fn is_restored(figure: Figure, was: Figure) -> Bool {
  (strokes, drawn) = (figure.doodle.strokes, was.doodle.strokes)
  figure.pull == was.pull
    and figure.is_apart == was.is_apart
    and figure.is_shelter == was.is_shelter
    and strokes.size == drawn.size
    and every i in 0..drawn.size {
      strokes[i].ink == drawn[i].ink
        and strokes[i].points == drawn[i].points
        and strokes[i] == Stroke(drawn[i].ink, drawn[i].points)
    }
}

pub fn save(scene: Scene) -> SavedScene {
  spec keys = scene.figures.keys()
  claim result.has_drawings_of(scene) and result.has_pulls_of(scene)
  claim result.links.size == scene.links.size
  claim every i, link in scene.links {
    keys.get(result.links[i].0) == link.first.figure
      and keys.get(result.links[i].1) == link.second.figure
  }

  ids = scene.figures.keys()
  figures = ids.map(id => save_figure(scene.figures[id]))
  links =
    scene.links.map(link => (position(ids, link.first.figure), position(ids, link.second.figure)))
  SavedScene { figures, links }
}

fn position(ids: [Int], id: Int) -> Int {
  ids.find(id) else panic("a link's figures are in its scene")
}

fn save_figure(figure: Figure) -> SavedFigure {
  claim result.has_drawing_of(figure) and result.pull == figure.pull

  strokes = figure.doodle.strokes.map(save_stroke)
  SavedFigure {
    strokes,
    pull: figure.pull,
    is_apart: figure.is_apart,
    is_shelter: figure.is_shelter,
  }
}

fn save_stroke(stroke: Stroke) -> SavedStroke {
  claim result.has_line_of(stroke)

  SavedStroke { ink: stroke.ink, points: stroke.points.map(point => (point.x, point.y)) }
}

pub fn SavedScene.open(self) -> Scene {
  claim @has_drawings_of(result) and is_colored_in(result)
  claim if @has_level_links() { @has_pulls_of(result) }
  claim are_links_of(@links, result)

  var scene = @open_figures()
  ids = scene.figures.keys()
  for at, (first, second) in @links {
    invariant scene.figures.keys() == ids and @has_drawings_of(scene)
    invariant is_colored_in(scene)

    invariant are_links_of(@links[..at], scene)

    if ids.get(first) is some(one) and ids.get(second) is some(other) { scene.link(one, other) }
  }

  scene
}

fn SavedScene.open_figures(self) -> Scene {
  claim @has_drawings_of(result) and @has_pulls_of(result) and result.links.is_empty()
  claim is_colored_in(result)

  var scene = Scene()
  for at, figure in @figures {
    invariant scene.figures.keys().size == at and scene.links.is_empty()
    invariant every i, id in scene.figures.keys() {
      @figures[i].has_drawing_of(scene.figures[id]) and @figures[i].pull == scene.figures[id].pull
    }

    invariant is_colored_in(scene)

    id = scene.add(
      figure.strokes.map(open_stroke),
      is_apart: figure.is_apart,
      is_shelter: figure.is_shelter,
    )
    scene.set_pull(id, figure.pull)
  }

  scene
}

fn open_stroke(stroke: SavedStroke) -> Stroke {
  claim stroke.has_line_of(result) and result == Stroke(result.ink, result.points)

  Stroke(stroke.ink, stroke.points.map(((x, y)) => Point(x, y)))
}

spec fn SavedStroke.has_line_of(self, stroke: Stroke) -> Bool {
  @ink == stroke.ink
    and @points.size == stroke.points.size
    and every i, point in stroke.points { @points[i].0 == point.x and @points[i].1 == point.y }
}

spec fn SavedFigure.has_drawing_of(self, figure: Figure) -> Bool {
  @is_apart == figure.is_apart
    and @is_shelter == figure.is_shelter
    and @strokes.size == figure.doodle.strokes.size
    and every i, stroke in figure.doodle.strokes { @strokes[i].has_line_of(stroke) }
}

spec fn SavedScene.has_drawings_of(self, scene: Scene) -> Bool {
  @figures.size == scene.figures.size
    and every i, id in scene.figures.keys() { @figures[i].has_drawing_of(scene.figures[id]) }
}

spec fn SavedScene.has_pulls_of(self, scene: Scene) -> Bool {
  every i, id in scene.figures.keys() { @figures.get(i)?.pull == scene.figures[id].pull }
}

spec fn is_colored_in(scene: Scene) -> Bool {
  every _, figure in scene.figures {
    every stroke in figure.doodle.strokes { stroke == Stroke(stroke.ink, stroke.points) }
  }
}

// Only a save that's been tampered with links figures that are pulled by different amounts.
spec fn SavedScene.has_level_links(self) -> Bool {
  every link in @links { @figures.get(link.0)?.pull == @figures.get(link.1)?.pull }
}

// Whether the scene has these links, leaving out any that don't name two figures, and no others.
spec fn are_links_of(links: [(Int, Int)], scene: Scene) -> Bool {
  ids = scene.figures.keys()
  (every saved in links {
    if ids.get(saved.0) is some(one) and ids.get(saved.1) is some(other) and one != other {
      scene.has_link(one, other)
    }
  })
    and every link in scene.links {
      any saved in links {
        ids.get(saved.0) is some(one) and ids.get(saved.1) is some(other) and link.joins(one, other)
      }
    }
}
