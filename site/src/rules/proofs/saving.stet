// Two scenes that match one save match each other.
part of saving

proof fn figure_comes_back(was: Figure, saved: SavedFigure, figure: Figure) {
  require saved.has_drawing_of(was) and saved.has_drawing_of(figure) and figure.pull == was.pull
  require every stroke in figure.doodle.strokes { stroke == Stroke(stroke.ink, stroke.points) }
  claim is_restored(figure, was)

  // Their points agree one by one.
  prove every i, drawn in was.doodle.strokes {
    figure.doodle.strokes[i].points == drawn.points
  } by {
    line_comes_back(drawn, saved.strokes[i], figure.doodle.strokes[i])
  }
}

proof fn line_comes_back(was: Stroke, saved: SavedStroke, stroke: Stroke) {
  require saved.has_line_of(was) and saved.has_line_of(stroke)
  claim stroke.points == was.points
}

proof fn links_come_back(was: Scene, saved: [(Int, Int)], scene: Scene) {
  require are_links_of(saved, was) and are_links_of(saved, scene)
  require was.figures.size == scene.figures.size

  spec ids = was.figures.keys()
  spec new_ids = scene.figures.keys()
  claim every i in 0..ids.size {
    every j in 0..ids.size {
      scene.has_link(new_ids[i], new_ids[j]) == was.has_link(ids[i], ids[j])
    }
  }
}
