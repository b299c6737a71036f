import ./drawings { Pen, balloons, moved, scene_of }
import ./example { example_scene }

test "the picture has every stroke of the poses and the ribbons, in its colors" {
  scene = example_scene()
  file = picture(scene)
  strokes = scene.figures.keys().flat_map(id => scene.pose(id).all_strokes())
    + scene.links.flat_map(link => ribbon(scene, link))
  for stroke in strokes {
    points = point_list(stroke.points)
    expect file.contains("<polyline points='{points}' stroke='{stroke.ink.color}'/>")
    expect file.contains("<polygon points='{points}' fill='{stroke.ink.tint}'/>")
      == stroke.is_filled
  }
}

test "the picture takes in the middle of the ground" {
  file = picture(scene_of([moved(Pen {}.person(), 1000, 200)]))
  expect file.contains(`viewBox="-100 -550 1260 650"`)
}

test "no figure's tint is painted over a line" (seed: u32) {
  scene = balloons(seed)
  file = picture(scene)
  (before_lines, _) = file.cut_text("<polyline")
  expect before_lines.split_text("<polygon").list().size - 1 == scene.figures.size
}
