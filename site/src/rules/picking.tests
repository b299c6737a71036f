import ./drawings { Pen, balloons }
import ./shapes { circle, line }

pub fn looped(scene: Scene, corners: [(Int, Int)]) -> Pick {
  Pick.looped(scene, line(:black, corners).points)
}

pub fn picked(places: [(Int, Int)]) -> Pick { Pick { places: Set.of(places) } }

// Figure 1 has a shirt, which is its stroke 4, with the stripes 7 to 9. Figure 2 is a post.
fn shirt_and_post() -> Scene {
  var scene = Scene()
  scene.add(Pen {}.striped_person())
  scene.add([line(:red, [(200, 0), (200, 300)])])
  scene
}

test "a press on a line or a tint picks its whole figure, and one on bare paper nothing" {
  scene = shirt_and_post()
  for (x, y) in [(20, 30), (0, 235), (0, 115), (70, 100)] {
    expect Pick {}.after_press(scene, Point(x, y), 20)?.places.size == 10
  }

  expect Pick.whole(scene, 1).after_press(scene, Point(205, 100), 20) == picked([(2, 0)])
  for (x, y) in [(71, 100), (-48, 10), (200, 321)] {
    expect Pick {}.after_press(scene, Point(x, y), 20) is none
  }
}

test "a press on a picked line or tint keeps the pick, and one on another line doesn't" {
  scene = shirt_and_post()
  (stripe, shirt, all) = (picked([(1, 8), (2, 0)]), picked([(1, 4)]), Pick.whole(scene, 1))
  for (x, y) in [(0, 130), (0, 112), (50, 130), (200, 10)] {
    expect stripe.after_press(scene, Point(x, y), 40) == stripe
  }

  expect stripe.after_press(scene, Point(0, 100), 40) == all
  expect shirt.after_press(scene, Point(0, 115), 10) == shirt
  expect shirt.after_press(scene, Point(0, 115), 30) == shirt
  expect shirt.after_press(scene, Point(0, 130), 10) == all
}

test "a press finds a line through a tint, and otherwise the tint that's on top" {
  var scene = shirt_and_post()
  scene.add([circle(:blue, (0, 200), 400)])
  expect Pick {}.after_press(scene, Point(200, 50), 10) == picked([(2, 0)])
  expect Pick {}.after_press(scene, Point(0, 115), 10) == picked([(3, 0)])
}

test "a press finds a figure where it's shown, while it's still stepping off its stilts" {
  var scene = shirt_and_post()
  scene.set_pull(2, 600)
  expect Pick {}.after_press(scene, Point(200, each(500..520)), 1) == picked([(2, 0)])
}

test "a loop picks what's wholly inside, from any figures, and a straight line closes it" {
  scene = shirt_and_post()
  expect looped(scene, [(-120, 145), (70, 145), (70, 115), (-120, 115)]) == picked([(1, 8)])
  expect looped(scene, [(0, -20), (400, -20), (200, 400)]) == picked([(2, 0)])
  expect looped(scene, [(0, -20), (400, -20), (400, 400), (0, 400)])
    == picked([(1, 2), (1, 6), (2, 0)])
  expect looped(scene, [(150, 1), (250, 1), (250, 400), (150, 400)]).is_empty()
  expect looped(scene, [(200, -50), (200, 400)]).is_empty() and looped(scene, []).is_empty()
}

test "a loop may go round twice, or cross itself" {
  scene = shirt_and_post()
  ring: List<(Int, Int)> = [(150, -20), (250, -20), (250, 400), (150, 400)]
  expect looped(scene, ring + ring) == picked([(2, 0)])
  expect looped(scene, [(-100, -500), (-100, 700), (300, -500), (300, 700)]).places.size == 11
}

test "a line isn't picked if a narrow notch in the loop crosses it" {
  y = each(100..116)
  notch: List<(Int, Int)> = [(150, y + 2), (230, y + 2), (230, y), (150, y)]
  box: List<(Int, Int)> = [(150, -20), (250, -20), (250, 400), (150, 400)]
  expect looped(shirt_and_post(), box + notch).is_empty()
}

test "a square loop picks just the strokes whose boxes are in it" (seed: u32, x: i8, size: u8) {
  scene = balloons(seed)
  area = Bounds { left: Int(x) - 200, right: Int(size) * 2, bottom: -1, top: Int(size) * 2 + 150 }
  var corners = [
    (area.left, area.bottom),
    (area.right, area.bottom),
    (area.right, area.top),
    (area.left, area.top),
  ]
  if seed % 2 == 0 { corners.reverse() }
  pick = looped(scene, corners)
  for id, figure in scene.figures {
    for i, stroke in figure.doodle.strokes {
      if area.padded(-1).encloses(stroke.bounds()) { expect pick.has(id, i) }
      if not area.encloses(stroke.bounds()) { expect not pick.has(id, i) }
    }
  }
}
