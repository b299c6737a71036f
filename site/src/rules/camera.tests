const stages: List<Camera> = [
  Camera {},
  Camera { width: 390.0, height: 560.0 },
  Camera { width: 800.0, height: 250.0 },
]

fn aimed(stage: Camera, bounds: Bounds) -> Camera {
  middle = stage.middle_to_show(bounds)
  Camera { ..stage, middle, scale: stage.scale_to_show(bounds, middle) }
}

fn row(left: Int, right: Int) -> Bounds { Bounds { left, right, bottom: 0, top: 250 } }

test "the camera shows all that it's asked to" (left: u16, right: u16, bottom: u16, top: u16) {
  shift = each(0, -15_000, 700)
  bounds = Bounds { left: shift - left, right: shift + right, bottom: -Int(bottom), top }
  expect aimed(each(stages), bounds).visible().encloses(bounds)
}

test "a wide row is centered, and fills the stage unless a blank page would show it" (
  left: i16,
  extra: u16,
) {
  (stage, bounds) = (each(stages), row(left, Int(left) + 801 + extra))
  camera = aimed(stage, bounds)
  margins = [bounds.left - camera.visible().left, camera.visible().right - bounds.right]
  expect (margins[0] - margins[1]).abs() <= 1
  expect camera.scale == aimed(stage, row(0, 0)).scale or F64(margins[0]) / camera.scale < 21.0
}

test "a narrow drawing stays where it was drawn, unless a blank page wouldn't show it" {
  blank = aimed(Camera {}, row(0, 0))
  expect blank == Camera { scale: 900.0 / 516.0 }
  for bounds in [row(-1050, -900), row(200, 1000)] { expect aimed(Camera {}, bounds) == blank }
  expect aimed(Camera {}, row(4000, 4200)) == Camera { ..blank, middle: 4100.0 }
}

test "a pull never slides the camera sideways" (left: i16, width: u16, top: u16) {
  (stage, bounds) = (each(stages), row(left, Int(left) + width))
  expect stage.middle_to_show(Bounds { ..bounds, top }) == stage.middle_to_show(bounds)
}
