import ./geometry { Point }

test "the X-ray shows a stretch that lies between two points of a line" {
  doodle = Doodle([Stroke(:black, [0, 15, 30].map(y => Point(0, y)).list())])
  found = highlights(doodle, doodle.pose(14, 600)).filter(it => it.finding == :stretches)
  expect found.map(it => (it.area.bottom, it.area.top)) == [(4, 614)]
}
