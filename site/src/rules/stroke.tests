import ./shapes { arc, circle, line }

test "a quick flick is filled in with points" {
  expect line(:red, [(0, 0), (0, 32)]).points.map(point => point.y) == [0, 8, 16, 24, 32]
}

test "a trembling pointer adds no points" {
  var points = List<Point>()
  for x in [0, 2, -3, 9] { follow_pointer(edit points, Point(x, 0)) }
  expect points == [Point(0, 0), Point(9, 0)]
}

test "only a closed shape is colored in" {
  expect circle(:red, (0, 0), 50).is_filled
  expect arc(:red, (0, 0), (50, 50), 0.0, 0.95).is_filled
  expect not arc(:red, (0, 0), (50, 50), 0.5, 1.0).is_filled
  expect not line(:red, [(0, 0), (0, 90), (0, 0)]).is_filled
  expect not line(:red, [(0, 0)]).is_filled
}
