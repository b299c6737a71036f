fn lifts(kinds: [Kind], pull: Pull, ceiling: Int = 999) -> List<Int> {
  Growth(Slices { bottom: 100, kinds }, ceiling, pull).lifts
}

test "plain slices share the extra height evenly" {
  expect lifts([:detail, :plain, :light_detail, :plain, :plain], 30) == [0, 0, 10, 10, 20, 30]
}

test "with no plain slice, light detail stretches before detail does" {
  expect lifts([:detail, :light_detail, :detail], 30) == [0, 0, 30, 30]
  expect lifts([:detail, :detail, :detail], 30) == [0, 10, 20, 30]
}

test "nothing stretches above the ceiling" {
  expect lifts([:plain, :plain, :plain], 30, ceiling: 102) == [0, 15, 30, 30]
}

test "with no plain slice below the ceiling, the plainest that are there stretch" {
  expect lifts([:sliver, :light_detail, :plain], 30, ceiling: 102) == [0, 0, 30, 30]
  expect lifts([:detail, :sliver, :light_detail], 30, ceiling: 102) == [0, 0, 30, 30]
}

test "a figure is lifted whole if there's only detail below the ceiling" {
  expect lifts([:detail, :plain], 30, ceiling: 101) == [30, 30, 30]
  expect lifts([], 30) == [30]
}
