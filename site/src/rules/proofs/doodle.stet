// The steps from how a pose is made to what it does to the ink.
part of doodle

proof fn rises_above_the_stretch(doodle: Doodle, pose: Pose, point: Point) {
  require doodle.is_shown_by(pose) and pose.growth.is_all_below(point.y)
  claim doodle.raises(pose, point, pose.growth.pull)

  prove every p, pattern in doodle.patterns {
    every position, mark in pattern.marks {
      if mark.bounds.top >= point.y { pose.layouts[p].lifts[position] == pose.growth.pull }
    }
  } by {
    marks_rise_above_the_stretch(pattern, pose.layouts[p], pose.growth, point.y)
  }
}

// The slice at the top of such a mark is firm, so that's the one that it rises with.
proof fn marks_rise_above_the_stretch(pattern: Pattern, layout: Layout, growth: Growth, y: Int) {
  require layout.suits(pattern, growth) and growth.is_all_below(y)
  require every mark in pattern.marks { mark.bounds.bottom <= mark.bounds.top }
  claim every position, mark in pattern.marks {
    if mark.bounds.top >= y { layout.lifts[position] == growth.pull }
  } by {
    prove growth.is_highest_firm(mark.bounds.top, mark.bounds.top)
    prove layout.lifts[position] == growth.lift(mark.bounds.top)
  }
}
