// The steps from how a pose is made to what it does to the ink.
part of doodle

proof fn rises_above_the_stretch(doodle: Doodle, pose: Pose, point: Point) {
  require doodle.is_shown_by(pose) and pose.growth.is_all_below(point.y)
  claim doodle.raises(pose, point, pose.growth.pull)

  marks_rise_with_firm_tops(doodle, pose)
}

proof fn detail_is_kept(doodle: Doodle, busiest: Kind, pose: Pose) {
  require doodle.is_shown_by(pose) and pose.growth.stretches_only(busiest, doodle.slices)
  require every y: Int {
    pose.growth.is_firm(y) or has_slice_between(doodle.slices, busiest, y, y + 1)
  }

  claim doodle.stretches_only(busiest, pose)

  prove every low: Int {
    every high: Int {
      if not has_slice_between(doodle.slices, busiest, low, high) {
        doodle.raises_band(pose, low, high, pose.growth.lift(low))
      }
    }
  } by {
    band_rises_whole(doodle, pose, low, high, pose.growth.lift(low))
  }
}

proof fn band_rises_whole(doodle: Doodle, pose: Pose, low: Int, high: Int, lift: Int) {
  require doodle.is_shown_by(pose)
  require every y: Int {
    if low <= y <= high { pose.growth.lift(y) == lift }
  }

  require every y: Int {
    if low <= y < high { pose.growth.is_firm(y) }
  }

  claim doodle.raises_band(pose, low, high, lift)

  marks_rise_with_firm_tops(doodle, pose)
}

proof fn marks_rise_with_firm_tops(doodle: Doodle, pose: Pose) {
  require doodle.is_shown_by(pose)
  claim every p, pattern in doodle.patterns {
    every position, mark in pattern.marks {
      if pose.growth.is_firm(mark.bounds.top) {
        pose.layouts[p].lifts[position] == pose.growth.lift(mark.bounds.top)
      }
    }
  } by {
    prove pose.growth.is_highest_firm(mark.bounds.top, mark.bounds.top)
  }
}
