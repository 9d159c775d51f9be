import ../rules/grounds { every_gap }
import ./targets { order_for }

test "cones at both ends of every aisle are set back into it, and no others are" {
  set_back = every_gap.filter(gap => cone_pose(gap) != gap_pose(gap))
  expect set_back.size == 16
  for section in Section.all {
    heights = section.aisle.gaps().filter(gap => set_back.has(gap)).map(gap => cone_pose(gap).at.y)
    ends = if section is :a | :b | :c | :d { [74.0, 326.0] } else { [394.0, 646.0] }
    expect heights == ends or heights.reversed() == ends
  }
}

test "cones that are dropped at a gap, or where its cones are drawn, go to that gap" {
  for gap in every_gap {
    for pose in [gap_pose(gap), cone_pose(gap)] {
      expect order_for(:cones(none), pose.at) == :move_cone(none, gap)
    }
  }
}
