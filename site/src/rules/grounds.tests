expect cells.size == spot_count and gaps.size == gap_count and spaces.size == space_count

test "a gap joins two cells that touch, and at least one of them is in its lane" {
  for gap in gaps {
    (from, to) = (gap.from_cell, gap.to_cell)
    expect (from.column - to.column).abs() + (from.row - to.row).abs() == 1
    expect lanes[gap.from] == gap.lane or lanes[gap.to] == gap.lane
  }
}

test "only the twelve junctions and the road are in no lane" {
  expect lanes.count(lane => lane is none) == 13
  expect lanes[road] is none
}

test "each section has 24 different spaces, all on its own aisle" {
  expect Set.of(spaces).size == space_count
  for section in Section.all { expect spaces.count(space => space.section == section) == 24 }
  for space in spaces { expect lanes[space.spot] == space.section.aisle }
}

test "twelve spaces are accessible, all in the row next to the church" {
  accessible = spaces.filter(space => space.is_accessible)
  expect accessible.size == 12
  expect accessible.all(space => cells[space.spot].column == 7 and space.side == :west)
}

test "the emergency lane is the whole of the center row, and nothing else" {
  for gap in gaps {
    is_on_center_row = gap.from_cell.row == 9 and gap.to_cell.row == 9
    expect gap.lane.is_for_emergencies() == is_on_center_row
  }
}
