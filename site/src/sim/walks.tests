import ../rules/grounds { space_count }

test "every walk starts at the doors, takes single steps, and meets a lane only at a crosswalk" {
  for space in 0..space_count {
    expect footstep(space, 0) == doors
    for steps in 1..=walk_length(space) {
      here = footstep(space, steps)
      expect steps_between(footstep(space, steps - 1), here) == 1
      is_in_lane =
        cells.any(cell => 2 * cell.row == here.y and (2 * cell.column - here.x).abs() <= 1)
      expect is_in_lane == (here.crosswalk() is not none)
    }
  }
}

fn crossed(space: Space) -> List<Section> {
  all = List.filled_by(walk_length(space), steps => footstep(space, steps).crosswalk())
  found = Set.of(all.filter_map(section => section))
  Section.all.filter(section => found.has(section))
}

test "a walk crosses just the aisles between the church and the car" {
  for space in 0..space_count {
    facts = spaces[space]
    if facts.is_accessible { expect crossed(space).is_empty() }
    if facts.section == :c and facts.side == :west { expect crossed(space) == [:a, :b] }
    if facts.section == :g and facts.side == :east { expect crossed(space) == [:e, :f, :g] }
  }
}
