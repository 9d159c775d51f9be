import ./grounds { Cell, spot_at }

fn spot(column: Int, row: Int) -> Spot { spot_at(Cell { column, row }) }

test "as the lot is painted, every spot has a way out" {
  layout = Layout(Pattern {})
  expect layout.to_road.all(distance => distance is not none)

  // From the top of aisle A, it's nine moves along the north lane, and nine down the drive.
  expect layout.to_road[spot(7, 1)] == 18
}

test "a cone in an aisle cuts off the spots behind it, and no others" {
  // Aisle A runs north from row 9, so its third gap is between rows 7 and 6.
  layout = Layout(Pattern { cones: [Lane.aisle_a.gaps()[2]] })
  expect not layout.has_way_out(spot(7, 8)) and not layout.has_way_out(spot(7, 7))
  expect layout.to_road.count(distance => distance is none) == 2
}

test "a reversed lane runs the other way, and turning it again puts it back" {
  gap = Lane.aisle_a.gaps()[0]
  once = Pattern {}.turned(:aisle_a)
  expect Pattern {}.move_across(gap) == Move { from: spot(7, 9), to: spot(7, 8) }
  expect once.move_across(gap) == Move { from: spot(7, 8), to: spot(7, 9) }
  expect once.turned(:aisle_a) == Pattern {}
}

test "a lane that's clearing lets cars out, but not in" {
  for pattern in [Pattern {}, Pattern {}.turned(:aisle_b)] {
    clearing = Pattern { ..pattern, clearing: Set.of([Lane.aisle_b]) }
    moves = Lane.aisle_b.gaps().filter_map(gap => clearing.move_across(gap))
    expect moves.size == 7
    expect moves.all(move => lanes[move.from] == Lane.aisle_b)
  }
}

test "a lane's bearing is the way that a car crosses each of its gaps" (lane: Lane) {
  for pattern in [Pattern {}, Pattern {}.turned(lane)] {
    for gap in lane.gaps() {
      move = pattern.move_across(gap) else panic("the lane is open")
      (a, b) = (gaps[gap].from_cell, gaps[gap].to_cell)
      (from, to) = if move.from == gaps[gap].from { (a, b) } else { (b, a) }
      expect (to.column - from.column, to.row - from.row)
        == match bearing(lane, pattern.way(lane)) {
          :north => (0, -1)
          :east => (1, 0)
          :south => (0, 1)
          :west => (-1, 0)
        }

      if move.to == road { expect is_exit(lane, pattern.way(lane)) }
      if move.from == road { expect not is_exit(lane, pattern.way(lane)) }
    }
  }
}
