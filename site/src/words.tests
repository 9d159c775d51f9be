import ./rules/grounds { every_gap }

test "each place for cones has a name of its own" {
  expect Set.of(every_gap.map(gap_name)).size == every_gap.size
  expect gaps_along(each(:aisle_a, :aisle_b)).map(position) == [
    "north end", "1 car length from the north end", "2 car lengths from the north end",
    "just north of the crosswalk", "just south of the crosswalk",
    "2 car lengths from the south end", "1 car length from the south end", "south end",
  ]
  expect gaps_along(:north_ab).map(position) == ["west end", "middle", "east end"]
}

test "an end of a lane is the one that the map shows on that side" (lane: Lane) {
  for gap in lane.gaps() {
    here = gaps[gap].from_cell
    cells = lane.gaps().map(other => gaps[other].from_cell)
    match position(gap) {
      "north end" => expect cells.all(cell => cell.row >= here.row and cell.column == here.column)
      "south end" => expect cells.all(cell => cell.row <= here.row and cell.column == here.column)
      "west end" => expect cells.all(cell => cell.column >= here.column and cell.row == here.row)
      "east end" => expect cells.all(cell => cell.column <= here.column and cell.row == here.row)
      else => {}
    }
  }
}

test order_name {
  :move_cone(none, 51)                          => "Put out cones on Aisle D (north end)"
  :move_cone(51, 0)                             => "Move the cones from Aisle D (north end) to Main drive (east end)"
  :move_cone(51, none)                          => "Put away the cones on Aisle D (north end)"
  :move_volunteer(none, :gate(:main))           => "Post a volunteer at Main gate"
  :move_volunteer(:gate(:main), :crosswalk(:c)) => "Move the volunteer from Main gate to Crosswalk C"
  :move_volunteer(:gate(:north), none)          => "Release the volunteer at North gate"
  :reverse(:aisle_b, :against_paint)            => "Make Aisle B northbound"
  :reverse(:main_drive, :as_painted)            => "Make Main drive an entrance"
  :call_off(:aisle_b)                           => "Call off reversing Aisle B"
  :run_sermon_over(3)                           => "Set the sermon to end at 10:38"
}

const at_10_40 = Step { at: 300, order: :reverse(:aisle_b, :against_paint) }

test fate {
  at_10_40, :skipped(:still_emptying), 299   => "Will be skipped. The lane is still emptying."
  at_10_40, :skipped(:already_that_way), 300 => "Skipped. The lane already runs that way."
  at_10_40, :turned(303), 302                => "The lane will turn at 10:40:06."
  at_10_40, :turned(303), 303                => "The lane turned at 10:40:06."
  at_10_40, :dropped(303), 0                 => "The lane won't turn: once it's empty, at 10:40:06, that would cut cars off."
  at_10_40, :called_off(330), 330            => "The lane didn't turn: it's called off at 10:41:00."
  at_10_40, :emptying, 899                   => "The lane won't turn: it's still emptying at 11:00."
}
