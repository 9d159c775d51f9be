import ./grounds { Cell, spot_at }

// Spaces are listed from the start of aisle A, four to a spot, with the west side first.
const accessible_space: Space = 0
const ordinary_space: Space = 2

// Drives a new car in from the road, as far as the first spot of aisle A.
fn arrive(edit lot: Lot, needs_accessible: Bool) -> CarId {
  id = lot.add_car(needs_accessible)
  way_in: List<Lane> = [:main_drive, :center_cd, :center_bc, :center_ab]
  for gap in way_in.flat_map(lane => lane.gaps()) { expect lot.drive(id, gap) }
  expect lot.drive(id, Lane.aisle_a.gaps()[0])
  id
}

test "an accessible space goes only to a car that needs one" {
  expect spaces[accessible_space].is_accessible and not spaces[ordinary_space].is_accessible
  var lot = Lot()
  ordinary = arrive(edit lot, false)
  expect not lot.park(ordinary, accessible_space)
  expect lot.park(ordinary, ordinary_space)
  expect lot.park(arrive(edit lot, true), accessible_space)
}

test "a space can't be had until its car has backed out" {
  var lot = Lot()
  first = lot.add_car(false)
  expect lot.park_earlier(first, ordinary_space)
  second = arrive(edit lot, false)
  expect not lot.park(second, ordinary_space) and not lot.park_earlier(second, ordinary_space)

  // The second car is right behind the first, so it has to move on.
  expect not lot.back_out(first)
  expect lot.drive(second, Lane.aisle_a.gaps()[1])
  expect lot.back_out(first) and lot.is_space_free(ordinary_space)
  expect lot.cars[first].place == :driving(spot_at(Cell { column: 7, row: 8 }))
}

test "a car can't drive into another, against the arrows, or from where it isn't" {
  var lot = Lot()
  (first, second) = (lot.add_car(false), lot.add_car(false))
  drive = Lane.main_drive.gaps()
  expect not lot.drive(first, Lane.north_drive.gaps()[8]) and not lot.drive(first, drive[1])
  expect lot.drive(first, drive[0]) and not lot.drive(second, drive[0])
  expect lot.drive(first, drive[1]) and lot.drive(second, drive[0])
}
