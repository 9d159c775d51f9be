import ./grounds { Cell, spot_at }

// Spaces are listed from the start of aisle A, four to a spot, with the west side first.
const accessible_space: Space = 0
const ordinary_space: Space = 2

// Drives a new car in from the road, as far as the first spot of aisle A.
fn arrive(edit lot: Lot, needs_accessible: Bool) -> CarId {
  id = lot.add_car(needs_accessible)
  way_in: List<Lane> = [:main_drive, :center_cd, :center_bc, :center_ab]
  for gap in way_in.flat_map(lane => lane.gaps()) { expect lot.drive(id, gap) }
  expect lot.drive(id, Lane.aisle_a.gaps()[0])
  id
}

test "an accessible space goes only to a car that needs one" {
  expect spaces[accessible_space].is_accessible and not spaces[ordinary_space].is_accessible
  var lot = Lot()
  ordinary = arrive(edit lot, false)
  expect not lot.park(ordinary, accessible_space)
  expect lot.park(ordinary, ordinary_space)
  expect lot.park(arrive(edit lot, true), accessible_space)
}

test "a space can't be had until its car has backed out" {
  var lot = Lot()
  first = lot.add_car(false)
  expect lot.park_earlier(first, ordinary_space)
  second = arrive(edit lot, false)
  expect not lot.park(second, ordinary_space) and not lot.park_earlier(second, ordinary_space)

  // The second car is right behind the first, so it has to move on.
  expect not lot.back_out(first)
  expect lot.drive(second, Lane.aisle_a.gaps()[1])
  expect lot.back_out(first) and lot.is_space_free(ordinary_space)
  expect lot.cars[first].place == :driving(spot_at(Cell { column: 7, row: 8 }))
}

test "a car can't drive into another, against the arrows, or from where it isn't" {
  var lot = Lot()
  (first, second) = (lot.add_car(false), lot.add_car(false))
  drive = Lane.main_drive.gaps()
  expect not lot.drive(first, Lane.north_drive.gaps()[8]) and not lot.drive(first, drive[1])
  expect lot.drive(first, drive[0]) and not lot.drive(second, drive[0])
  expect lot.drive(first, drive[1]) and lot.drive(second, drive[0])
}

fn with_a_parked_car() -> Lot {
  var lot = Lot()
  expect lot.park_earlier(lot.add_car(false), ordinary_space)
  lot
}

test "cones may close the way into an aisle, but not a parked car's way out" {
  var lot = with_a_parked_car()
  aisle = Lane.aisle_a.gaps()
  lot.set_cones([aisle[0]])
  for gap in aisle[1..] { expect lot.set_cones([gap]) fails Refusal.cuts_off([0]) }
  expect lot.layout.pattern.cones == [aisle[0]]
}

test "cones that are each harmless are refused if together they close every exit" {
  var lot = with_a_parked_car()
  (north, south) = (Lane.north_drive.gaps()[0], Lane.south_drive.gaps()[8])
  lot.set_cones([north])
  lot.set_cones([south])
  expect lot.set_cones([north, south]) fails Refusal.cuts_off([0])
}

test "cones are refused all along the emergency lane, even in an empty lot" {
  var lot = Lot()
  for lane in [Lane.main_drive, :center_cd, :center_bc, :center_ab] {
    for gap in lane.gaps() {
      expect lot.set_cones([gap]) fails Refusal.blocks_emergency_lane
    }
  }
}

test "a rolling car can't be coned in, and won't turn into a dead end" {
  var lot = Lot()
  id = arrive(edit lot, false)
  expect lot.set_cones([Lane.aisle_a.gaps()[3]]) fails Refusal.cuts_off([id])

  lot = Lot()
  lot.set_cones([Lane.aisle_a.gaps()[3]])
  other = lot.add_car(false)
  way_in: List<Lane> = [:main_drive, :center_cd, :center_bc, :center_ab]
  for gap in way_in.flat_map(lane => lane.gaps()) { expect lot.drive(other, gap) }
  expect not lot.drive(other, Lane.aisle_a.gaps()[0])
}

test "a lane reverses once its last car has left, and takes no more until then" {
  var lot = Lot()
  (inside, waiting) = (lot.add_car(false), lot.add_car(false))
  drive = Lane.main_drive.gaps()
  expect lot.drive(inside, drive[0])
  lot.start_reversing(:main_drive)
  for gap in drive[1..] {
    expect not lot.finish_reversing(:main_drive)
    expect lot.drive(inside, gap) and not lot.drive(waiting, drive[0])
  }

  expect lot.finish_reversing(:main_drive)
  expect lot.drive(inside, drive[8])
}

test "a lane can't reverse if it's a car's only way out, or toward a cone" {
  var lot = with_a_parked_car()
  expect lot.start_reversing(:north_ab) fails Refusal.cuts_off([0])
  lot.set_cones([Lane.aisle_a.gaps()[0]])
  expect lot.start_reversing(:aisle_a) fails Refusal.cuts_off([0])
}

test "a reversal is refused at the last moment if a cone has since made it unsafe" {
  var lot = with_a_parked_car()
  lot.start_reversing(:aisle_a)
  expect not lot.back_out(0)
  lot.set_cones([Lane.aisle_a.gaps()[0]])
  expect lot.finish_reversing(:aisle_a) fails Refusal.cuts_off([0])
  lot.stop_reversing(:aisle_a)
  expect lot.back_out(0)
}

test "a lane's count is of all the cars that are driving in it, and no others" {
  var lot = with_a_parked_car()
  drive = Lane.main_drive.gaps()

  // The first car goes as far as the junction, and eight more fill the drive behind it.
  for ahead in 0..9 {
    id = lot.add_car(false)
    for gap in drive[..9 - ahead] { expect lot.drive(id, gap) }
    expect lot.cars_in(:main_drive) == ahead and lot.cars_in(:aisle_a) == 0
  }
}
