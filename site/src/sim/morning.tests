fn Morning.run_until(edit self, tick: Int) {
  while @now < tick { @tick() }
}

fn Morning.count(self, stage: Stage) -> Int { @families.count(family => family.stage == stage) }

test "nobody stirs before the service ends" {
  var morning = Morning(:ordinary)
  morning.run_until(planned_dismissal - 1)
  expect morning.count(:worshipping) == 130 and morning.count(:staying) == 16
  morning.tick()
  expect morning.count(:lingering) == 130
}

test "a family lingers, collects its children, walks out, loads up and backs out, in that order" {
  var morning = Morning(:ordinary)
  id = morning.families.find_where(
    family => family.stage == :worshipping and family.habits.children > 0
  ) else panic("nobody has children")
  var stages: List<Stage> = [:worshipping]
  while not morning.is_over() {
    morning.tick()
    stage = morning.families[id].stage
    if stage is :walking_out(steps) and steps > 0 { continue }
    if stages.last() != stage { stages.push(stage) }
  }

  expect stages == [
    :worshipping, :lingering, :collecting_children, :walking_out(0), :loading, :ready, :backing_out,
    :driving_out, :gone,
  ]
}

test "no car is ever on a crosswalk with someone" {
  var morning = Morning(:rainy)
  while not morning.is_over() {
    morning.tick()
    for id, family in morning.families {
      :walking_out(steps) = family.stage else continue
      section = footstep(morning.space_of(id), steps).crosswalk() else continue
      expect morning.lot.is_spot_free(grounds.spot_at(section.crosswalk()))
    }
  }
}

test "early arrivals are all parked and seated before the service ends" {
  var morning = Morning(:donuts)
  early =
    morning.families.count(family => family.stage == :expected and family.busy_until < 3 * minute)
  morning.run_until(7 * minute)
  expect early > 0 and morning.count(:seated) >= early
}

test "the outlook counts free spaces, families on their way out, and cars that were sent" {
  var morning = Morning(:ordinary)
  morning.run_until(15 * minute)
  all = morning.outlooks(true) + morning.outlooks(false)
  parked = morning.lot.cars.count(car => car.place is :parked(_))
  leaving = morning.families.count(family => family.stage is :walking_out(_) | :loading | :ready)
  expect all.sum(outlook => outlook.free) == 192 - parked
  expect leaving > 0 and all.sum(outlook => outlook.leaving) == leaving
  expect morning.count(:hunting) > 0 and all.sum(outlook => outlook.sent) == morning.count(:hunting)
}

test "a car with a permit is sent to an accessible space, if one is expected" {
  var morning = Morning(:ordinary)
  expect morning.outlooks(true).any(outlook => outlook.free > 0)
  expect morning.destination(Gate.main.top(), true)?.is_accessible == true
  expect morning.destination(Gate.main.top(), false)?.is_accessible == false
}
