fn Morning.run_until(edit self, tick: Int) {
  while @now < tick { @tick() }
}

fn Morning.count(self, stage: Stage) -> Int { @families.count(family => family.stage == stage) }

test "nobody stirs before the service ends" {
  var morning = Morning(:ordinary)
  morning.run_until(planned_dismissal - 1)
  expect morning.count(:worshipping) == 130 and morning.count(:staying) == 16
  morning.tick()
  expect morning.count(:lingering) == 130
}

test "a family lingers, collects its children, walks out, loads up and backs out, in that order" {
  var morning = Morning(:ordinary)
  id = morning.families.find_where(
    family => family.stage == :worshipping and family.habits.children > 0
  ) else panic("nobody has children")
  var stages: List<Stage> = [:worshipping]
  while not morning.is_over() {
    morning.tick()
    stage = morning.families[id].stage
    if stage is :walking_out(steps) and steps > 0 { continue }
    if stages.last() != stage { stages.push(stage) }
  }

  expect stages == [
    :worshipping, :lingering, :collecting_children, :walking_out(0), :loading, :ready, :backing_out,
    :driving_out, :gone,
  ]
}

test "no car is ever on a crosswalk with someone" {
  var morning = Morning(:rainy)
  while not morning.is_over() {
    morning.tick()
    for id, family in morning.families {
      :walking_out(steps) = family.stage else continue
      section = footstep(morning.space_of(id), steps).crosswalk() else continue
      expect morning.lot.is_spot_free(grounds.spot_at(section.crosswalk()))
    }
  }
}
