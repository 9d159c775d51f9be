import ./meddling { meddle }

fn Morning.run_until(edit self, tick: Int) {
  while @now < tick { @tick() }
}

test "nobody stirs before the service ends" {
  var morning = Morning(:ordinary)
  morning.run_until(planned_dismissal - 1)
  expect morning.count(:worshipping) == 150 and morning.count(:staying) == 22
  morning.tick()
  expect morning.count(:lingering) == 150
}

test "a family lingers, collects its children, walks out, loads up and backs out, in that order" {
  var morning = Morning(:ordinary)
  id = morning.families.find_where(
    family => family.stage == :worshipping and family.habits.children > 0
  ) else panic("nobody has children")
  var stages: List<Stage> = [:worshipping]
  while not morning.is_over() {
    morning.tick()
    stage = morning.families[id].stage
    if stage is :walking_out(steps) and steps > 0 { continue }
    if stages.last() != stage { stages.push(stage) }
  }

  expect stages == [
    :worshipping, :lingering, :collecting_children, :walking_out(0), :loading, :ready, :backing_out,
    :driving_out, :gone,
  ]
}

// Checks by the map's own distances that nobody is within a car's width of the middle of a car, and
// returns the stages of the families that are in a lane.
fn Morning.expect_walkers_are_safe(self) -> List<Stage> {
  var in_a_lane = List<Stage>()
  for id, family in @families {
    :walking_out(steps) | :walking_in(steps) = family.stage else continue
    here = footstep(@space_of(id), steps)
    for spot, cell in grounds.cells {
      if (2 * cell.column - here.x).abs() > 1 or (2 * cell.row - here.y).abs() > 1 { continue }
      expect @lot.cars.all(car => car.place != :driving(spot))
      in_a_lane.push(family.stage)
    }
  }

  in_a_lane
}

test "no car is ever on a crosswalk with someone who's walking out or in" {
  var morning = Morning(each(Sunday.all))
  var crossed = List<Stage>()
  while not morning.is_over() {
    morning.tick()
    crossed += morning.expect_walkers_are_safe()
  }

  expect crossed.any(stage => stage is :walking_out(_))
    and crossed.any(stage => stage is :walking_in(_))
}

test "no orders put a car on a crosswalk with someone" (sunday: Sunday, seed: u16) {
  set_time_limit(120s)
  var rng = random.new(seed)
  var morning = Morning(sunday)
  while not morning.is_over() {
    meddle(edit morning, edit rng)
    morning.tick()
    _ = morning.expect_walkers_are_safe()
  }
}

test "early arrivals are all parked and seated before the service ends" {
  var morning = Morning(:donuts)
  early =
    morning.families.count(family => family.stage == :expected and family.busy_until < 3 * minute)
  morning.run_until(7 * minute)
  expect early > 0 and morning.count(:seated) >= early
}

test "the outlook counts free spaces, families on their way out, and cars that were sent" {
  var morning = Morning(:ordinary)
  morning.run_until(15 * minute)
  all = morning.outlooks(true) + morning.outlooks(false)
  parked = morning.lot.cars.count(car => car.place is :parked(_))
  leaving = morning.families.count(family => family.stage is :walking_out(_) | :loading | :ready)
  expect all.sum(outlook => outlook.free) == 192 - parked
  expect leaving > 0 and all.sum(outlook => outlook.leaving) == leaving
  expect morning.count(:hunting) > 0 and all.sum(outlook => outlook.sent) == morning.count(:hunting)
}

test "a car with a permit is sent to an accessible space, if one is expected" {
  var morning = Morning(:ordinary)
  expect morning.outlooks(true).all(outlook => outlook.room() == 0)
  expect morning.destination(Gate.main.top(), true)?.is_accessible == false
  while morning.outlooks(true).all(outlook => outlook.room() <= 0) { morning.tick() }
  expect morning.destination(Gate.main.top(), true)?.is_accessible == true
  expect morning.destination(Gate.main.top(), false)?.is_accessible == false
}

fn after(sunday: Sunday, orders: [Order]) -> Morning {
  var morning = Morning(sunday)
  for order in orders { morning.obey(order) }
  morning.run_until(half_hour)
  morning
}

test "there are six sets of cones, and a seventh has to be moved from somewhere" {
  var morning = Morning(:ordinary)

  // Aisle A stays open, since it's the way out from the center lane.
  mouths = Section.all[1..].map(section => section.aisle.gaps()[0])
  for gap in mouths[..6] { morning.obey(:move_cone(none, gap)) }
  expect morning.obey(:move_cone(none, mouths[6])) fails Problem.none_left
  expect morning.obey(:move_cone(mouths[0], mouths[1])) fails Problem.place_is_taken
  expect morning.obey(:move_cone(mouths[6], none)) fails Problem.nothing_there
  morning.obey(:move_cone(mouths[0], mouths[6]))
  expect morning.lot.layout.pattern.cones == mouths[1..7]
}

test "there are four volunteers" {
  var morning = Morning(:ordinary)
  for section in Section.all[..4] { morning.obey(:move_volunteer(none, :crosswalk(section))) }
  expect morning.obey(:move_volunteer(none, :gate(:main))) fails Problem.none_left
  morning.obey(:move_volunteer(:crosswalk(:a), :gate(:main)))
  expect morning.is_staffed(:gate(:main)) and not morning.is_staffed(:crosswalk(:a))
}

test "once it's eleven o'clock, the clock stops and no order is taken" {
  var morning = Morning(:ordinary)
  morning.run_until(899)
  morning.obey(:move_volunteer(none, :gate(:main)))
  for _ in 0..2 { morning.tick() }
  expect morning.now == 900
  expect morning.obey(:move_volunteer(:gate(:main), none)) fails Problem.too_late
}

test "volunteers at the exits get the first service out sooner" {
  helped =
    after(:rainy, [:move_volunteer(none, :gate(:north)), :move_volunteer(none, :gate(:south))])
  expect helped.times_to_leave.sum() < after(:rainy, []).times_to_leave.sum()
}

test "the sermon can run long, but not once it's over, and it can't end in the past" {
  var morning = Morning(:ordinary)
  morning.obey(:run_sermon_over(3))
  morning.run_until(7 * minute)
  expect morning.count(:worshipping) == 150
  expect morning.obey(:run_sermon_over(2)) fails Problem.too_late
  morning.run_until(8 * minute)
  expect morning.count(:worshipping) == 0
  expect morning.obey(:run_sermon_over(4)) fails Problem.too_late
}

test "a busy drive reverses when its last car is out, and then takes arrivals" {
  var morning = Morning(:rainy)
  while morning.lot.cars_in(:south_drive) < 2 { morning.tick() }
  morning.obey(:reverse(:south_drive, :against_paint))
  while morning.lot.cars_in(:south_drive) > 0 {
    expect not morning.lot.layout.pattern.reversed.has(:south_drive)
    morning.tick()
  }

  // The last car takes this tick to turn onto the road.
  expect morning.news.is_empty()
  morning.tick()
  expect morning.news == [:reversed(:south_drive, :against_paint)]
  expect morning.way_in(:south) is not none
}

test "a lane isn't sent the way that it runs, or while it's emptying, and only then is called off" {
  var morning = Morning(:rainy)
  while morning.lot.cars_in(:south_drive) < 2 { morning.tick() }
  expect morning.obey(:reverse(:south_drive, :as_painted)) fails Problem.already_that_way
  expect morning.obey(:call_off(:south_drive)) fails Problem.not_emptying
  morning.obey(:reverse(:south_drive, :against_paint))
  for way in Way.all {
    expect morning.obey(:reverse(:south_drive, way)) fails Problem.still_emptying
  }

  morning.obey(:call_off(:south_drive))
  expect morning.lot.layout.pattern == Pattern {}
}

test "a drive that's coned off behind its last cars can be told to reverse once they're out" {
  var morning = Morning(:rainy)
  while morning.lot.cars_in(:south_drive) < 2 { morning.tick() }
  morning.obey(:move_cone(none, Lane.south_drive.gaps().first()))
  morning.obey(:reverse(:south_drive, :against_paint))
  morning.run_until(morning.now + minute)
  expect morning.news == [:reversed(:south_drive, :against_paint)]
}

test "with no entrance open, arrivals wait on the road, and come in once there's one" {
  var morning = Morning(:ordinary)
  morning.obey(:reverse(:main_drive, :against_paint))
  morning.run_until(15 * minute)
  expect morning.line.size > 10 and morning.count(:hunting) + morning.count(:seated) == 0
  morning.obey(:reverse(:north_drive, :against_paint))
  while not morning.lot.layout.pattern.clearing.is_empty() { morning.tick() }
  expect morning.line.size > 10 and morning.line.all(car => car.gate == :north)
  morning.run_until(morning.now + minute)
  expect morning.count(:hunting) > 0
}

test "cones in a far aisle send nobody on the road to another gate" {
  var morning = Morning(:easter)
  morning.obey(:reverse(:north_drive, :against_paint))
  morning.run_until(413)
  line = copy morning.line
  expect line.map(car => car.gate) == [:north, :north, :main, :main, :main, :main]
  morning.obey(:move_cone(none, Lane.aisle_f.gaps().first()))
  expect morning.line == line
}

test "when a second entrance opens, the cars on the road spread over both" {
  var morning = Morning(:easter)
  while morning.line.size < 12 { morning.tick() }
  morning.obey(:reverse(:north_drive, :against_paint))
  while morning.way_in(:north) is none { morning.tick() }
  expect morning.line[0].gate == :north and morning.line.any(car => car.gate == :main)
}

// Whatever the leader does, the lot never locks up. This plays orders at any time in the first
// twenty minutes, and then lets the clock run on for as long as it takes.
test "everybody from the first service gets out in the end" (
  sunday: Sunday,
  orders: List<(u8, Order)>,
) {
  set_time_limit(120s)
  var morning = Morning(sunday)
  for (pause, order) in orders {
    morning.run_until(min(morning.now + pause / 4, 20 * minute))

    // Half of the generated reversals would be refused for their direction alone.
    given = if order is :reverse(lane, _) { morning.reversal_of(lane) } else { order }
    _ = morning.obey(given) catch _ { continue }
  }

  while morning.count(:gone) < crowd(sunday).leaving {
    expect morning.now < 6 * half_hour
    morning.advance()
  }
}

test "a driver parks in the section they were sent to, unless it turned out to be full" {
  var morning = Morning(:easter)
  var obeyed = 0
  while not morning.is_over() {
    before = copy morning.families
    morning.tick()
    for id, family in morning.families {
      if before[id].stage != :hunting or family.stage != :unloading { continue }
      if family.will_take_any or family.habits.needs_accessible { continue }
      expect before[id].sent_to?.section == spaces[morning.space_of(id)].section
      obeyed += 1
    }
  }

  expect obeyed > 100
}

test "arrivals are sent to a section that's full, if its families are on their way out" {
  var morning = Morning(:rainy)
  loop {
    expect not morning.is_over()
    morning.tick()
    goal = morning.destination(Gate.main.top(), false) else panic("the lot is open")
    chosen = morning.outlooks(false)[Int(goal.section)]
    if chosen.free == 0 and morning.outlooks(false).any(other => other.free > 0) {
      expect chosen.leaving > 0
      return
    }
  }
}

test "when every section is full, arrivals aren't sent to one whose cars are all staying" {
  var morning = Morning(:donuts)
  morning.obey(:move_cone(none, Lane.aisle_b.gaps().first()))
  morning.run_until(741)
  expect morning.outlooks(false).all(it => it.room() <= 0 or not morning.is_open(it.section))

  // Section A has turned over by now, and families are still chatting whose cars are elsewhere.
  in_a = morning.stages_parked_in(:a)
  expect in_a.size == 18 and in_a.all(stage => not is_yet_to_leave(stage))
  goal = morning.destination(Gate.main.top(), false) else panic("the lot is open")
  expect morning.stages_parked_in(goal.section).any(is_yet_to_leave)
}

// These are the families in a section's ordinary spaces.
fn Morning.stages_parked_in(self, section: Section) -> List<Stage> {
  var stages = List<Stage>()
  for id, car in @lot.cars {
    :parked(space) = car.place else continue
    if spaces[space].section == section and not spaces[space].is_accessible {
      stages.push(@families[id].stage)
    }
  }

  stages
}

fn is_yet_to_leave(parked: Stage) -> Bool {
  parked is not :staying | :unloading | :walking_in(_) | :seated
}

test "people step onto a staffed crosswalk only when the volunteer lets them" {
  var morning = Morning(:rainy)
  morning.obey(:move_volunteer(none, :crosswalk(:a)))
  var (helped, alone) = (0, 0)
  while not morning.is_over() {
    morning.tick()
    if morning.crossed_at[Int(Section.a)] == morning.now {
      expect morning.now % 14 < 4
      helped += 1
    }

    if morning.crossed_at[Int(Section.e)] == morning.now { alone += 1 }
  }

  expect 0 < helped < alone
}

test "after a sermon that's six minutes over, people linger half as long" {
  var (prompt, late) = (Morning(:donuts), Morning(:donuts))
  late.obey(:run_sermon_over(6))
  prompt.run_until(15 * minute)
  late.run_until(16 * minute)
  expect (prompt.count(:lingering) - late.count(:lingering)).abs() <= 1
}

// Generated orders are mostly refused, so this draws ones that tend to be obeyed, and many of them.
// Two tests pin seeds that once locked the lot up, so a change to these draws would lose them.
fn empties_despite_meddling(sunday: Sunday, seed: u16) -> Bool {
  var rng = random.new(seed)
  var morning = Morning(sunday)
  while morning.now < 20 * minute {
    lane = Lane.all[rng.below(Lane.all.size)]
    order: Order = match rng.below(3) {
      0 => morning.reversal_of(lane)
      1 => :move_cone(none, rng.choice(lane.gaps()))
      else => :move_cone(rng.choice(morning.lot.layout.pattern.cones), lane.gaps().first())
    }

    morning.run_until(morning.now + rng.below(20))
    _ = morning.obey(order) catch _ { continue }
  }

  while morning.count(:gone) < crowd(sunday).leaving {
    if morning.now >= 6 * half_hour { return false }
    morning.advance()
  }

  true
}

test "a leader who meddles all morning never locks the lot up" (sunday: Sunday, seed: u16) {
  set_time_limit(120s)
  expect empties_despite_meddling(sunday, seed)
}

test "cars that circle two full aisles take turns with the lane that joins them" {
  expect empties_despite_meddling(:donuts, 779)
}

test "where lanes meet, no car goes before one that has waited longer" {
  var morning = Morning(:rainy)
  var contests = 0
  while not morning.is_over() {
    before = copy morning
    morning.tick()
    for move in morning.lot.layout.moves.filter_map(move => move) {
      winner = morning.lot.cars.find_where(car => car.place == :driving(move.to)) else continue
      if lanes[move.to] is not none or morning.families[winner].moved_at != morning.now { continue }
      other = before.lot.cars.find_where(car => car.place == :driving(move.from)) else continue
      if morning.families[other].moved_at == morning.now { continue }
      expect before.families[winner].busy_until <= before.families[other].busy_until
      contests += 1
    }
  }

  expect contests > 0
}

test "the line on the drives is the arrivals there that didn't move" {
  var morning = Morning(:ordinary)
  while not morning.is_over() {
    before = copy morning.lot.cars
    morning.tick()
    var stopped = 0
    for id, car in morning.lot.cars {
      :driving(spot) = car.place else continue
      is_on_main_drive = grounds.cells[spot].row == 9 and grounds.cells[spot].column > 16
      if is_on_main_drive and before[id].place == car.place { stopped += 1 }
    }

    expect morning.lines[morning.now]
      == LineLength { on_drives: stopped, on_road: morning.line.size }
  }
}

test "with two ways in and one roundabout way out, arrivals don't keep the lot jammed for good" {
  expect empties_despite_meddling(:easter, 34930)
  var morning =
    after(:rainy, [:reverse(:north_bc, :against_paint), :reverse(:south_drive, :against_paint)])
  while morning.count(:gone) < 160 {
    expect morning.now < 6 * half_hour
    morning.advance()
  }
}

test "a family that finds no space in ten minutes gives up" {
  // Only aisles A, B, E and F stay open, and a long sermon keeps them full.
  cones =
    [Lane.aisle_c, :aisle_d, :aisle_g, :aisle_h].map(lane => Order.move_cone(none, lane.gaps()[0]))
  var morning = Morning(:easter)
  for order in cones + [Order.run_sermon_over(10)] { morning.obey(order) }
  while morning.count(:giving_up) == 0 and not morning.is_over() { morning.tick() }
  first =
    morning.families.first_where(family => family.stage == :giving_up) else panic("nobody did")
  expect morning.now - (first.entered_at else panic("it came in")) >= 10 * minute
  morning.run_until(half_hour)
  expect morning.count(:gave_up) > 0
}

test "a family that has waited on the road for a second try doesn't give up as it comes back in" {
  var morning = Morning(:easter)
  morning.obey(:run_sermon_over(4))
  for stage in [Stage.hunting, :in_line, :hunting] {
    while morning.families[223].stage != stage {
      expect not morning.is_over()
      morning.tick()
    }
  }

  expect morning.outlooks(false).sum(outlook => outlook.free) > 90
  morning.run_until(half_hour)
  expect morning.families[223].stage == :seated
}

table is_at_its_stage(stage: Stage, place: Place) -> Bool {
  :staying or :worshipping or :lingering or :collecting_children | :parked(_) => true
  :walking_out(_) or :loading or :ready   | :parked(_)                        => true
  :unloading or :walking_in(_) or :seated | :parked(_)                        => true
  :backing_out or :driving_out or :hunting or :giving_up | :driving(_)        => true
  :expected or :approaching(_) or :in_line or :gone or :gave_up | :away       => true
  _                                       | _                                 => false
}

test "whatever is ordered, the families, the line and the directions agree with the lot" (
  sunday: Sunday,
  seed: u16,
) {
  set_time_limit(120s)
  var rng = random.new(seed)
  var morning = Morning(sunday)
  while not morning.is_over() {
    pattern = copy morning.lot.layout.pattern
    meddle(edit morning, edit rng)
    morning.tick()
    var in_line = List<CarId>()
    for id, family in morning.families {
      expect is_at_its_stage(family.stage, morning.lot.cars[id].place)
      expect family.sent_to is none or family.stage == :hunting
      if family.stage == :in_line { in_line.push(id) }
    }

    expect morning.line.map(waiting => waiting.id).sorted() == in_line
    expect morning.times_to_leave.size == morning.count(:gone)

    // Nobody waits at a closed gate while another is open.
    is_any_open = Gate.all.any(gate => morning.way_in(gate) is not none)
    expect morning.line.all(waiting => (morning.way_in(waiting.gate) is not none) == is_any_open)
    if morning.lot.layout.pattern != pattern {
      expect morning.directions == Directions(morning.lot.layout)
    }
  }
}

// Works out one section's figures from the cars alone.
fn Morning.plain_outlook(self, section: Section, is_accessible: Bool) -> Outlook {
  var outlook = Outlook {
    section,
    free: spaces.count(facts => facts.section == section and facts.is_accessible == is_accessible),
  }

  for id, family in @families {
    if family.sent_to == Destination { section, is_accessible } { outlook.sent += 1 }
    :parked(space) = @lot.cars[id].place else continue
    if spaces[space].section != section or spaces[space].is_accessible != is_accessible { continue }
    outlook.free -= 1
    if family.stage is :walking_out(_) | :loading | :ready {
      outlook.leaving += 1
    } else if is_yet_to_leave(family.stage) {
      outlook.leaving_later += 1
    }
  }

  outlook
}

test "each section's figures are its own, and accessible spaces are counted apart" (
  sunday: Sunday,
  seed: u16,
) {
  set_time_limit(120s)
  var rng = random.new(seed)
  var morning = Morning(sunday)
  while not morning.is_over() {
    meddle(edit morning, edit rng)
    morning.tick()
    if morning.now % 10 != 0 { continue }
    for is_accessible in [false, true] {
      expect morning.outlooks(is_accessible)
        == Section.all.map(section => morning.plain_outlook(section, is_accessible))
    }
  }
}

test "an arrival takes any space after three minutes, and gives up after ten" (
  sunday: Sunday,
  seed: u16,
) {
  set_time_limit(120s)
  var rng = random.new(seed)
  var morning = Morning(sunday)
  var ticks_hunted = List.filled(morning.families.size, 0)
  while not morning.is_over() {
    meddle(edit morning, edit rng)
    before = copy morning
    morning.tick()
    for id, family in morning.families {
      if before.families[id].stage == :hunting { ticks_hunted[id] += 1 }
      if before.families[id].stage != :hunting or before.families[id].busy_until > morning.now {
        continue
      }

      if family.stage == :unloading { continue }

      // This driver had a turn, and didn't park.
      hunted = ticks_hunted[id]
      expect (family.stage is :giving_up | :gave_up) == (hunted >= 10 * minute)
      :driving(spot) = before.lot.cars[id].place else panic("it wasn't driving")
      if hunted >= 3 * minute {
        expect family.will_take_any
      } else if family.will_take_any and not before.families[id].will_take_any {
        // The only other reason is having driven the whole of their section.
        expect before.families[id].moved_from is :driving(last)
          and lanes[spot] is none
          and lanes[last] == before.families[id].sent_to?.section.aisle
      }

      if before.families[id].will_take_any {
        expect not spaces_at[spot].any(space => before.lot.may_use(id, space))
      }
    }
  }
}

test "a driver with a permit is sent to an accessible space, and takes the first that they pass" {
  var morning = Morning(:ordinary)
  var (sent, parked) = (0, 0)
  while not morning.is_over() {
    before = copy morning
    morning.tick()
    for id, family in morning.families {
      if family.sent_to?.is_accessible == true { sent += 1 }
      if before.families[id].stage != :hunting or before.families[id].busy_until > morning.now {
        continue
      }

      :driving(spot) = before.lot.cars[id].place else panic("it wasn't driving")
      is_passing_one = spaces_at[spot].any(
        space => spaces[space].is_accessible and before.lot.is_space_free(space)
      )
      if family.habits.needs_accessible and is_passing_one {
        expect spaces[morning.space_of(id)].is_accessible
        parked += 1
      }
    }
  }

  expect sent > 0 and parked > 0
}

// How many ticks a car needs after its move, where a volunteer can make a difference.
fn Morning.expected_pause(self, from: Place, spot: Spot) -> Int? {
  if from is :parked(space) {
    return if @posts.has(:crosswalk(spaces[space].section)) { 3 } else { 6 }
  }

  if crosswalks_at[spot] is some(section) {
    return if @posts.has(:crosswalk(section)) { 1 } else { 2 }
  }

  gate = try Gate.all.first_where(gate => lanes[spot] == gate.drive)
  :driving(last) = from else return none
  (column, is_leaving) =
    (grounds.cells[spot].column, grounds.cells[spot].column > grounds.cells[last].column)
  if @posts.has(:gate(gate)) { return 1 }
  if is_leaving and column == 24 { 3 } else { none }
}

test "a volunteer speeds up the cars at their own post, and nowhere else" {
  post = each(every_post)
  var morning = Morning(:ordinary)
  morning.obey(:move_volunteer(none, post))
  while not morning.is_over() {
    morning.tick()
    for id, family in morning.families {
      :driving(spot) = morning.lot.cars[id].place else continue
      if family.moved_at != morning.now { continue }
      pause = morning.expected_pause(family.moved_from, spot) else continue
      expect family.busy_until == morning.now + pause
    }
  }
}
