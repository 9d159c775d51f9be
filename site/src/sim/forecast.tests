import random
import ../rules/grounds { Gate, Lane }
import ./meddling { meddle }
import ./morning { Order }

fn lines_of(on_road: [Int]) -> List<LineLength> {
  on_road.map(cars => LineLength { on_drives: 3, on_road: cars })
}

expect warning(lines_of([2, 0, 0]), 1) == :all_clear
expect warning(lines_of([1, 0, 0, 2, 0, 1]), 1) == :reaches_road(3)
expect warning(lines_of([0, 1, 2, 0, 1]), 1) == :on_road(3)
expect warning(lines_of([0, 1, 2]), 1) == :on_road(none)

test "the line reaches the road at the very tick that was forecast" (sunday: Sunday) {
  var morning = Morning(sunday)
  :reaches_road(at) = warning(forecast(morning).lines, 0) else panic("there was no warning")
  while morning.line.is_empty() { morning.tick() }
  expect morning.now == at
}

test "the forecast doesn't change as time passes" {
  var morning = Morning(:easter)
  first = forecast(morning)
  for _ in 0..500 { morning.tick() }
  expect forecast(morning) == first and first.lines.size == 901
}

test "a forecast that's made after the last order is how the morning ends" (
  sunday: Sunday,
  seed: u16,
) {
  set_time_limit(120s)
  var rng = random.new(seed)
  var morning = Morning(sunday)
  for _ in 0..rng.below(half_hour) {
    meddle(edit morning, edit rng)
    morning.tick()
  }

  promised = forecast(morning)
  while not morning.is_over() {
    morning.tick()
    expect morning.line.size == promised.lines[morning.now].on_road
  }

  expect forecast(morning) == promised
  second_service = morning.families[morning.families.size - sundays.crowd(sunday).arriving..]
  expect promised.late == second_service.count(family => family.stage != :seated)
}

fn planned(sunday: Sunday, orders: [Order]) -> Forecast {
  var morning = Morning(sunday)
  for order in orders { morning.obey(order) }
  forecast(morning)
}

test "with the entrance closed, everybody is late" {
  expect planned(:ordinary, [:reverse(:main_drive, :against_paint)]).late == 140
}

test "a plan earns a star for each goal that it meets" {
  lines = lines_of(List.filled(15, 1))
  expect Forecast { lines, late: 0, time_to_leave: 30 }.stars(:ordinary) == 3
  expect Forecast { lines, late: 0, time_to_leave: 31 }.stars(:ordinary) == 2
  expect Forecast { lines: lines_of(List.filled(16, 1)), late: 1, time_to_leave: 30 }.stars(
    :ordinary
  ) == 1
}

// Turning aisles outward keeps the cars that are leaving off the center lane.
test "every Sunday can earn three stars, and none does by itself" (sunday: Sunday) {
  outward: List<Lane> = if sunday == :easter {
    [:aisle_b, :aisle_h]
  } else {
    [:aisle_b, :aisle_d, :aisle_f, :aisle_h]
  }

  var orders = outward.map(lane => Order.reverse(lane, :against_paint))
  for gate in Gate.all { orders.push(:move_volunteer(none, :gate(gate))) }
  orders.push(:move_volunteer(none, :crosswalk(if sunday == :easter { :b } else { :a })))
  expect planned(sunday, orders).stars(sunday) == 3
  expect planned(sunday, []).stars(sunday) <= 1
}

test "families who are still trying to get out count toward the average" {
  var morning = Morning(:rainy)
  while morning.count(:driving_out) < 3 { morning.tick() }
  expect morning.times_to_leave.is_empty() and average_time_to_leave(morning) > 0
}

test "the average is from being ready to reaching the road, or to now for those who haven't" {
  var morning = Morning(:rainy)
  var (ready_at, gone_at) = (Map<Int, Int>(), Map<Int, Int>())
  while not morning.is_over() {
    morning.tick()
    for id, family in morning.families {
      if family.stage == :ready and not ready_at.has(id) { ready_at[id] = morning.now }
      if family.stage == :gone and not gone_at.has(id) { gone_at[id] = morning.now }
    }

    times = ready_at.map((id, start) => (gone_at.get(id) else morning.now) - start)
    expect average_time_to_leave(morning)
      == if times.is_empty() { 0 } else { times.sum().ceil_div(times.size) }
  }
}
