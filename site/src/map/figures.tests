import math { pi }
import random
import ../sim/meddling { meddle }
import ../sim/sundays { Sunday }
import ../sim/ticks { half_hour }

fn all_cars(morning: Morning, fraction: F64) -> List<CarFigure> {
  parked_cars(morning) + moving_cars(morning, fraction)
}

test "every car in the lot is drawn once, where it is, and never on top of another" (
  sunday: Sunday,
) {
  set_time_limit(120s)
  var morning = Morning(sunday)
  morning.obey(:reverse(:aisle_d, :against_paint))
  while not morning.is_over() {
    morning.tick()
    drawn = all_cars(morning, 0.99)
    by_id = Map.of(drawn, car => (car.id, car.pose.at))
    expect by_id.size == drawn.size
    for id, car in morning.lot.cars {
      place = match car.place {
        :away => continue
        :driving(spot) => center(cells[spot])
        :parked(space) => space_pose(space).at
      }

      at = by_id.get(id) else panic("a car is missing")
      is_maneuvering = morning.families[id].stage is :backing_out | :unloading
      expect at.distance_to(place) < if is_maneuvering { 38.0 } else { 1.0 }
    }

    for car in moving_cars(morning, 0.99).filter(car => car.pose.at.x < 980.0) {
      expect drawn.all(other => other.id == car.id or other.pose.at.distance_to(car.pose.at) > 14.0)
    }
  }
}

test "no car in the lot jumps from one tick to the next" {
  var morning = Morning(:easter)
  while not morning.is_over() {
    before = Map.of(all_cars(morning, 0.999), car => (car.id, car.pose.at))
    morning.tick()
    for car in all_cars(morning, 0.0).filter(car => car.pose.at.x < 980.0) {
      expect before.get(car.id) is some(at) and at.distance_to(car.pose.at) < 1.0
    }
  }
}

test "the line on the road leaves the north gate clear" {
  var morning = Morning(:easter)
  while morning.line.size < 12 { morning.tick() }
  waiting = road_line(morning, :main, 0.999)
  expect waiting.size > 8 and waiting.all(car => (car.pose.at.y - gate_y(:north)).abs() > 36.0)
}

test "a car is drawn with a permit just when it needs an accessible space" {
  var morning = Morning(:easter)
  while morning.now < 500 { morning.tick() }
  drawn = all_cars(morning, 0.5)
  expect drawn.any(car => car.has_permit) and drawn.any(car => not car.has_permit)
  for car in drawn {
    expect car.has_permit == morning.lot.cars[car.id].needs_accessible
  }
}

test "whatever is ordered, no car in the lot is missing, drawn twice, or jumps" (
  sunday: Sunday,
  seed: u16,
) {
  set_time_limit(120s)
  var rng = random.new(seed)
  var morning = Morning(sunday)
  while not morning.is_over() {
    before = Map.of(all_cars(morning, 0.999), car => (car.id, car.pose.at))
    meddle(edit morning, edit rng)
    morning.tick()
    drawn = all_cars(morning, 0.0)
    by_id = Map.of(drawn, car => (car.id, car.pose.at))
    expect by_id.size == drawn.size
    for id, car in morning.lot.cars { expect car.place == :away or by_id.has(id) }
    for car in drawn.filter(car => car.pose.at.x < 980.0) {
      expect before.get(car.id) is some(at) and at.distance_to(car.pose.at) < 1.0
    }
  }
}

// The cars that are drawn with a nose or a tail on the lane, as a tick begins.
fn drawn_in(morning: Morning, lane: Lane) -> Int {
  path = lane.path()
  middles = path[1..path.size - 1].map(center)
  moving_cars(morning, 0.0).count(car => {
    angle = car.pose.angle * pi / 180.0
    half = Point { x: angle.cos(), y: angle.sin() } * 16.0
    [car.pose.at + half, car.pose.at - half].any(end => {
      middles.any(middle => max((end.x - middle.x).abs(), (end.y - middle.y).abs()) < 20.0)
    })
  })
}

test "an aisle doesn't reverse while its last car is still pulling into a space" {
  var morning = Morning(:ordinary)
  while morning.lot.cars_in(:aisle_h) == 0 { morning.tick() }
  is_ordered_late = each(false, true)
  while is_ordered_late and morning.count(:unloading) == 0 { morning.tick() }
  morning.obey(:reverse(:aisle_h, :against_paint))
  while morning.count(:unloading) == 0 { morning.tick() }
  expect drawn_in(morning, :aisle_h) == 1
  while drawn_in(morning, :aisle_h) > 0 {
    expect not morning.lot.layout.pattern.reversed.has(:aisle_h)
    morning.tick()
  }

  expect morning.lot.layout.pattern.reversed.has(:aisle_h)
}

test "whatever is ordered, no car is drawn on a lane as its arrows turn" (
  sunday: Sunday,
  seed: u16,
) {
  set_time_limit(120s)
  var rng = random.new(seed)
  var morning = Morning(sunday)
  for step in 0..2 * half_hour {
    reversed = copy morning.lot.layout.pattern.reversed
    if step % 2 == 0 { meddle(edit morning, edit rng) } else { morning.tick() }
    for lane in Lane.all {
      if morning.lot.layout.pattern.reversed.has(lane) != reversed.has(lane) {
        expect drawn_in(morning, lane) == 0
      }
    }
  }
}
