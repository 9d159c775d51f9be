// Where each car and each family is drawn. A move that the simulation made at a tick is shown over
// the moments that follow it, so every function takes the `fraction` of a tick that has passed.
import ../rules/grounds { Gate, Lane, Section, Spot, cells, spaces }
import ../rules/layout { bearing }
import ../rules/lot { CarId, Place }
import ../sim/morning { Family, Morning, time_to_pull_in }
import ../sim/walks { Footstep, footstep }
import ./geometry { Point, Pose, angle_of, cell_size, center, gate_y, space_pose }

pub type Service = both | first | second
pub type Lights = off | braking | reversing

pub data CarFigure {
  key id: CarId,
  pose: Pose,
  service: Service,
  has_permit: Bool,
  lights: Lights,
  sent_to: Section?,
}

const near_lane = 1002.0
const far_lane = 1046.0

// Only this many cars fit on the road between one gate and the next.
const longest_line_shown = 8

fn service_of(family: Family) -> Service {
  match family.stage {
    :staying => :both
    :expected | :approaching(_) | :in_line | :hunting | :unloading | :walking_in(_) | :seated =>
      :second
    :giving_up | :gave_up => :second
    else => :first
  }
}

fn figure(morning: Morning, id: CarId, pose: Pose, lights: Lights = :off) -> CarFigure {
  family = morning.families[id]
  CarFigure {
    id,
    pose,
    service: service_of(family),
    has_permit: family.habits.needs_accessible,
    lights,
    sent_to: family.sent_to?.section,
  }
}

fn is_pulling_in(morning: Morning, family: Family) -> Bool {
  family.stage == :unloading and morning.now < family.moved_at + time_to_pull_in
}

pub fn parked_cars(morning: Morning) -> List<CarFigure> {
  var found = List<CarFigure>()
  for id, car in morning.lot.cars {
    if car.place is :parked(space) and not is_pulling_in(morning, morning.families[id]) {
      found.push(figure(morning, id, space_pose(space)))
    }
  }

  found
}

pub fn moving_cars(morning: Morning, fraction: F64) -> List<CarFigure> {
  var found = Gate.all.flat_map(gate => road_line(morning, gate, fraction))
  for id in 0..morning.families.size {
    if moving_car(morning, id, fraction) is some(car) { found.push(car) }
  }

  found
}

fn moving_car(morning: Morning, id: CarId, fraction: F64) -> CarFigure? {
  family = morning.families[id]
  elapsed = F64(morning.now - family.moved_at) + fraction
  place = morning.lot.cars[id].place
  if place is :parked(_) and not is_pulling_in(morning, family) { return none }
  if place == :away and (family.moved_from == :away or elapsed > 10.0) { return none }

  start = resting_pose(morning, family.moved_from, family.earlier_from, other_end: place)
  end = resting_pose(morning, place, family.moved_from, other_end: family.moved_from)
  if family.stage == :backing_out {
    done = min(elapsed / F64(family.busy_until - family.moved_at), 1.0)
    return figure(morning, id, start.toward(end, done, done * done), lights: :reversing)
  }

  match place {
    :parked(_) => {
      done = elapsed / F64(time_to_pull_in)
      figure(morning, id, start.toward(end, done, min(2.0 * done, 1.0)))
    }
    :away => figure(morning, id, drive_off(start, elapsed))
    :driving(_) => {
      done = min(elapsed, 1.0)
      is_held_up = elapsed > 1.0 and morning.now >= family.busy_until
      pose = start.toward(end, done, min(1.6 * done, 1.0))
      figure(morning, id, pose, lights: if is_held_up { :braking } else { :off })
    }
  }
}

// How a car stands once it has got to a place. A car on the road is at the gate that it's using,
// which is known from the other end of its move.
fn resting_pose(morning: Morning, place: Place, came_from: Place, other_end: Place) -> Pose {
  match place {
    :parked(space) => space_pose(space)
    :away => on_road(if other_end is :driving(spot) { spot_point(spot).y } else { 0.0 }, 0.0)
    :driving(spot) => {
      angle = match came_from {
        :driving(last) => spot_point(last).angle_to(spot_point(spot))
        :parked(space) => aisle_angle(morning, spaces[space].section.aisle)
        :away => 180.0
      }

      Pose { at: spot_point(spot), angle }
    }
  }
}

fn spot_point(spot: Spot) -> Point { center(cells[spot]) }

fn aisle_angle(morning: Morning, aisle: Lane) -> F64 {
  angle_of(bearing(aisle, morning.lot.layout.pattern.way(aisle)))
}

// A place on the road, some car lengths short of the gate at `y`. Cars come to the north gate from
// the south, and to the others from the north.
fn on_road(y: F64, lengths: F64) -> Pose {
  if y == gate_y(:north) {
    Pose { at: Point { x: far_lane, y: y + lengths * cell_size }, angle: -90.0 }
  } else {
    Pose { at: Point { x: near_lane, y: y - lengths * cell_size }, angle: 90.0 }
  }
}

fn drive_off(start: Pose, elapsed: F64) -> Pose {
  if elapsed >= 1.0 { return on_road(start.at.y, (1.0 - elapsed) * 1.5) }
  start.toward(on_road(start.at.y, 0.0), elapsed, elapsed * elapsed)
}

// The cars that are stopped on the road for one gate, and then those that are still coming.
fn road_line(morning: Morning, gate: Gate, fraction: F64) -> List<CarFigure> {
  closing_up = if has_just_admitted(morning, gate) { 1.0 - fraction } else { 0.0 }
  var found = List<CarFigure>()
  for waiting in morning.line.filter(waiting => waiting.gate == gate) {
    pose = on_road(gate_y(gate), place_in_line(found.size, closing_up))
    found.push(figure(morning, waiting.id, pose, lights: :braking))
  }

  for id, family in morning.families {
    if family.stage != :approaching(gate) { continue }
    lengths =
      max(F64(family.busy_until - morning.now) - fraction, place_in_line(found.size, closing_up))
    found.push(figure(morning, id, on_road(gate_y(gate), lengths)))
  }

  found.truncate(
    min(found.size, if gate == :main { longest_line_shown + 3 } else { longest_line_shown })
  )
  found
}

// How many lengths back a car stands. The line leaves a gap where it passes the next gate.
fn place_in_line(cars_ahead: Int, closing_up: F64) -> F64 {
  lengths = F64(cars_ahead) + closing_up
  lengths + (lengths - F64(longest_line_shown - 1)).clamp(0.0, 1.0)
}

fn has_just_admitted(morning: Morning, gate: Gate) -> Bool {
  spot = morning.way_in(gate) else return false
  id = morning.lot.cars.find_where(car => car.place == :driving(spot)) else return false
  morning.families[id].moved_at == morning.now
}

pub data FamilyFigure { key id: CarId, at: Point, service: Service, children: Int }

pub fn families_on_foot(morning: Morning, fraction: F64) -> List<FamilyFigure> {
  var found = List<FamilyFigure>()
  for id, family in morning.families {
    at = whereabouts(morning, id, fraction) else continue
    children = if family.stage == :lingering { 0 } else { family.habits.children }
    found.push(FamilyFigure { id, at, service: service_of(family), children })
  }

  found
}

fn whereabouts(morning: Morning, id: CarId, fraction: F64) -> Point? {
  family = morning.families[id]

  // Someone who's waiting at a curb took no step at this tick.
  stride = if family.busy_until > morning.now { fraction } else { 1.0 }
  match family.stage {
    :lingering => scattered(id, Point { x: 26.0, y: 544.0 }, 180.0, 102.0)
    :collecting_children => scattered(id, Point { x: 26.0, y: 84.0 }, 108.0, 64.0)
    :walking_out(steps) => between_steps(morning, id, max(steps - 1, 0), steps, stride)
    :walking_in(steps) => between_steps(morning, id, steps + 1, steps, stride)
    else => none
  }
}

fn between_steps(morning: Morning, id: CarId, from: Int, to: Int, stride: F64) -> Point {
  space = morning.space_of(id)
  (start, end) = (step_point(footstep(space, from)), step_point(footstep(space, to)))
  scattered(id, start + (end - start) * stride - Point { x: 3.0, y: 7.0 }, 6.0, 14.0)
}

fn step_point(step: Footstep) -> Point {
  Point { x: F64(step.x), y: F64(step.y) } * (cell_size / 2.0)
}

// A point in a rectangle that's always the same for one family, and is spread evenly for many.
fn scattered(id: CarId, corner: Point, width: F64, height: F64) -> Point {
  corner
    + Point { x: width * F64(id * 755 % 1000) / 1000.0, y: height * F64(id * 569 % 1000) / 1000.0 }
}
