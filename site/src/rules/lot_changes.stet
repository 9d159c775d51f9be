// Moving cones and reversing lanes.
part of lot

pub type Refusal = blocks_emergency_lane | cuts_off(cars: List<CarId>)

pub spec fn is_safe(cars: [Car], pattern: Pattern) -> Bool {
  (every gap in pattern.cones { not gaps[gap].lane.is_for_emergencies() })
    and every car in cars { can_leave(Layout(pattern), car.place) }
}

// Whether these are just the cars that have no way out, each named once.
spec fn are_cut_off(named: [CarId], layout: Layout, cars: [Car]) -> Bool {
  (every id in named { id < cars.size and not can_leave(layout, cars[id].place) })
    and (every id in 0..cars.size { named.has(id) or can_leave(layout, cars[id].place) })
    and every i in 1..named.size { named[i - 1] < named[i] }
}

// Why the lot can't have this pattern, or none if it can.
pub fn Lot.objection(self, pattern: Pattern) -> Refusal? {
  claim (result is none) == is_safe(@cars, pattern)
  claim (result == :blocks_emergency_lane)
    == any gap in pattern.cones { gaps[gap].lane.is_for_emergencies() }
  claim if result is some(:cuts_off(named)) { are_cut_off(named, Layout(pattern), @cars) }

  if pattern.blocks_emergency_lane() { return :blocks_emergency_lane }
  cut_off = cut_off_by(Layout(pattern), @cars)
  if cut_off.is_empty() { none } else { :cuts_off(cut_off) }
}

fn cut_off_by(layout: Layout, cars: [Car]) -> List<CarId> {
  claim are_cut_off(result, layout, cars)

  var found = List<CarId>()
  for id, car in cars {
    spot = match car.place {
      :away => continue
      :driving(here) => here
      :parked(space) => spaces[space].spot
    }

    if not layout.has_way_out(spot) { found.push(id) }
  }

  found
}

// A cone layout is refused just when it cuts a car off from the road or blocks the emergency lane.
pub fn Lot.set_cones(edit self, cones: [Gap]) {
  spec wanted = Pattern { ..old @layout.pattern, cones }
  claim succeeds == is_safe(old @cars, wanted)
  claim if fails refusal { refusal == old @objection(wanted) }
  claim if succeeds { identical(@layout.pattern, wanted) } else { identical(self, old self) }
  claim @cars == old @cars

  pattern = Pattern { ..@layout.pattern, cones }
  if @objection(pattern) is some(refusal) { fail refusal }
  @layout = Layout(pattern)
}

// A car needs a way out while the lane is closed, and again once it has reversed. But one that's
// driving in the lane will have left it by then.
pub spec fn is_trapped_by_reversing(car: Car, pattern: Pattern, lane: Lane) -> Bool {
  will_have_left = car.place is :driving(spot) and lanes[spot] == lane
  not can_leave(Layout(pattern.closed(lane)), car.place)
    or not (will_have_left or can_leave(Layout(pattern.closed(lane).turned(lane)), car.place))
}

// Closes a lane so that it can empty.
pub fn Lot.start_reversing(edit self, lane: Lane) {
  spec closed = old @layout.pattern.closed(lane)
  claim fails == any car in old @cars { is_trapped_by_reversing(car, old @layout.pattern, lane) }
  claim if fails refusal {
    refusal is :cuts_off(named) and not named.is_empty() and every id in named {
      id < @cars.size and is_trapped_by_reversing(@cars[id], old @layout.pattern, lane)
    }
  }

  claim if succeeds { identical(@layout.pattern, closed) } else { identical(self, old self) }
  claim @cars == old @cars

  pattern = @layout.pattern.closed(lane)
  cut_off =
    cut_off_by(Layout(pattern.turned(lane)), @cars).filter(id => not @cars[id].is_driving_in(lane))
  if not cut_off.is_empty() { fail Refusal.cuts_off(cut_off) }
  if @objection(pattern) is some(refusal) { fail refusal }
  @layout = Layout(pattern)
}

// Opens a clearing lane again, in the direction that it had. That can't cut anybody off.
pub fn Lot.stop_reversing(edit self, lane: Lane) {
  claim identical(@layout.pattern, old @layout.pattern.opened(lane))
  claim @cars == old @cars

  layout = Layout(@layout.pattern.opened(lane))
  proof keeps_every_route(@layout.moves, layout.moves, road)
  @layout = layout
}

fn Car.is_driving_in(self, lane: Lane) -> Bool { @place is :driving(spot) and lanes[spot] == lane }

pub fn Lot.cars_in(self, lane: Lane) -> Size {
  claim (result == 0) == is_empty(@cars, lane)

  @cars.count(car => car.is_driving_in(lane))
}

// Reverses a clearing lane if it's empty, and returns whether it did. Cars may have parked or cones
// moved since the lane was closed, so it can still be refused.
pub fn Lot.finish_reversing(edit self, lane: Lane) -> Bool {
  spec is_due = old @layout.pattern.clearing.has(lane) and is_empty(old @cars, lane)
  claim fails == (is_due and not is_safe(old @cars, old @layout.pattern.turned(lane)))
  claim if succeeds { result == is_due }

  claim if succeeds and result {
    identical(@layout.pattern, old @layout.pattern.turned(lane))
  } else {
    identical(self, old self)
  }

  claim @cars == old @cars

  if not @layout.pattern.clearing.has(lane) or @cars_in(lane) > 0 { return false }
  pattern = @layout.pattern.turned(lane)
  if @objection(pattern) is some(refusal) { fail refusal }
  @layout = Layout(pattern)
  true
}
