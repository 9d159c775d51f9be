// The lot and the cars in it. The brief's rules are claims on this type, and only this module can
// change one, so neither the simulation nor the page can break them.
import ./grounds {
  Gap, Lane, Space, Spot, gap_count, gaps, lanes, road, space_count, spaces, spot_count,
}
import ./layout { Layout, Pattern }
import ./routes { has_route, keeps_every_route }

part lot_changes

pub type CarId = Size
pub type Place = away | driving(Spot) | parked(Space)
pub data Car { needs_accessible: Bool, place: Place }

pub type Lot {
  pub readonly layout: Layout,
  pub readonly cars: List<Car> = [],

  // These say at a glance whether a car is there.
  spot_taken: [Bool; spot_count] = [false; spot_count],
  space_taken: [Bool; space_count] = [false; space_count],
}
  // No space holds two cars, and nor does any spot of a lane.
  claim every later in 0..@cars.size {
    every earlier in 0..later {
      @cars[later].place == :away or @cars[later].place != @cars[earlier].place
    }
  }
  // Accessible spaces go only to cars that need them.
  claim every car in @cars {
    if car.place is :parked(space) and spaces[space].is_accessible { car.needs_accessible }
  }
  // Every car in the lot, parked or rolling, has a route to the road.
  claim every car in @cars { can_leave(@layout, car.place) }
  // No cone stands in the emergency lane.
  claim every gap in @layout.pattern.cones { not gaps[gap].lane.is_for_emergencies() }
  // A lane reverses only after it's empty.
  claim every method {
    every lane: Lane {
      if @layout.pattern.reversed.has(lane) != old @layout.pattern.reversed.has(lane) {
        is_empty(old @cars, lane) and is_empty(@cars, lane)
      }
    }
  }
  // A lane that's emptying lets no car in, whether by driving or by backing out.
  claim every method {
    every lane: Lane {
      if old @layout.pattern.clearing.has(lane) { has_nobody_new(old @cars, @cars, lane) }
    }
  }
  // No car is ever lost, or changes its need for an accessible space.
  claim every method {
    @cars.size >= old @cars.size
      and every id, car in old @cars { @cars[id].needs_accessible == car.needs_accessible }
  }
  // Moving a car moves no cone, and turns no lane.
  claim every method except [set_cones, start_reversing, stop_reversing, finish_reversing] {
    identical(@layout, old @layout)
  }
  // A car on the road is away, and takes up no spot.
  claim not is_anyone(@cars, :driving(road))
  // The two lists agree with the cars.
  claim every spot in 0..spot_count { @spot_taken[spot] == is_anyone(@cars, :driving(spot)) }
  claim every space in 0..space_count { @space_taken[space] == is_anyone(@cars, :parked(space)) }

pub spec fn is_anyone(cars: [Car], place: Place) -> Bool {
  any id in 0..cars.size { cars[id].place == place }
}

pub spec fn is_empty(cars: [Car], lane: Lane) -> Bool {
  every car in cars {
    if car.place is :driving(spot) { lanes[spot] != lane }
  }
}

spec fn has_nobody_new(before: [Car], after: [Car], lane: Lane) -> Bool {
  every id, car in after {
    if car.place is :driving(spot) and lanes[spot] == lane {
      id < before.size and before[id].place is :driving(earlier) and lanes[earlier] == lane
    }
  }
}

// A space is for a car if it's free, and isn't an accessible one that the car doesn't need.
spec fn is_for(cars: [Car], id: CarId, space: Space) -> Bool {
  require id < cars.size

  not is_anyone(cars, :parked(space))
    and if spaces[space].is_accessible { cars[id].needs_accessible }
}

spec fn is_at(car: Car, spot: Spot) -> Bool {
  match car.place {
    :away => spot == road
    :driving(here) => spot == here
    :parked(_) => false
  }
}

spec fn can_leave(layout: Layout, place: Place) -> Bool {
  match place {
    :away => true
    :driving(spot) => has_route(layout.moves, spot, road)
    :parked(space) => has_route(layout.moves, spaces[space].spot, road)
  }
}

pub fn Lot.new() -> Lot { Lot { layout: Layout(Pattern {}) } }

pub fn Lot.is_spot_free(self, spot: Spot) -> Bool {
  claim result == not is_anyone(@cars, :driving(spot))

  not @spot_taken[spot]
}

pub fn Lot.is_space_free(self, space: Space) -> Bool {
  claim result == not is_anyone(@cars, :parked(space))

  not @space_taken[space]
}

// Adds a car that's somewhere else for now.
pub fn Lot.add_car(edit self, needs_accessible: Bool) -> CarId {
  claim @cars == old @cars + [Car { needs_accessible, place: :away }] and result == old @cars.size

  @cars.push(Car { needs_accessible, place: :away })
  @cars.size - 1
}

pub fn Lot.may_use(self, id: CarId, space: Space) -> Bool {
  require id < @cars.size
  claim result == is_for(@cars, id, space)

  @is_space_free(space) and (@cars[id].needs_accessible or not spaces[space].is_accessible)
}

// Puts a car straight into a space, as if it had come before the morning began.
pub fn Lot.park_earlier(edit self, id: CarId, space: Space) -> Bool {
  require id < @cars.size
  claim result
    == (old @cars[id].place == :away
      and is_for(old @cars, id, space)
      and can_leave(@layout, :parked(space)))
  claim has_moved(old @cars, @cars, id, if result { :parked(space) } else { old @cars[id].place })

  if @cars[id].place != :away or not @may_use(id, space) { return false }
  if not @layout.has_way_out(spaces[space].spot) { return false }
  @space_taken[space] = true
  @cars[id].place = :parked(space)
  true
}

// Moves a car across a gap, if the layout allows that and there's room beyond it. A driver never
// turns into a dead end.
pub fn Lot.drive(edit self, id: CarId, gap: Gap) -> Bool {
  require id < @cars.size
  claim result
    == (@layout.moves[gap] is some(move)
      and is_at(old @cars[id], move.from)
      and not is_anyone(old @cars, :driving(move.to))
      and has_route(@layout.moves, move.to, road))
  claim if result {
    @layout.moves[gap] is some(move)
      and is_at(@cars[id], move.to)
      and has_moved(old @cars, @cars, id, @cars[id].place)
  } else {
    identical(self, old self)
  }

  move = @layout.moves[gap] else return false
  if @cars[id].place != place_at(move.from) { return false }
  if @spot_taken[move.to] or not @layout.has_way_out(move.to) { return false }
  if move.from != road { @spot_taken[move.from] = false }
  if move.to != road { @spot_taken[move.to] = true }
  @cars[id].place = place_at(move.to)
  true
}

// A rolling car always has a way on, even in a lane that's emptying. So by the claims above, only a
// car in front can make `drive` refuse it.
pub proof fn has_a_way_on(lot: Lot, id: CarId, spot: Spot) {
  require id < lot.cars.size and lot.cars[id].place == :driving(spot)
  claim any gap in 0..gap_count {
    lot.layout.moves[gap] is some(move)
      and move.from == spot
      and has_route(lot.layout.moves, move.to, road)
  }
}

// Pulls a car into a space that's beside it.
pub fn Lot.park(edit self, id: CarId, space: Space) -> Bool {
  require id < @cars.size
  claim result
    == (old @cars[id].place == :driving(spaces[space].spot) and is_for(old @cars, id, space))
  claim has_moved(old @cars, @cars, id, if result { :parked(space) } else { old @cars[id].place })

  spot = spaces[space].spot
  if @cars[id].place != :driving(spot) or not @may_use(id, space) { return false }
  @spot_taken[spot] = false
  @space_taken[space] = true
  @cars[id].place = :parked(space)
  true
}

// Backs a parked car out across its aisle, unless a car is behind it or the aisle is clearing.
pub fn Lot.back_out(edit self, id: CarId) -> Bool {
  require id < @cars.size
  claim result
    == (old @cars[id].place is :parked(space)
      and not is_anyone(old @cars, :driving(spaces[space].spot))
      and not @layout.pattern.clearing.has(spaces[space].section.aisle))
  claim if result {
    old @cars[id].place is :parked(space)
      and has_moved(old @cars, @cars, id, :driving(spaces[space].spot))
  } else {
    identical(self, old self)
  }

  :parked(space) = @cars[id].place else return false
  facts = spaces[space]
  prove lanes[facts.spot] == facts.section.aisle  // So a car can only back out into its own aisle.
  if @spot_taken[facts.spot] or @layout.pattern.clearing.has(facts.section.aisle) { return false }
  @space_taken[space] = false
  @spot_taken[facts.spot] = true
  @cars[id].place = :driving(facts.spot)
  true
}

fn place_at(spot: Spot) -> Place {
  if spot == road { :away } else { :driving(spot) }
}

// One car is in this place now, and nothing else about the cars has changed.
spec fn has_moved(before: [Car], after: [Car], id: CarId, place: Place) -> Bool {
  after.size == before.size and every other in 0..before.size {
    after[other] == if other == id { Car { ..before[other], place } } else { before[other] }
  }
}
