// The lot and the cars in it. The brief's rules are claims on this type, and only this module can
// change one, so neither the simulation nor the page can break them.
import ./grounds { Gap, Lane, Space, Spot, gaps, lanes, road, space_count, spaces, spot_count }
import ./layout { Layout, Plan }
import ./routes { has_route }

part lot_changes

pub type CarId = Size
pub type Place = away | driving(Spot) | parked(Space)
pub data Car { needs_accessible: Bool, place: Place }

pub type Lot {
  pub readonly layout: Layout,
  pub readonly cars: List<Car> = [],

  // These say at a glance whether a car is there.
  spot_taken: [Bool; spot_count] = [false; spot_count],
  space_taken: [Bool; space_count] = [false; space_count],
}
  // No space holds two cars, and nor does any spot of a lane.
  claim every later in 0..@cars.size {
    every earlier in 0..later {
      @cars[later].place == :away or @cars[later].place != @cars[earlier].place
    }
  }
  // Accessible spaces go only to cars that need them.
  claim every car in @cars {
    if car.place is :parked(space) and spaces[space].is_accessible { car.needs_accessible }
  }
  // Every car in the lot, parked or rolling, has a route to the road.
  claim every car in @cars { can_leave(@layout, car.place) }
  // No cone stands in the emergency lane.
  claim every gap in @layout.plan.cones { not gaps[gap].lane.is_for_emergencies() }
  // A lane reverses only after it's empty.
  claim every method {
    every lane: Lane {
      if @layout.plan.reversed.has(lane) != old @layout.plan.reversed.has(lane) {
        is_empty(old @cars, lane) and is_empty(@cars, lane)
      }
    }
  }
  // The two lists agree with the cars.
  claim every spot in 0..spot_count { @spot_taken[spot] == is_anyone(@cars, :driving(spot)) }
  claim every space in 0..space_count { @space_taken[space] == is_anyone(@cars, :parked(space)) }

spec fn is_anyone(cars: [Car], place: Place) -> Bool {
  any id in 0..cars.size { cars[id].place == place }
}

spec fn is_empty(cars: [Car], lane: Lane) -> Bool {
  every car in cars {
    if car.place is :driving(spot) { lanes[spot] != lane }
  }
}

spec fn can_leave(layout: Layout, place: Place) -> Bool {
  match place {
    :away => true
    :driving(spot) => has_route(layout.moves, spot, road)
    :parked(space) => has_route(layout.moves, spaces[space].spot, road)
  }
}

pub fn Lot.new() -> Lot { Lot { layout: Layout(Plan {}) } }

pub fn Lot.is_spot_free(self, spot: Spot) -> Bool { not @spot_taken[spot] }

pub fn Lot.is_space_free(self, space: Space) -> Bool {
  claim result == not is_anyone(@cars, :parked(space))

  not @space_taken[space]
}

// Adds a car that's somewhere else for now.
pub fn Lot.add_car(edit self, needs_accessible: Bool) -> CarId {
  claim @cars == old @cars + [Car { needs_accessible, place: :away }] and result == old @cars.size

  @cars.push(Car { needs_accessible, place: :away })
  @cars.size - 1
}

pub fn Lot.may_use(self, id: CarId, space: Space) -> Bool {
  require id < @cars.size

  @is_space_free(space) and (@cars[id].needs_accessible or not spaces[space].is_accessible)
}

// Puts a car straight into a space, as if it had come before the morning began.
pub fn Lot.park_earlier(edit self, id: CarId, space: Space) -> Bool {
  require id < @cars.size
  claim has_moved(old @cars, @cars, id, if result { :parked(space) } else { old @cars[id].place })

  if @cars[id].place != :away or not @may_use(id, space) { return false }
  if not @layout.has_way_out(spaces[space].spot) { return false }
  @space_taken[space] = true
  @cars[id].place = :parked(space)
  true
}

// Moves a car across a gap, if the layout allows that and there's room beyond it. A driver never
// turns into a dead end.
pub fn Lot.drive(edit self, id: CarId, gap: Gap) -> Bool {
  require id < @cars.size
  claim if result {
    @layout.moves[gap] is some(move)
      and old @cars[id].place == place_at(move.from)
      and has_moved(old @cars, @cars, id, place_at(move.to))
  } else {
    identical(self, old self)
  }

  move = @layout.moves[gap] else return false
  if @cars[id].place != place_at(move.from) { return false }
  if @spot_taken[move.to] or not @layout.has_way_out(move.to) { return false }
  if move.from != road { @spot_taken[move.from] = false }
  if move.to != road { @spot_taken[move.to] = true }
  @cars[id].place = place_at(move.to)
  true
}

// Pulls a car into a space that's beside it.
pub fn Lot.park(edit self, id: CarId, space: Space) -> Bool {
  require id < @cars.size
  claim result == (old @cars[id].place == :driving(spaces[space].spot) and old @may_use(id, space))
  claim has_moved(old @cars, @cars, id, if result { :parked(space) } else { old @cars[id].place })

  spot = spaces[space].spot
  if @cars[id].place != :driving(spot) or not @may_use(id, space) { return false }
  @spot_taken[spot] = false
  @space_taken[space] = true
  @cars[id].place = :parked(space)
  true
}

// Backs a parked car out across its aisle, unless a car is behind it or the aisle is clearing.
pub fn Lot.back_out(edit self, id: CarId) -> Bool {
  require id < @cars.size
  claim if result {
    old @cars[id].place is :parked(space)
      and has_moved(old @cars, @cars, id, :driving(spaces[space].spot))
  } else {
    identical(self, old self)
  }

  :parked(space) = @cars[id].place else return false
  facts = spaces[space]
  if @spot_taken[facts.spot] or @layout.plan.clearing.has(facts.section.aisle) { return false }
  @space_taken[space] = false
  @spot_taken[facts.spot] = true
  @cars[id].place = :driving(facts.spot)
  true
}

fn place_at(spot: Spot) -> Place {
  if spot == road { :away } else { :driving(spot) }
}

// One car is in this place now, and nothing else about the cars has changed.
spec fn has_moved(before: [Car], after: [Car], id: CarId, place: Place) -> Bool {
  after.size == before.size and every other in 0..before.size {
    after[other] == if other == id { Car { ..before[other], place } } else { before[other] }
  }
}
