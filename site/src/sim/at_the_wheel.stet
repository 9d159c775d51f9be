// How a driver gets through the lot. The lot itself refuses any move that breaks a rule.
part of morning

// These are in ticks.
const time_to_back_out = 6
const time_to_look_both_ways = 2
const time_to_merge = 3
const time_to_read_sign = 2
const patience = 5
const last_straw = minute

// This is further than any route, and stands for a turn that loses the way to a driver's section.
const wrong_way = spot_count

fn Morning.back_out(edit self, id: CarId) {
  space = @space_of(id)
  prove crosswalks_at[spaces[space].spot] is none  // So nobody backs out onto a crosswalk.
  if @vacated_at[spaces[space].spot] >= @now or not @lot.back_out(id) { return }
  @note_move(id, :parked(space))
  has_help = @is_staffed(:crosswalk(spaces[space].section))
  @begin(id, :backing_out, lasting: if has_help { time_to_back_out / 2 } else { time_to_back_out })
}

fn Morning.note_move(edit self, id: CarId, from: Place) {
  @families[id].moved_at = @now
  @families[id].earlier_from = replace(edit @families[id].moved_from, from)
  if from is :driving(spot) { @vacated_at[spot] = @now }
}

// Whoever has waited longest goes first, so a stream of cars can't shut out a lane that joins it.
fn Morning.drivers_in_turn(self) -> List<(CarId, Spot)> {
  var drivers = List<(CarId, Spot)>()
  for id, car in @lot.cars {
    if car.place is :driving(spot) and @families[id].busy_until <= @now { drivers.push((id, spot)) }
  }

  drivers.sorted_by(((id, _)) => @families[id].busy_until)
}

fn Morning.steer(edit self, id: CarId, spot: Spot) {
  proved require @are_all_seen()
  claim @are_all_seen()

  if @families[id].stage == :hunting {
    if @try_to_park(id, spot) { return }
    if lanes[spot] is none { @check_directions(id, spot) }
    @lose_patience(id)
  }

  gap = @choose_gap(id, spot) else return
  if not @lot.drive(id, gap) { return }
  @note_move(id, :driving(spot))
  if @lot.cars[id].place is :driving(next) {
    @families[id].busy_until = @now + @time_at(next)
  } else {
    @reach_road(id)
  }
}

fn Morning.reach_road(edit self, id: CarId) {
  if @families[id].stage == :hunting {
    @families[id].sent_to = none
    @families[id].hunted_before = @time_hunted(id)
    @begin(id, :expected, lasting: time_to_go_round)
  } else if @families[id].stage == :giving_up {
    @begin(id, :gave_up)
  } else {
    @times_to_leave.push(@now - @families[id].ready_at)
    @begin(id, :gone)
  }
}

// A driver waits for the shortest way, but soon settles for any that's clear. That's what keeps a
// ring of cars from waiting on each other for good.
fn Morning.choose_gap(self, id: CarId, spot: Spot) -> Gap? {
  claim if result is some(gap) { @lot.layout.moves[gap] is some(move) and @is_clear(move.to) }

  waited = @now - @families[id].busy_until
  would_turn_anywhere = lanes[spot] is not none or waited >= last_straw
  var best: (Gap, Spot, Int)? = none
  for gap in gaps_at[spot] {
    move = @lot.layout.moves[gap] else continue
    if move.from != spot or (waited >= patience and not @is_clear(move.to)) { continue }
    cost = @distance_left(id, move.to) else continue
    if cost >= wrong_way and not would_turn_anywhere { continue }
    if best is some((_, _, least)) and least <= cost { continue }
    best = (gap, move.to, cost)
  }

  (gap, next, _) = try best
  if @is_clear(next) { gap } else { none }
}

// How far a driver would still have to go from a spot. It's none for a dead end.
fn Morning.distance_left(self, id: CarId, spot: Spot) -> Int? {
  to_road = try @lot.layout.to_road[spot]
  goal = @families[id].sent_to else return to_road
  @directions.distance(spot, goal.section) else wrong_way + to_road
}

// A driver leaves a length behind the car in front, and stops for anyone on a crosswalk.
fn Morning.is_clear(self, spot: Spot) -> Bool {
  claim if result and crosswalks_at[spot] is some(section) { @crossed_at[Int(section)] != @now }

  if spot == road { return true }
  if crosswalks_at[spot] is some(section) and @crossed_at[Int(section)] == @now { return false }
  @lot.is_spot_free(spot) and @vacated_at[spot] < @now
}

// How long a car stays on a spot, if nothing is in its way. A volunteer waves it straight on.
fn Morning.time_at(self, spot: Spot) -> Int {
  if crosswalks_at[spot] is some(section) {
    return if @is_staffed(:crosswalk(section)) { 1 } else { time_to_look_both_ways }
  }

  gate = Gate.all.first_where(gate => lanes[spot] == gate.drive) else return 1
  if @is_staffed(:gate(gate)) { return 1 }
  if @lot.layout.moves[gate.gap()] is some(move) and move.from == spot { return time_to_merge }
  if spot == gate.top() and @way_in(gate) is not none { time_to_read_sign } else { 1 }
}
