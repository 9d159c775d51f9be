// How a driver gets through the lot. The lot itself refuses any move that breaks a rule.
part of morning

// These are in ticks.
const time_to_back_out = 6
const time_to_look_both_ways = 2
const time_to_merge = 4
const patience = 5

fn Morning.back_out(edit self, id: CarId) {
  space = @space_of(id)
  if not @lot.back_out(id) { return }
  @note_move(id, :parked(space))
  @begin(id, :backing_out, lasting: time_to_back_out)
}

fn Morning.note_move(edit self, id: CarId, from: Place) {
  @families[id].moved_at = @now
  @families[id].moved_from = from
  if from is :driving(spot) { @vacated_at[spot] = @now }
}

fn Morning.steer(edit self, id: CarId, spot: Spot) {
  gap = @choose_gap(id, spot) else return
  if not @lot.drive(id, gap) { return }
  @note_move(id, :driving(spot))
  if @lot.cars[id].place is :driving(next) {
    @families[id].busy_until = @now + @time_at(next)
  } else {
    @times_to_leave.push(@now - @families[id].ready_at)
    @begin(id, :gone)
  }
}

// A driver waits for the shortest way, but soon settles for any that's clear. That's what keeps a
// ring of cars from waiting on each other for good.
fn Morning.choose_gap(self, id: CarId, spot: Spot) -> Gap? {
  is_impatient = @now - @families[id].busy_until >= patience
  var best: (Gap, Spot, Int)? = none
  for gap in gaps_at[spot] {
    move = @lot.layout.moves[gap] else continue
    if move.from != spot or (is_impatient and not @is_clear(move.to)) { continue }
    cost = @lot.layout.to_road[move.to] else continue
    if best is some((_, _, least)) and least <= cost { continue }
    best = (gap, move.to, cost)
  }

  (gap, next, _) = try best
  if @is_clear(next) { gap } else { none }
}

// A driver leaves a length behind the car in front, and stops for anyone on a crosswalk.
fn Morning.is_clear(self, spot: Spot) -> Bool {
  if spot == road { return true }
  if crosswalks_at[spot] is some(section) and @crossed_at[Int(section)] == @now { return false }
  @lot.is_spot_free(spot) and @vacated_at[spot] < @now
}

// How long a car stays on a spot, if nothing is in its way.
fn Morning.time_at(self, spot: Spot) -> Int {
  if crosswalks_at[spot] is not none { return time_to_look_both_ways }
  if @lot.layout.to_road[spot] == 1 { time_to_merge } else { 1 }
}
