// How a family of the second service gets from the road to a space.
part of morning

// These are in ticks.
pub const time_to_pull_in = 3
const time_to_approach = 10
const time_to_go_round = minute
const time_to_lose_faith = 3 * minute
const time_to_give_up = 10 * minute

pub data Waiting { id: CarId, gate: Gate }

spec fn are_in_same_order(before: [Waiting], after: [Waiting]) -> Bool {
  after.size == before.size and every i in 0..before.size { after[i].id == before[i].id }
}

// The cars on the road keep their order, and keep their gates unless an entrance opens or closes.
spec fn keeps_the_line(before: Morning, after: Morning) -> Bool {
  are_in_same_order(before.line, after.line)
    and if after.entrances() == before.entrances() { after.line == before.line }
}

// Every section's prospects, for the accessible spaces or for the others.
pub fn Morning.outlooks(self, is_accessible: Bool) -> List<Outlook> {
  claim result.size == Section.all.size
    and every section: Section { result[Int(section)].section == section }

  var found = Section.all.map(section => Outlook { section })
  for space in every_space {
    if spaces[space].is_accessible == is_accessible and @lot.is_space_free(space) {
      found[Int(spaces[space].section)].free += 1
    }
  }

  for id, family in @families {
    if family.stage is :walking_out(_) | :loading | :ready {
      facts = spaces[@space_of(id)]
      if facts.is_accessible == is_accessible { found[Int(facts.section)].leaving += 1 }
    } else if family.stage is :worshipping | :lingering | :collecting_children {
      facts = spaces[@space_of(id)]
      if facts.is_accessible == is_accessible { found[Int(facts.section)].leaving_later += 1 }
    } else if family.sent_to is some(goal) and goal.is_accessible == is_accessible {
      found[Int(goal.section)].sent += 1
    }
  }

  found
}

spec fn Morning.can_reach(self, from: Spot, section: Section) -> Bool {
  @directions.distance(from, section) is not none
}

spec fn Morning.room_in(self, section: Section, is_accessible: Bool) -> Int {
  outlook = @outlooks(is_accessible)[Int(section)]
  outlook.free + outlook.leaving - outlook.sent
}

// Whether a space will be left over, once the first service has gone and those sent have parked.
spec fn Morning.will_have_room(self, section: Section, is_accessible: Bool) -> Bool {
  outlook = @outlooks(is_accessible)[Int(section)]
  outlook.free + outlook.leaving + outlook.leaving_later > outlook.sent
}

// Where a car at this spot would be sent now. It's none if no section can be reached.
pub fn Morning.destination(self, from: Spot, needs_accessible: Bool) -> Destination? {
  claim (result is none) == every section: Section { not @can_reach(from, section) }

  // It's a section that the car can reach. One with more room expected is only passed over if it
  // will never have a space, for one that will.
  claim if result is some(goal) {
    @can_reach(from, goal.section) and every other: Section {
      if @can_reach(from, other)
          and @room_in(other, goal.is_accessible) > @room_in(goal.section, goal.is_accessible) {
        @will_have_room(goal.section, goal.is_accessible)
          and not @will_have_room(other, goal.is_accessible)
      }
    }
  }

  // Nobody is sent where they'll never get a space, if they can reach a section where they will.
  claim if result is some(goal) {
    every other: Section {
      if @can_reach(from, other) and @will_have_room(other, goal.is_accessible) {
        @will_have_room(goal.section, goal.is_accessible)
      }
    }
  }

  // It's for an accessible space just when the car needs one, and one is expected within reach.
  claim if result is some(goal) {
    goal.is_accessible
      == (needs_accessible
        and any section: Section { @can_reach(from, section) and @room_in(section, true) > 0 })
  }

  if needs_accessible and @roomiest_from(from, true) is some(best) and best.room() > 0 {
    return Destination { section: best.section, is_accessible: true }
  }

  Destination { section: (try @roomiest_from(from, false)).section, is_accessible: false }
}

fn Morning.roomiest_from(self, from: Spot, is_accessible: Bool) -> Outlook? {
  claim (result is none) == every section: Section { not @can_reach(from, section) }
  claim if result is some(best) {
    @can_reach(from, best.section)
      and best == @outlooks(is_accessible)[Int(best.section)]
      and every other: Section {
        if @can_reach(from, other) {
          not @outlooks(is_accessible)[Int(other)].is_roomier_than(best)
        }
      }
  }

  reachable = @outlooks(is_accessible)
    .filter(outlook => @directions.distance(from, outlook.section) is not none)
  roomiest(reachable.sorted_by(outlook => outlook.section.crosswalk().column))
}

fn Morning.direct(edit self, id: CarId, from: Spot) {
  @families[id].sent_to = none
  @families[id].sent_to = @destination(from, @families[id].habits.needs_accessible)
}

// The first spot inside a gate, if cars can come in there and get to a section.
pub fn Morning.way_in(self, gate: Gate) -> Spot? {
  move = try @lot.layout.moves[gate.gap()]
  leads_somewhere = Section.all.any(section => @directions.distance(move.to, section) is not none)
  if move.from == road and leads_somewhere { move.to } else { none }
}

fn Morning.entrances(self) -> List<Gate> { Gate.all.filter(gate => @way_in(gate) is not none) }

// Whether a car that's on the road could get into a section.
pub fn Morning.is_open(self, section: Section) -> Bool {
  Gate.all.any(
    gate => @way_in(gate) is some(spot) and @directions.distance(spot, section) is not none
  )
}

// A driver picks the entrance with the shortest line. If there's none, they wait at the main one.
fn Morning.choose_gate(self) -> Gate {
  @entrances()
      .min_by(gate => @lot.cars_in(gate.drive) + @line.count(waiting => waiting.gate == gate))
    else Gate.main
}

fn Morning.join_line(edit self, id: CarId, gate: Gate) {
  @line.push(Waiting { id, gate: if @way_in(gate) is none { @choose_gate() } else { gate } })
  @begin(id, :in_line)
}

// Lets the first car at each entrance off the road, if there's room for it.
fn Morning.admit_line(edit self) {
  for gate in Gate.all {
    at = @line.find_where(waiting => waiting.gate == gate) else continue
    id = @line[at].id
    spot = @way_in(gate) else continue
    if not @is_clear(spot) or not @lot.drive(id, gate.gap()) { continue }
    _ = @line.remove(at)
    @note_move(id, :away)
    @begin(id, :hunting)
    @families[id].entered_at = @now
    @direct(id, spot)
  }
}

fn Morning.stopped_on_drives(self) -> Int {
  var stopped = 0
  for id, family in @families {
    if family.stage is not :hunting | :giving_up or family.moved_at == @now { continue }
    :driving(spot) = @lot.cars[id].place else continue
    if Gate.all.any(gate => lanes[spot] == gate.drive) { stopped += 1 }
  }

  stopped
}

fn Morning.time_hunted(self, id: CarId) -> Int {
  family = @families[id]
  family.hunted_before + @now - (family.entered_at else panic("a hunting car has come in"))
}

// Nobody hunts forever. If they did, arrivals could keep the lanes so full that nobody got out.
fn Morning.lose_patience(edit self, id: CarId) {
  hunted = @time_hunted(id)
  if hunted >= time_to_lose_faith { @families[id].will_take_any = true }
  if hunted >= time_to_give_up {
    @families[id].stage = :giving_up
    @families[id].sent_to = none
  }
}

// Called at a junction, where a driver who can't use their directions is given new ones.
fn Morning.check_directions(edit self, id: CarId, junction: Spot) {
  goal = @families[id].sent_to else return @direct(id, junction)
  has_missed = @families[id].moved_from is :driving(last) and lanes[last] == goal.section.aisle
  is_new_here = @families[id].busy_until == @now
  if has_missed and is_new_here { @families[id].will_take_any = true }
  if (has_missed and is_new_here) or @directions.distance(junction, goal.section) is none {
    @direct(id, junction)
  }
}

fn Morning.try_to_park(edit self, id: CarId, spot: Spot) -> Bool {
  proved require id < @families.size and @families[id].stage == :hunting

  space = spaces_at[spot].first_where(space => @would_take(id, space)) else return false
  if not @lot.park(id, space) { return false }
  @note_move(id, :driving(spot))
  @vacated_at[spot] = @now + time_to_pull_in - 1
  @families[id].sent_to = none
  @begin(id, :unloading, lasting: time_to_pull_in + @families[id].habits.loading / 2)
  true
}

// Drivers do as they're told until that has failed them, or taken too long. Then they take any
// space they pass.
fn Morning.would_take(self, id: CarId, space: Space) -> Bool {
  if not @lot.may_use(id, space) { return false }
  (family, facts) = (@families[id], spaces[space])
  if facts.is_accessible { return true }
  if family.habits.needs_accessible and @outlooks(true)[Int(facts.section)].free > 0 {
    return family.will_take_any
  }

  family.will_take_any or family.sent_to?.section == facts.section or family.sent_to is none
}
