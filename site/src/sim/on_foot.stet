// What a family does between its seats and its car.
part of morning

// The children's classes end at 10:38, however long the sermon is.
const classes_end = 8 * minute

// The crosswalk that a family is on, if it's on one.
spec fn crossing(stage: Stage, place: Place) -> Section? {
  :parked(space) = place else return none
  match stage {
    :walking_out(steps) | :walking_in(steps) => footstep(space, steps).crosswalk()
    else => none
  }
}

// Drivers know that a crosswalk is busy because somebody took a step on it at this tick.
spec fn Morning.is_seen(self, id: CarId) -> Bool {
  require id < @families.size

  if crossing(@families[id].stage, @lot.cars[id].place) is some(section) {
    @crossed_at[Int(section)] == @now
  }
}

spec fn Morning.are_all_seen(self) -> Bool {
  every id in 0..@families.size { @is_seen(id) }
}

fn Morning.carry_on(edit self, id: CarId) {
  proved require id < @families.size
  claim @families.size == old @families.size and @is_seen(id)
  claim every other in 0..id {
    if old @is_seen(other) { @is_seen(other) }
  }

  claim every other in id + 1..@families.size {
    @families[other] == old @families[other] and @lot.cars[other] == old @lot.cars[other]
  }

  proof if @lot.cars[id].place is :parked(space) { ends_are_off_the_lanes(space) }
  match @families[id].stage {
    :worshipping => if @now >= @dismissal { @begin(id, :lingering, lasting: @time_to_chat(id)) }
    :lingering => @stop_lingering(id)
    :collecting_children => @begin(id, :walking_out(0))
    :walking_out(steps) => @walk_out(id, steps)
    :loading => {
      @families[id].ready_at = @now
      @begin(id, :ready)
    }
    :ready => @back_out(id)
    :backing_out => @families[id].stage = :driving_out
    :expected => @begin(id, :approaching(@choose_gate()), lasting: time_to_approach)
    :approaching(gate) => @join_line(id, gate)
    :unloading => @begin(id, :walking_in(walk_length(@space_of(id))))
    :walking_in(steps) => @walk_in(id, steps)
    :staying | :driving_out | :gone | :in_line | :hunting | :seated | :giving_up | :gave_up =>
      return
  }
}

// The later the service ends, the sooner people want their lunch.
fn Morning.time_to_chat(self, id: CarId) -> Int {
  @families[id].habits.chat * (12 - @overrun()) / 12
}

fn Morning.stop_lingering(edit self, id: CarId) {
  children = @families[id].habits.children
  if children == 0 { return @begin(id, :walking_out(0)) }
  wait_for_class = max(classes_end - @now, 0)
  @begin(id, :collecting_children, lasting: wait_for_class + minute + children * minute / 2)
}

fn Morning.walk_out(edit self, id: CarId, steps: Size) {
  proved require id < @families.size and @families[id].stage == :walking_out(steps)
  claim @is_seen(id)

  space = @space_of(id)
  if steps == walk_length(space) {
    @begin(id, :loading, lasting: @families[id].habits.loading)
  } else if @try_step(space, steps, steps + 1) {
    @begin(id, :walking_out(steps + 1))
  }
}

fn Morning.walk_in(edit self, id: CarId, steps: Size) {
  proved require id < @families.size and @families[id].stage == :walking_in(steps)
  claim @is_seen(id)

  if steps == 0 {
    @begin(id, :seated)
  } else if @try_step(@space_of(id), steps, steps - 1) {
    @begin(id, :walking_in(steps - 1))
  }
}

// Returns false if the step is off a curb, and has to wait.
fn Morning.try_step(edit self, space: Space, from: Size, to: Size) -> Bool {
  proved require (to - from).abs() == 1
  spec here = footstep(space, from).crosswalk()
  claim result or here is none
  claim if result and footstep(space, to).crosswalk() is some(section) {
    @crossed_at[Int(section)] == @now
      and (here == section or not is_anyone(@lot.cars, :driving(section.crosswalk_spot())))
  }

  proof crosswalks_are_apart(space, min(from, to), max(from, to))
  section = footstep(space, to).crosswalk() else return true
  is_on_curb = footstep(space, from).crosswalk() is none
  if is_on_curb and not @may_cross(section) { return false }
  @crossed_at[Int(section)] = @now
  true
}

// People cross as they come, unless a volunteer gathers them and takes them over together.
fn Morning.may_cross(self, section: Section) -> Bool {
  if @is_holding_walkers(section) { return false }
  @lot.is_spot_free(section.crosswalk_spot())
}

pub fn Morning.is_holding_walkers(self, section: Section) -> Bool {
  @is_staffed(:crosswalk(section)) and @now % 14 >= 2
}
