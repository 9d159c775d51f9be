// What a family does between its seats and its car.
part of morning

// The children's classes end at 10:38, however long the sermon is.
const classes_end = 8 * minute

fn Morning.carry_on(edit self, id: CarId) {
  match @families[id].stage {
    :worshipping => if @now >= @dismissal { @begin(id, :lingering, lasting: @time_to_chat(id)) }
    :lingering => @stop_lingering(id)
    :collecting_children => @begin(id, :walking_out(0))
    :walking_out(steps) => @walk_out(id, steps)
    :loading => {
      @families[id].ready_at = @now
      @begin(id, :ready)
    }
    :ready => @back_out(id)
    :backing_out => @families[id].stage = :driving_out
    :expected => @begin(id, :approaching(@choose_gate()), lasting: time_to_approach)
    :approaching(gate) => @join_line(id, gate)
    :unloading => @begin(id, :walking_in(walk_length(@space_of(id))))
    :walking_in(steps) => @walk_in(id, steps)
    :staying | :driving_out | :gone | :in_line | :hunting | :seated | :giving_up | :gave_up =>
      return
  }
}

// The later the service ends, the sooner people want their lunch.
fn Morning.time_to_chat(self, id: CarId) -> Int {
  @families[id].habits.chat * (12 - @overrun()) / 12
}

fn Morning.stop_lingering(edit self, id: CarId) {
  children = @families[id].habits.children
  if children == 0 { return @begin(id, :walking_out(0)) }
  wait_for_class = max(classes_end - @now, 0)
  @begin(id, :collecting_children, lasting: wait_for_class + minute + children * minute / 2)
}

fn Morning.walk_out(edit self, id: CarId, steps: Int) {
  space = @space_of(id)
  if steps == walk_length(space) {
    @begin(id, :loading, lasting: @families[id].habits.loading)
  } else if @try_step(space, steps, steps + 1) {
    @begin(id, :walking_out(steps + 1))
  }
}

fn Morning.walk_in(edit self, id: CarId, steps: Int) {
  if steps == 0 {
    @begin(id, :seated)
  } else if @try_step(@space_of(id), steps, steps - 1) {
    @begin(id, :walking_in(steps - 1))
  }
}

// Returns false if the step is off a curb, and has to wait.
fn Morning.try_step(edit self, space: Space, from: Int, to: Int) -> Bool {
  section = footstep(space, to).crosswalk() else return true
  is_on_curb = footstep(space, from).crosswalk() is none
  if is_on_curb and not @may_cross(section) { return false }
  @crossed_at[Int(section)] = @now
  true
}

// People cross as they come, unless a volunteer gathers them and takes them over together.
fn Morning.may_cross(self, section: Section) -> Bool {
  if @is_holding_walkers(section) { return false }
  @lot.is_spot_free(crosswalk_spots[Int(section)])
}

pub fn Morning.is_holding_walkers(self, section: Section) -> Bool {
  @is_staffed(:crosswalk(section)) and @now % 14 >= 2
}

const crosswalk_spots: List<Spot> = Section.all.map(section => grounds.spot_at(section.crosswalk()))
