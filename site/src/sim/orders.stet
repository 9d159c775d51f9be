// What the team leader can do.
part of morning

pub const cone_supply = 6
pub const volunteer_count = 4

pub type Post = crosswalk(Section) | gate(Gate)
pub type Overrun = Int where 0 <= it <= 10

// `from` is none for something that's fetched from the store, and `to` for something put back.
pub type Order =
  | move_cone(from: Gap?, to: Gap?)
  | move_volunteer(from: Post?, to: Post?)
  | reverse(Lane)
  | call_off(Lane)
  | run_sermon_over(minutes: Overrun)

pub type Problem = unsafe(Refusal) | none_left | place_is_taken | nothing_there | too_late

// An order that's refused changes nothing.
pub fn Morning.obey(edit self, order: Order) fails Problem {
  if @is_over() { fail Problem.too_late }
  match order {
    :move_cone(from, to) => @move_cone(from, to)
    :move_volunteer(from, to) => @posts = moved(@posts, from, to, volunteer_count)
    :reverse(lane) => @reverse(lane)
    :call_off(lane) => {
      @lot.stop_reversing(lane)
      @follow_layout()
    }
    :run_sermon_over(minutes) => {
      dismissal = planned_dismissal + minutes * minute
      if @now >= min(@dismissal, dismissal) { fail Problem.too_late }
      @dismissal = dismissal
    }
  }
}

// Why an order would be refused, if it would.
pub fn Morning.problem_with(self, order: Order) -> Problem? {
  var trial = copy self
  trial.obey(order) catch problem { return problem }
  none
}

// Moves one of a limited supply of things, no two of which can be in one place.
fn moved<T: Equal + Copy + Owned>(places: [T], from: T?, to: T?, supply: Int) -> List<T>
    fails Problem {
  var after = List<T>()
  after.extend(places)
  if from is some(place) {
    _ = after.remove(places.find(place) else fail Problem.nothing_there)
  }

  if to is some(place) {
    if after.has(place) { fail Problem.place_is_taken }
    if after.size >= supply { fail Problem.none_left }
    after.push(place)
  }

  after
}

fn Morning.move_cone(edit self, from: Gap?, to: Gap?) fails Problem {
  cones = moved(@lot.layout.plan.cones, from, to, cone_supply)
  @lot.set_cones(cones) catch refusal { fail Problem.unsafe(refusal) }
  @follow_layout()
}

fn Morning.reverse(edit self, lane: Lane) fails Problem {
  @lot.start_reversing(lane) catch refusal { fail Problem.unsafe(refusal) }
  @follow_layout()
  @finish_reversals()
}

fn Morning.finish_reversals(edit self) {
  for lane in copy @lot.layout.plan.clearing {
    has_reversed = @lot.finish_reversing(lane) catch _ {
      @lot.stop_reversing(lane)
      @follow_layout()
      @news.push(:reversal_dropped(lane))
      continue
    }

    if has_reversed {
      @follow_layout()
      @news.push(:reversed(lane))
    }
  }
}

// After any change, the routes are worked out again, and the cars on the road look for a gate
// again.
fn Morning.follow_layout(edit self) {
  @directions = Directions(@lot.layout)
  for waiting in replace(edit @line, []) {
    @line.push(Waiting { id: waiting.id, gate: @choose_gate() })
  }
}

pub fn Morning.overrun(self) -> Int { (@dismissal - planned_dismissal) / minute }

pub fn Morning.is_staffed(self, post: Post) -> Bool { @posts.has(post) }
