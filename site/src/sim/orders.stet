// What the team leader can do.
part of morning

pub const cone_supply = 6
pub const volunteer_count = 4

pub type Post = crosswalk(Section) | gate(Gate)
Post is Json

// The page lists them in this order.
pub const every_post: List<Post> =
  Gate.all.map(gate => Post.gate(gate)) + Section.all.map(section => Post.crosswalk(section))

pub type Overrun = Int where 0 <= it <= 10

// `from` is none for something that's fetched from the store, and `to` for something put back.
pub type Order =
  | move_cone(from: Gap?, to: Gap?)
  | move_volunteer(from: Post?, to: Post?)
  | reverse(Lane, wanted: Way)
  | call_off(Lane)
  | run_sermon_over(minutes: Overrun)

Order is Json

pub type Problem =
  | unsafe(Refusal)
  | none_left
  | place_is_taken
  | nothing_there
  | already_that_way
  | still_emptying
  | not_emptying
  | too_late

spec fn are_apart<T: Equal>(places: [T]) -> Bool {
  every later in 0..places.size {
    every earlier in 0..later { places[earlier] != places[later] }
  }
}

spec fn is_allowed(morning: Morning, order: Order) -> Bool {
  (cars, pattern) = (morning.lot.cars, morning.lot.layout.pattern)
  match order {
    :move_cone(from, to) => can_move(pattern.cones, from, to, cone_supply)
      and is_safe(cars, Pattern {
        ..pattern,
        cones: moved(pattern.cones, from, to, cone_supply) catch _ { never },
      })
    :move_volunteer(from, to) => can_move(morning.posts, from, to, volunteer_count)
    :reverse(lane, wanted) => not pattern.clearing.has(lane)
      and pattern.way(lane) != wanted
      and every car in cars { not is_trapped_by_reversing(car, pattern, lane) }
    :call_off(lane) => pattern.clearing.has(lane)
    :run_sermon_over(minutes) =>
      morning.now < morning.dismissal and morning.now < planned_dismissal + minutes * minute
  }
}

spec fn is_carried_out(before: Morning, after: Morning, order: Order) -> Bool {
  (was, pattern) = (before.lot.layout.pattern, after.lot.layout.pattern)
  match order {
    :move_cone(from, to) => has_moved(was.cones, pattern.cones, from, to)
      and identical(pattern, Pattern { ..was, cones: pattern.cones })
    :move_volunteer(from, to) =>
      has_moved(before.posts, after.posts, from, to) and identical(pattern, was)
    :reverse(lane, _) => identical(
      pattern,
      if before.has_emptied(lane) { was.closed(lane).turned(lane) } else { was.closed(lane) },
    )
    :call_off(lane) => identical(pattern, was.opened(lane))
    :run_sermon_over(minutes) =>
      after.dismissal == planned_dismissal + minutes * minute and identical(pattern, was)
  }
}

pub fn Morning.obey(edit self, order: Order) fails Problem {
  claim succeeds == (old @now < half_hour and is_allowed(old self, order))

  // An order that's refused changes nothing, and one that isn't is carried out.
  claim if fails { identical(self, old self) } else { is_carried_out(old self, self, order) }

  // Only the order for it moves a cone or a volunteer, or the sermon's end.
  claim order is :move_cone(_, _) or @lot.layout.pattern.cones == old @lot.layout.pattern.cones
  claim order is :move_volunteer(_, _) or @posts == old @posts
  claim order is :run_sermon_over(_) or @dismissal == old @dismissal

  // No order moves a car or the clock, or changes anybody's place in the line.
  claim keeps_the_line(old self, self) and @lines == old @lines
  claim @lot.cars == old @lot.cars and @families == old @families and @now == old @now

  if @is_over() { fail Problem.too_late }
  entrances = @entrances()
  match order {
    :move_cone(from, to) => @move_cone(from, to)
    :move_volunteer(from, to) => @posts = moved(@posts, from, to, volunteer_count)
    :reverse(lane, wanted) => {
      if @lot.layout.pattern.clearing.has(lane) { fail Problem.still_emptying }
      if @lot.layout.pattern.way(lane) == wanted { fail Problem.already_that_way }
      @reverse(lane)
    }
    :call_off(lane) => {
      if not @lot.layout.pattern.clearing.has(lane) { fail Problem.not_emptying }
      @lot.stop_reversing(lane)
      @follow_layout()
    }
    :run_sermon_over(minutes) => {
      dismissal = planned_dismissal + minutes * minute
      if @now >= min(@dismissal, dismissal) { fail Problem.too_late }
      @dismissal = dismissal
    }
  }

  @regroup_line(entrances)
}

// Why an order would be refused, if it would.
pub fn Morning.problem_with(self, order: Order) -> Problem? {
  claim (result is none) == (@now < half_hour and is_allowed(self, order))

  var trial = copy self
  trial.obey(order) catch problem { return problem }
  none
}

// There's something to pick up, and a free place to put it down.
spec fn can_move<T: Equal>(places: [T], from: T?, to: T?, supply: Int) -> Bool {
  (if from is some(place) { places.has(place) })
    and if to is some(place) {
      (to == from or not places.has(place)) and (from is not none or places.size < supply)
    }
}

// One thing has moved, and the others are where they were.
spec fn has_moved<T: Equal>(before: [T], after: [T], from: T?, to: T?) -> Bool {
  every place: T {
    after.has(place) == (to == place or (before.has(place) and from != place))
  }
}

// Moves one of a limited supply of things, no two of which can be in one place.
fn moved<T: Equal + Copy + Owned>(places: [T], from: T?, to: T?, supply: Int) -> List<T>
    fails Problem {
  proved require are_apart(places) and places.size <= supply
  claim succeeds == can_move(places, from, to, supply)
  claim if succeeds {
    are_apart(result) and result.size <= supply and has_moved(places, result, from, to)
  }

  var after = List<T>()
  after.extend(places)
  if from is some(place) {
    _ = after.remove(places.find(place) else fail Problem.nothing_there)
  }

  if to is some(place) {
    if after.has(place) { fail Problem.place_is_taken }
    if after.size >= supply { fail Problem.none_left }
    after.push(place)
  }

  after
}

fn Morning.move_cone(edit self, from: Gap?, to: Gap?) fails Problem {
  cones = moved(@lot.layout.pattern.cones, from, to, cone_supply)
  @lot.set_cones(cones) catch refusal { fail Problem.unsafe(refusal) }
  @follow_layout()
}

fn Morning.reverse(edit self, lane: Lane) fails Problem {
  @lot.start_reversing(lane) catch refusal { fail Problem.unsafe(refusal) }
  @follow_layout()
  @finish_reversal(lane)
}

// No car is driving in the lane, or is part of the way out of it.
spec fn Morning.has_emptied(self, lane: Lane) -> Bool {
  is_empty(@lot.cars, lane) and every id, family in @families {
    if family.moved_from is :driving(spot) and lanes[spot] == lane {
      @now - family.moved_at >= if @lot.cars[id].place is :parked(_) { time_to_pull_in } else { 1 }
    }
  }
}

// In the lot a move takes no time, so this adds the cars that are still on their way out of a lane.
pub fn Morning.cars_left_in(self, lane: Lane) -> Size {
  claim (result == 0) == @has_emptied(lane)

  var count = @lot.cars_in(lane)
  for id, family in @families {
    :driving(from) = family.moved_from else continue
    place = @lot.cars[id].place
    if lanes[from] != lane or (place is :driving(to) and lanes[to] == lane) { continue }
    time_to_move = if place is :parked(_) { time_to_pull_in } else { 1 }
    if @now < family.moved_at + time_to_move { count += 1 }
  }

  count
}

fn Morning.finish_reversals(edit self) {
  claim keeps_the_line(old self, self)
  claim every lane in @lot.layout.pattern.clearing { not @has_emptied(lane) }

  entrances = @entrances()
  clearing = copy @lot.layout.pattern.clearing
  for lane in clearing {
    invariant every other in @lot.layout.pattern.clearing {
      _rest.has(other) or not @has_emptied(other)
    }

    @finish_reversal(lane)
  }

  @regroup_line(entrances)
}

fn Morning.finish_reversal(edit self, lane: Lane) {
  // A lane that has emptied turns if that's safe, and otherwise opens again. Either makes the news.
  spec was = old @lot.layout.pattern
  claim if not was.clearing.has(lane) or not old @has_emptied(lane) {
    identical(self, old self)
  } else if is_safe(old @lot.cars, was.turned(lane)) {
    identical(@lot.layout.pattern, was.turned(lane))
      and @news == old @news + [Event.reversed(lane, was.way(lane).opposite())]
  } else {
    identical(@lot.layout.pattern, was.opened(lane))
      and @news == old @news + [Event.reversal_dropped(lane)]
  }

  if @cars_left_in(lane) > 0 { return }
  has_reversed = @lot.finish_reversing(lane) catch _ {
    @lot.stop_reversing(lane)
    @follow_layout()
    @news.push(:reversal_dropped(lane))
    return
  }

  if has_reversed {
    @follow_layout()
    @news.push(:reversed(lane, @lot.layout.pattern.way(lane)))
  }
}

fn Morning.follow_layout(edit self) { @directions = Directions(@lot.layout) }

// If an entrance has opened or closed, the cars on the road choose again, in the order that they
// came.
fn Morning.regroup_line(edit self, earlier_entrances: [Gate]) {
  claim identical(self, Morning { ..old self, line: @line })
  claim are_in_same_order(old @line, @line)
  claim if @entrances() == earlier_entrances { @line == old @line }

  if @entrances() == earlier_entrances { return }
  for waiting in replace(edit @line, []) {
    @line.push(Waiting { id: waiting.id, gate: @choose_gate() })
  }
}

// The order to make a lane run the other way.
pub fn Morning.reversal_of(self, lane: Lane) -> Order {
  :reverse(lane, @lot.layout.pattern.way(lane).opposite())
}

pub fn Morning.overrun(self) -> Int { (@dismissal - planned_dismissal) / minute }

pub fn Morning.is_staffed(self, post: Post) -> Bool { @posts.has(post) }
