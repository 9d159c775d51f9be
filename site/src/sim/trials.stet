// Before the clock has moved, an order by hand takes the place of what was tried with the same
// thing.
import ../rules/grounds { Gap, Lane }
import ./morning { Morning, Order }
import ./rehearsal { Rehearsal }
import ./roster { Roster, Volunteer }

// What an order is about. A set of cones is known by the step that fetched it from the store.
type Thing = cones(step: Size) | volunteer(Volunteer) | lane(Lane) | sermon

// One of the 10:30 steps. `thing` is none if it moves nothing that's there.
data Trial { order: Order, thing: Thing?, is_skipped: Bool = false, found_nothing: Bool = false }

// `set_off` has the skipped steps that had to go, since they would now be carried out.
pub data Settlement { orders: List<Order>, set_off: List<Order> }

// The 10:30 orders, once the last of them has replaced the others for its thing. It's none if
// there's nothing to replace.
pub fn settled(rehearsal: Rehearsal) -> Settlement? {
  all = identify(rehearsal)
  thing = try all.last()?.thing
  trials = all.filter(trial => not (trial.is_skipped and trial.thing == thing))
  var proposed = merged(trials, thing)
  if proposed == all { return none }
  start = Morning(rehearsal.morning.sunday)
  if in_turn(start, proposed) is some(settlement) { return settlement }

  // Another's steps may pass through the place where this thing now stands, or rely on a lane as it
  // no longer runs, so those that could be in its way are merged too. The ones that would be left
  // with no step come last, since dropping a volunteer renumbers the rest.
  rivals = Set.of(trials.filter_map(trial => trial.thing).filter(other => are_rivals(thing, other)))
  for may_drop in [false, true] {
    for rival in rivals {
      fewer = merged(proposed, rival)
      if may_drop or fewer.any(trial => trial.moves(rival)) { proposed = fewer }
    }

    if in_turn(start, proposed) is some(settlement) { return settlement }
  }

  // Of the lanes that are left to turn, the one nearest to a way out is always safe, and once
  // they've all turned, so are the cones.
  panic("one step for each thing didn't give the setup")
}

table are_rivals(thing: Thing, other: Thing) -> Bool {
  :volunteer(_)         | :volunteer(_)         => true
  :cones(_) or :lane(_) | :cones(_) or :lane(_) => true
  _                     | _                     => false
}

// Follows each set of cones and each volunteer through the steps whose time has come.
fn identify(rehearsal: Rehearsal) -> List<Trial> {
  var (trials, sets, roster) = (List<Trial>(), Map<Gap, Size>(), Roster {})
  for i, fate in rehearsal.fates {
    (order, is_skipped) = (rehearsal.steps[i].order, fate is :skipped(_))
    thing: Thing? = match order {
      :reverse(lane, _) | :call_off(lane) => :lane(lane)
      :run_sermon_over(_) => :sermon
      :move_cone(none, none) | :move_volunteer(none, none) => none

      // A skipped step is about the piece that it would have moved, or put out a second time.
      :move_cone(some(gap), _) | :move_cone(none, some(gap)) if is_skipped =>
        sets.get(gap).map(set => Thing.cones(set))
      :move_volunteer(some(post), _) | :move_volunteer(none, some(post)) if is_skipped =>
        roster.who_is_at(post).map(number => Thing.volunteer(number))
      :move_cone(from, to) => {
        set = if from is some(gap) {
          sets.swap_remove(gap) else panic("no cones were there")
        } else {
          i
        }

        if to is some(gap) { sets[gap] = set }
        :cones(set)
      }
      :move_volunteer(from, to) => :volunteer(roster.move(from, to))
    }

    trials.push(Trial { order, thing, is_skipped, found_nothing: fate == :skipped(:nothing_there) })
  }

  trials
}

fn Trial.moves(self, thing: Thing) -> Bool { @thing == thing and not @is_skipped }

// One step, or none, does the work of all those that move a thing.
fn merged(trials: [Trial], thing: Thing) -> List<Trial> {
  claim result.count(trial => trial.moves(thing)) <= 1
  claim result.filter(trial => not trial.moves(thing))
    == trials.filter(trial => not trial.moves(thing))

  var rest = trials.filter(trial => not trial.moves(thing))
  first = trials.find_where(trial => trial.moves(thing)) else return rest
  last = trials.find_last_where(trial => trial.moves(thing)) else panic("there's a first")
  order = shortcut(trials[first].order, trials[last].order) else return rest

  // Volunteers are numbered as they're posted, so theirs goes where the first step was.
  index = if thing is :volunteer(_) { first } else { rest.size - (trials.size - 1 - last) }
  rest.insert(index, Trial { order, thing })
  rest
}

// The order that leaves a thing as a run of orders would, or none if it ends up as it began.
fn shortcut(first: Order, last: Order) -> Order? {
  match (first, last) {
    (:move_cone(from, _), :move_cone(_, to)) => if from == to { none } else { :move_cone(from, to) }
    (:move_volunteer(from, _), :move_volunteer(_, to)) => if from == to {
      none
    } else {
      :move_volunteer(from, to)
    }
    (:reverse(_, _), _) => if first == last { last } else { none }
    else => if last == :run_sermon_over(0) { none } else { last }
  }
}

// Puts the steps in an order in which each is obeyed or skipped as it was. A lane or a set of cones
// may have relied on a way out that a step now gone had opened, and then it waits for another. A
// skipped step waits in the same way, until it would be refused again.
fn in_turn(start: Morning, trials: List<Trial>) -> Settlement? {
  // No step is lost without a word, and none goes that had been carried out.
  claim if result is some(it) { it.orders.size + it.set_off.size == trials.size }
  claim if result is some(it) {
    every order in it.set_off {
      any trial in trials { trial.is_skipped and trial.order == order }
    }
  }

  var (morning, orders, waiting) = (copy start, List<Order>(), copy trials)
  while not waiting.is_empty() {
    invariant orders.size + waiting.size == trials.size and waiting.all(it => trials.has(it))

    var held = List<Trial>()
    for i, trial in waiting {
      invariant orders.size + held.size + waiting.size - i == trials.size
      invariant held.all(it => trials.has(it))

      if not held.any(earlier => trial.must_follow(earlier))
          and goes_as_before(edit morning, trial) {
        orders.push(trial.order)
      } else if trial.found_nothing {
        // It isn't handed a piece that only got there later. At the start, nothing is out.
        orders.insert(0, trial.order)
      } else {
        held.push(trial)
      }
    }

    is_stuck = held.size == waiting.size
    waiting = held
    if is_stuck { break }
  }

  if waiting.any(trial => not trial.is_skipped) { return none }
  Settlement { orders, set_off: waiting.map(trial => trial.order) }
}

// A thing's steps stay in order. So do all the volunteers', or their numbers would change.
fn Trial.must_follow(self, earlier: Trial) -> Bool {
  if @is_skipped or earlier.is_skipped { return false }
  @thing == earlier.thing
    or (@order is :move_volunteer(_, _) and earlier.order is :move_volunteer(_, _))
}

fn goes_as_before(edit morning: Morning, trial: Trial) -> Bool {
  if trial.is_skipped { return morning.problem_with(trial.order) is not none }
  morning.obey(trial.order) catch _ { return false }
  true
}
