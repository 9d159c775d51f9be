// Before the clock has moved, an order by hand takes the place of what was tried with the same
// thing.
import ../rules/grounds { Gap, Lane }
import ./morning { Morning, Order }
import ./rehearsal { Rehearsal }
import ./roster { Roster, Volunteer }

// What an order is about. A set of cones is known by the step that fetched it from the store.
type Thing = cones(step: Size) | volunteer(Volunteer) | lane(Lane) | sermon

// One of the 10:30 steps. `thing` is none if it moves nothing that's there.
data Trial { order: Order, thing: Thing?, is_skipped: Bool }

// The 10:30 orders, once the last of them has replaced the others for its thing. It's none if
// there's nothing to replace, or they couldn't then all be obeyed or skipped as they were.
pub fn settled(rehearsal: Rehearsal) -> List<Order>? {
  all = identify(rehearsal)
  thing = try all.last()?.thing
  trials = all.filter(trial => not (trial.is_skipped and trial.thing == thing))
  var proposed = merged(trials, thing)
  if proposed == all { return none }
  start = Morning(rehearsal.morning.sunday)
  if in_turn(start, proposed) is some(orders) { return orders }

  // Another's steps may pass through the place where this thing now stands, or rely on a lane as it
  // no longer runs, so those that could be in its way are merged too. The ones that would be left
  // with no step come last, since dropping a volunteer renumbers the rest. The skipped steps move
  // to the front, where nothing has been set up for them yet.
  rivals = Set.of(trials.filter_map(trial => trial.thing).filter(other => are_rivals(thing, other)))
  for may_drop in [false, true] {
    for rival in rivals {
      fewer = merged(proposed, rival)
      if may_drop or fewer.any(trial => trial.moves(rival)) { proposed = fewer }
    }

    if in_turn(start, proposed.sorted_by(trial => not trial.is_skipped)) is some(orders) {
      return orders
    }
  }

  // A step was skipped because of where this thing stood, and an order mustn't set off another. So
  // only what has been tried since then is replaced.
  since = (try trials.find_last_where(trial => trial.is_skipped)) + 1
  in_turn(start, trials[..since] + merged(trials[since..], thing))
}

table are_rivals(thing: Thing, other: Thing) -> Bool {
  :volunteer(_)         | :volunteer(_)         => true
  :cones(_) or :lane(_) | :cones(_) or :lane(_) => true
  _                     | _                     => false
}

// Follows each set of cones and each volunteer through the steps whose time has come.
fn identify(rehearsal: Rehearsal) -> List<Trial> {
  var (trials, sets, roster) = (List<Trial>(), Map<Gap, Size>(), Roster {})
  for i, fate in rehearsal.fates {
    (order, is_skipped) = (rehearsal.steps[i].order, fate is :skipped(_))
    thing: Thing? = match order {
      :reverse(lane, _) | :call_off(lane) => :lane(lane)
      :run_sermon_over(_) => :sermon
      :move_cone(none, none) | :move_volunteer(none, none) => none

      // A skipped step is about the piece that it would have moved, or put out a second time.
      :move_cone(some(gap), _) | :move_cone(none, some(gap)) if is_skipped =>
        sets.get(gap).map(set => Thing.cones(set))
      :move_volunteer(some(post), _) | :move_volunteer(none, some(post)) if is_skipped =>
        roster.who_is_at(post).map(number => Thing.volunteer(number))
      :move_cone(from, to) => {
        set = if from is some(gap) {
          sets.swap_remove(gap) else panic("no cones were there")
        } else {
          i
        }

        if to is some(gap) { sets[gap] = set }
        :cones(set)
      }
      :move_volunteer(from, to) => :volunteer(roster.move(from, to))
    }

    trials.push(Trial { order, thing, is_skipped })
  }

  trials
}

fn Trial.moves(self, thing: Thing) -> Bool { @thing == thing and not @is_skipped }

// One step, or none, does the work of all those that move a thing.
fn merged(trials: [Trial], thing: Thing) -> List<Trial> {
  claim result.count(trial => trial.moves(thing)) <= 1
  claim result.filter(trial => not trial.moves(thing))
    == trials.filter(trial => not trial.moves(thing))

  var rest = trials.filter(trial => not trial.moves(thing))
  first = trials.find_where(trial => trial.moves(thing)) else return rest
  last = trials.find_last_where(trial => trial.moves(thing)) else panic("there's a first")
  order = shortcut(trials[first].order, trials[last].order) else return rest

  // Volunteers are numbered as they're posted, so theirs goes where the first step was.
  index = if thing is :volunteer(_) { first } else { rest.size - (trials.size - 1 - last) }
  rest.insert(index, Trial { order, thing, is_skipped: false })
  rest
}

// The order that leaves a thing as a run of orders would, or none if it ends up as it began.
fn shortcut(first: Order, last: Order) -> Order? {
  match (first, last) {
    (:move_cone(from, _), :move_cone(_, to)) => if from == to { none } else { :move_cone(from, to) }
    (:move_volunteer(from, _), :move_volunteer(_, to)) => if from == to {
      none
    } else {
      :move_volunteer(from, to)
    }
    (:reverse(_, _), _) => if first == last { last } else { none }
    else => if last == :run_sermon_over(0) { none } else { last }
  }
}

// Puts the steps in an order in which each is obeyed or skipped as it was. A lane or a set of cones
// may have relied on a way out that a step now gone had opened, and then it waits for another.
fn in_turn(start: Morning, trials: List<Trial>) -> List<Order>? {
  var (morning, orders, waiting) = (copy start, List<Order>(), copy trials)
  while not waiting.is_empty() {
    var held = List<Trial>()
    for trial in waiting {
      if not held.any(earlier => trial.must_follow(earlier))
          and goes_as_before(edit morning, trial) {
        orders.push(trial.order)
      } else {
        held.push(trial)
      }
    }

    if held.size == waiting.size { return none }
    waiting = held
  }

  orders
}

// A thing's steps stay in order. So do all the volunteers', or their numbers would change.
fn Trial.must_follow(self, earlier: Trial) -> Bool {
  if @is_skipped or earlier.is_skipped { return false }
  @thing == earlier.thing
    or (@order is :move_volunteer(_, _) and earlier.order is :move_volunteer(_, _))
}

fn goes_as_before(edit morning: Morning, trial: Trial) -> Bool {
  if trial.is_skipped { return morning.problem_with(trial.order) is not none }
  morning.obey(trial.order) catch _ { return false }
  true
}
