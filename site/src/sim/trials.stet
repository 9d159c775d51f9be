// Before the clock has moved, an order by hand takes the place of what was tried with the same
// thing.
import ../rules/grounds { Gap, Lane }
import ./morning { Morning, Order, Post }
import ./rehearsal { Fate, Rehearsal }
import ./roster { Roster, Volunteer }

// What an order is about. A set of cones is known by the step that fetched it from the store.
type Thing = cones(step: Size) | volunteer(Volunteer) | lane(Lane) | sermon

// A step that's skipped either found nothing to move, or was refused for some other reason.
type Outcome = obeyed | found_nothing | refused

table outcome_of(fate: Fate) -> Outcome {
  :skipped(:nothing_there) => :found_nothing
  :skipped(_)              => :refused
  else                     => :obeyed
}

// One of the 10:30 steps. `thing` is none if it moves nothing that's there.
data Trial { order: Order, thing: Thing?, outcome: Outcome = :obeyed }

// `set_off` has the skipped steps that had to go, since they would now be carried out.
pub data Settlement { orders: List<Order>, set_off: List<Order> }

// The 10:30 orders, once the last of them has replaced the others for its thing. It's none if
// there's nothing to replace. There are three attempts, and each changes more steps than the last.
pub fn settled(rehearsal: Rehearsal) -> Settlement? {
  all = identify(rehearsal)
  thing = try all.last()?.thing
  trials = all.filter(trial => trial.outcome == :obeyed or trial.thing != thing)

  // Merging this thing's own steps is nearly always enough.
  own_merged = merged(trials, thing)
  if own_merged == all { return none }
  start = Morning(rehearsal.morning.sunday)
  if attempt(start, own_merged) is some(settlement) { return settlement }

  // Another's steps may pass through the place where this thing now stands, or rely on a lane as it
  // no longer runs. So those that could be in its way are merged too, if that leaves them a step.
  rivals = rivals_of(thing, trials)
  staying = rivals.filter(rival => merged(own_merged, rival).any(trial => trial.moves(rival)))
  staying_merged = each_merged(own_merged, staying)
  if attempt(start, staying_merged) is some(settlement) { return settlement }

  // Those that are left with no step come last, since dropping a volunteer renumbers the rest. This
  // can't fail: of the lanes that are left to turn, the one nearest to a way out is always safe,
  // and once they've all turned, so are the cones.
  all_merged = each_merged(staying_merged, rivals)
  attempt(start, all_merged) else panic("one step for each thing didn't give the setup")
}

fn rivals_of(thing: Thing, trials: [Trial]) -> List<Thing> {
  Set.of(trials.filter_map(trial => trial.thing).filter(other => are_rivals(thing, other))).keys()
}

table are_rivals(thing: Thing, other: Thing) -> Bool {
  :volunteer(_)         | :volunteer(_)         => true
  :cones(_) or :lane(_) | :cones(_) or :lane(_) => true
  _                     | _                     => false
}

// Finds what each step whose time has come is about.
fn identify(rehearsal: Rehearsal) -> List<Trial> {
  var (trials, sets, roster) = (List<Trial>(), Map<Gap, Size>(), Roster {})
  for i, fate in rehearsal.fates {
    (order, outcome) = (rehearsal.steps[i].order, outcome_of(fate))
    thing: Thing? = match order {
      :reverse(lane, _) | :call_off(lane) => :lane(lane)
      :run_sermon_over(_) => :sermon
      :move_cone(from, to) => follow_cones(edit sets, from, to, outcome, i)
      :move_volunteer(from, to) => follow_volunteer(edit roster, from, to, outcome)
    }

    trials.push(Trial { order, thing, outcome })
  }

  trials
}

// `sets` has the set of cones that stands at each gap. A skipped step moves none, and is about the
// one that it would have moved, or put out a second time.
fn follow_cones(
  edit sets: Map<Gap, Size>,
  from: Gap?,
  to: Gap?,
  outcome: Outcome,
  step: Size,
) -> Thing? {
  named = from else try to
  if outcome != :obeyed { return :cones(try sets.get(named)) }
  set = if from is none { step } else { sets.swap_remove(named) else panic("no cones were there") }
  if to is some(gap) { sets[gap] = set }
  :cones(set)
}

// A skipped step is about the volunteer whom it would have moved, or posted a second time.
fn follow_volunteer(edit roster: Roster, from: Post?, to: Post?, outcome: Outcome) -> Thing? {
  named = from else try to
  if outcome != :obeyed { return :volunteer(try roster.who_is_at(named)) }
  :volunteer(roster.move(from, to))
}

fn Trial.moves(self, thing: Thing) -> Bool { @thing == thing and @outcome == :obeyed }

// One step, or none, does the work of all those that move a thing.
fn merged(trials: [Trial], thing: Thing) -> List<Trial> {
  claim result.count(trial => trial.moves(thing)) <= 1
  claim result.filter(trial => not trial.moves(thing))
    == trials.filter(trial => not trial.moves(thing))

  var rest = trials.filter(trial => not trial.moves(thing))
  first = trials.find_where(trial => trial.moves(thing)) else return rest
  last = trials.find_last_where(trial => trial.moves(thing)) else panic("there's a first")
  order = shortcut(trials[first].order, trials[last].order) else return rest

  // Volunteers are numbered as they're posted, so theirs goes where the first step was.
  index = if thing is :volunteer(_) { first } else { rest.size - (trials.size - 1 - last) }
  rest.insert(index, Trial { order, thing })
  rest
}

fn each_merged(take trials: List<Trial>, things: [Thing]) -> List<Trial> {
  for thing in things { trials = merged(trials, thing) }
  trials
}

// The order that leaves a thing as a run of orders would, or none if it ends up as it began.
fn shortcut(first: Order, last: Order) -> Order? {
  match (first, last) {
    (:move_cone(from, _), :move_cone(_, to)) => if from == to { none } else { :move_cone(from, to) }
    (:move_volunteer(from, _), :move_volunteer(_, to)) => if from == to {
      none
    } else {
      :move_volunteer(from, to)
    }
    (:reverse(_, _), _) => if first == last { last } else { none }
    else => if last == :run_sermon_over(0) { none } else { last }
  }
}

// It's none if a step that was obeyed can't be any longer. A skipped step that has no turn at which
// it would be refused is set off.
fn attempt(start: Morning, trials: List<Trial>) -> Settlement? {
  // No step is lost without a word, and none goes that had been carried out.
  claim if result is some(it) { it.orders.size + it.set_off.size == trials.size }
  claim if result is some(it) {
    every order in it.set_off {
      any trial in trials { trial.outcome != :obeyed and trial.order == order }
    }
  }

  (orders, left_over) = in_turn(start, trials)
  if left_over.any(trial => trial.outcome == :obeyed) { return none }
  Settlement { orders, set_off: left_over.map(trial => trial.order) }
}

// Puts the steps in an order in which each is obeyed or skipped as it was. It goes down those that
// are waiting again and again, and also returns any whose turn never comes.
fn in_turn(start: Morning, trials: List<Trial>) -> (List<Order>, List<Trial>) {
  claim result.0.size + result.1.size == trials.size and result.1.all(it => trials.has(it))

  var (morning, orders, waiting) = (copy start, List<Order>(), copy trials)
  while not waiting.is_empty() {
    invariant orders.size + waiting.size == trials.size and waiting.all(it => trials.has(it))

    var held = List<Trial>()
    for i, trial in waiting {
      invariant orders.size + held.size + waiting.size - i == trials.size
      invariant held.all(it => trials.has(it))

      match take_turn(edit morning, trial, held) {
        :now => orders.push(trial.order)
        :first => orders.insert(0, trial.order)
        :later => held.push(trial)
      }
    }

    is_stuck = held.size == waiting.size
    waiting = held
    if is_stuck { break }
  }

  (orders, waiting)
}

type Turn = now | first | later

// Says when a step goes, and carries it out if it's obeyed now. `held` are waiting above it.
fn take_turn(edit morning: Morning, trial: Trial, held: [Trial]) -> Turn {
  match trial.outcome {
    // A lane or a set of cones may have relied on a way out that a step now gone had opened, and
    // then it waits for another.
    :obeyed => {
      if held.any(earlier => trial.must_follow(earlier)) { return :later }
      morning.obey(trial.order) catch _ { return :later }
      :now
    }

    // It waits until it would be refused again.
    :refused => if morning.problem_with(trial.order) is none { :later } else { :now }

    // It isn't handed a piece that only got there later. At the start, nothing is out.
    :found_nothing => if morning.problem_with(trial.order) is none { :first } else { :now }
  }
}

// A thing's obeyed steps stay in order. So do all the volunteers', or their numbers would change.
fn Trial.must_follow(self, earlier: Trial) -> Bool {
  are_both_volunteers = @order is :move_volunteer(_, _) and earlier.order is :move_volunteer(_, _)
  earlier.outcome == :obeyed and (@thing == earlier.thing or are_both_volunteers)
}
