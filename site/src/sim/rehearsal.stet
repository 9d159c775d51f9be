// A morning that's played to a timed plan. Every order in it is one of the plan's steps, so the
// Sunday, the steps and the time are all that's needed to play it again.
import json { Json }
import ../rules/grounds { Gap, Lane }
import ./morning { Morning, Order, Post, Problem }
import ./sundays { Sunday }
import ./ticks { half_hour, minute }
import ./trials { settled }

part rehearsal_specs

// The ticks at which an order can be given, and the whole minutes after 10:30 among them.
pub type Time = Int where 0 <= it < half_hour
pub type Minute = Int where 0 <= it < 30

pub const every_minute: List<Minute> = List.filled_by(30, time => Minute(time))

pub data Step { at: Time, order: Order }
Step is Json

// What became of a step. The last four are for a lane that was closed so that it could reverse.
pub type Fate =
  | skipped(Problem)
  | done
  | emptying
  | turned(at: Int)
  | dropped(at: Int)
  | called_off(at: Int)

pub type InThePast {}

pub type Rehearsal {
  pub readonly morning: Morning,
  pub readonly steps: List<Step> = [],

  // One for each step whose time has come.
  pub readonly fates: List<Fate> = [],
}
  // The steps are in order, and just those whose time has come have been tried.
  claim is_in_order(@steps) and 0 <= @morning.now <= half_hour and @fates.size <= @steps.size
  claim every i, step in @steps { (i < @fates.size) == (step.at <= @morning.now) }
  // A plan gives just the morning that its orders would by hand.
  claim is_as_by_hand(@morning, @steps, @fates)

// The morning at 10:30, with that time's steps carried out.
pub fn Rehearsal.new(sunday: Sunday, steps: [Step] = []) -> Rehearsal {
  claim result.morning.sunday == sunday and result.morning.now == 0
  claim if is_in_order(steps) { result.steps == steps }

  var rehearsal = Rehearsal { morning: Morning(sunday) }
  for step in steps { rehearsal.insert(step) }
  rehearsal
}

pub fn Rehearsal.tick(edit self) {
  claim @steps == old @steps and @morning.sunday == old @morning.sunday
  claim @morning.now == min(old @morning.now + 1, half_hour)

  @morning.tick()
  note_lanes(edit @fates, @steps, @morning, is_calling_off: false)
  catch_up(edit @morning, edit @fates, @steps)
}

pub fn Rehearsal.play_until(edit self, tick: Int) {
  while @morning.now < tick and not @morning.is_over() { @tick() }
}

// How things will stand at 11:00, if the plan isn't changed.
pub fn Rehearsal.ending(self) -> Rehearsal {
  claim result.steps == @steps and result.fates.size == @steps.size
  claim result.morning.sunday == @morning.sunday and result.morning.now == half_hour

  var future = copy self
  future.play_until(half_hour)
  future
}

// An order by hand becomes a step, unless it's refused. Until the clock has moved, it replaces the
// 10:30 steps for the same thing. A skipped one that this would set off is deleted, and returned.
pub fn Rehearsal.give_replacing_tries(edit self, order: Order) -> ignorable List<Step>
    fails Problem {
  claim succeeds == (old @morning.problem_with(order) is none)
  claim if fails { identical(self, old self) }
  claim if succeeds and @morning.now > 0 {
    is_added(old @steps, @steps, Step { at: @morning.now, order })
      and identical(some(@morning), after_order(old @morning, order))
      and result.is_empty()
  }

  // Whatever it replaces, the lot is set up just as this one order would leave it, and the steps to
  // come are as they were.
  claim if succeeds {
    after_order(old @morning, order) is some(wanted) and has_same_setup(wanted, @morning)
  }

  claim @steps[@fates.size..] == old @steps[old @fates.size..]
  claim keeps_the_past(old self, self)

  @give_keeping_tries(order)
  if @morning.now > 0 { return [] }
  settlement = settled(self) else return []
  @set_up_by(settlement.orders)
  at_half_past(settlement.set_off)
}

// Swaps the 10:30 steps for others that give the same setup.
fn Rehearsal.set_up_by(edit self, orders: [Order]) {
  proved require @morning.now == 0
  claim has_same_setup(old @morning, @morning) and keeps_the_past(old self, self)
  claim @steps[@fates.size..] == old @steps[old @fates.size..]

  shorter = Rehearsal(@morning.sunday, at_half_past(orders) + @steps[@fates.size..])
  if not is_set_up_alike(@morning, shorter.morning) { panic("replacing steps changed the setup") }
  self = shorter
}

fn at_half_past(orders: [Order]) -> List<Step> { orders.map(order => Step { at: 0, order }) }

fn is_set_up_alike(a: Morning, b: Morning) -> Bool {
  (pattern, other) = (a.lot.layout.pattern, b.lot.layout.pattern)
  pattern.reversed == other.reversed
    and pattern.clearing == other.clearing
    and Set.of(pattern.cones) == Set.of(other.cones)
    and Set.of(a.posts) == Set.of(b.posts)
    and a.dismissal == b.dismissal
}

// An order becomes a step of its own, unless it's refused. It replaces none, even at 10:30.
pub fn Rehearsal.give_keeping_tries(edit self, order: Order) fails Problem {
  claim succeeds == (old @morning.problem_with(order) is none)
  claim if succeeds {
    is_added(old @steps, @steps, Step { at: @morning.now, order })
      and identical(some(@morning), after_order(old @morning, order))
  } else {
    identical(self, old self)
  }

  claim keeps_the_past(old self, self)

  if @morning.problem_with(order) is some(problem) { fail problem }
  @insert(Step { at: @morning.now, order })
}

pub fn Rehearsal.is_open(self, time: Minute) -> Bool { time * minute >= @morning.now }

pub fn Rehearsal.add(edit self, time: Minute, order: Order) fails InThePast {
  claim fails == (time * minute < old @morning.now)
  claim if fails {
    identical(self, old self)
  } else {
    is_added(old @steps, @steps, Step { at: time * minute, order })
  }

  claim keeps_the_past(old self, self)

  if not @is_open(time) { fail InThePast {} }
  @insert(Step { at: time * minute, order })
}

// Until the clock has moved, even the steps that have been carried out can be changed.
pub fn Rehearsal.can_change(self, index: Size) -> Bool { index >= @fates.size or @morning.now == 0 }

pub fn Rehearsal.delete(edit self, index: Size) fails InThePast {
  require index < @steps.size
  claim fails == (old @morning.now > 0 and old @steps[index].at <= old @morning.now)
  claim if fails { identical(self, old self) } else { @steps == without(old @steps, index) }
  claim keeps_the_past(old self, self)

  if not @can_change(index) { fail InThePast {} }
  if index >= @fates.size {
    _ = @steps.remove(index)
  } else {
    self = Rehearsal(@morning.sunday, @steps[..index] + @steps[index + 1..])
  }
}

pub fn Rehearsal.retime(edit self, index: Size, time: Minute) fails InThePast {
  require index < @steps.size
  spec now = old @morning.now
  claim fails == (time * minute < now or (now > 0 and old @steps[index].at <= now))
  claim if fails {
    identical(self, old self)
  } else {
    is_added(without(old @steps, index), @steps, Step {
      at: time * minute,
      order: old @steps[index].order,
    })
  }

  claim keeps_the_past(old self, self)

  if not @is_open(time) { fail InThePast {} }
  step = Step { at: time * minute, order: @steps[index].order }
  @delete(index)
  @insert(step)
}

// A step goes after the others of its time, and is carried out at once if that time is now.
fn Rehearsal.insert(edit self, step: Step) {
  proved require step.at >= @morning.now
  claim is_added(old @steps, @steps, step) and keeps_the_past(old self, self)

  var index = @steps.size
  while index > 0 and @steps[index - 1].at > step.at { index -= 1 }
  @steps.insert(index, step)
  catch_up(edit @morning, edit @fates, @steps)
}

// Carries out the steps that are due.
fn catch_up(edit morning: Morning, edit fates: List<Fate>, steps: [Step]) {
  proved require is_in_order(steps) and is_as_by_hand(morning, steps, fates)
  proved require every i in fates.size..steps.size { steps[i].at >= morning.now }
  claim morning.sunday == old morning.sunday and morning.now == old morning.now
  claim is_as_by_hand(morning, steps, fates) and fates.size >= old fates.size
  claim every i in old fates.size..steps.size { (i < fates.size) == (steps[i].at == morning.now) }
  claim has_same_traffic(old morning, morning)
  claim if fates.size == old fates.size { identical(morning, old morning) }

  while fates.size < steps.size and steps[fates.size].at <= morning.now {
    invariant is_as_by_hand(morning, steps, fates)

    order = steps[fates.size].order

    // So `by_hand` takes this order next. Without these steps, the proof needs the longer search.
    prove steps[..fates.size + 1][..fates.size] == steps[..fates.size]
    prove steps[fates.size].at == morning.now
    fates.push(carry_out(edit morning, order))
    prove identical(some(morning), by_hand(morning.sunday, steps[..fates.size], morning.now))
    prove is_as_by_hand(morning, steps, fates)
    note_lanes(edit fates, steps, morning, is_calling_off: order is :call_off(_))
  }
}

fn carry_out(edit morning: Morning, order: Order) -> Fate {
  claim identical(some(morning), after_order(old morning, order))
  claim reason_for(result) == old morning.problem_with(order)

  morning.obey(order) catch problem { return :skipped(problem) }
  if order is :reverse(_, _) { :emptying } else { :done }
}

// This follows every tick and every order, since a lane that opens can be closed again at once.
fn note_lanes(edit fates: List<Fate>, steps: [Step], morning: Morning, is_calling_off: Bool) {
  claim fates.size == old fates.size
  claim every i, fate in old fates { reason_for(fates[i]) == reason_for(fate) }

  pattern = morning.lot.layout.pattern
  for i in 0..fates.size {
    if fates[i] != :emptying { continue }
    :reverse(lane, wanted) = steps[i].order else panic("only a reversal empties a lane")
    if pattern.clearing.has(lane) { continue }
    fates[i] = if pattern.way(lane) == wanted {
      :turned(morning.now)
    } else if is_calling_off {
      :called_off(morning.now)
    } else {
      :dropped(morning.now)
    }
  }
}
