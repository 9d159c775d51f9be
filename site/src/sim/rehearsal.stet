// A morning that's played to a timed plan. Every order in it is one of the plan's steps, so the
// Sunday, the steps and the time are all that's needed to play it again.
import json { Json }
import ./morning { Morning, Order, Problem }
import ./sundays { Sunday }
import ./ticks { half_hour, minute }

// The ticks at which an order can be given, and the whole minutes after 10:30 among them.
pub type Time = Int where 0 <= it < half_hour
pub type Minute = Int where 0 <= it < 30

pub const every_minute: List<Minute> = List.filled_by(30, time => Minute(time))

pub data Step { at: Time, order: Order }
Step is Json

// What became of a step. The last four are for a lane that was closed so that it could reverse.
pub type Fate =
  | skipped(Problem)
  | done
  | emptying
  | turned(at: Int)
  | dropped(at: Int)
  | called_off(at: Int)

pub type InThePast {}

pub type Rehearsal {
  pub readonly morning: Morning,
  pub readonly steps: List<Step> = [],

  // One for each step whose time has come.
  pub readonly fates: List<Fate> = [],
}

// The morning at 10:30, with that time's steps carried out.
pub fn Rehearsal.new(sunday: Sunday, steps: [Step] = []) -> Rehearsal {
  var rehearsal = Rehearsal { morning: Morning(sunday) }
  for step in steps { rehearsal.insert(step) }
  rehearsal
}

pub fn Rehearsal.tick(edit self) {
  @morning.tick()
  note_lanes(edit @fates, @steps, @morning, is_calling_off: false)
  catch_up(edit @morning, edit @fates, @steps)
}

pub fn Rehearsal.play_until(edit self, tick: Int) {
  while @morning.now < tick and not @morning.is_over() { @tick() }
}

// How things will stand at 11:00, if the plan isn't changed.
pub fn Rehearsal.ending(self) -> Rehearsal {
  var future = copy self
  future.play_until(half_hour)
  future
}

// An order by hand becomes a step, unless it's refused.
pub fn Rehearsal.give(edit self, order: Order) fails Problem {
  if @morning.problem_with(order) is some(problem) { fail problem }
  @insert(Step { at: @morning.now, order })
}

pub fn Rehearsal.is_open(self, time: Minute) -> Bool { time * minute >= @morning.now }

pub fn Rehearsal.add(edit self, time: Minute, order: Order) fails InThePast {
  if not @is_open(time) { fail InThePast {} }
  @insert(Step { at: time * minute, order })
}

// Until the clock has moved, even the steps that have been carried out can be changed.
pub fn Rehearsal.can_change(self, index: Size) -> Bool { index >= @fates.size or @morning.now == 0 }

pub fn Rehearsal.delete(edit self, index: Size) fails InThePast {
  require index < @steps.size

  if not @can_change(index) { fail InThePast {} }
  if index >= @fates.size {
    _ = @steps.remove(index)
  } else {
    self = Rehearsal(@morning.sunday, @steps[..index] + @steps[index + 1..])
  }
}

pub fn Rehearsal.retime(edit self, index: Size, time: Minute) fails InThePast {
  require index < @steps.size

  if not @is_open(time) { fail InThePast {} }
  step = Step { at: time * minute, order: @steps[index].order }
  @delete(index)
  @insert(step)
}

// A step goes after the others of its time, and is carried out at once if that time is now.
fn Rehearsal.insert(edit self, step: Step) {
  var index = @steps.size
  while index > 0 and @steps[index - 1].at > step.at { index -= 1 }
  @steps.insert(index, step)
  catch_up(edit @morning, edit @fates, @steps)
}

// Carries out the steps that are due.
fn catch_up(edit morning: Morning, edit fates: List<Fate>, steps: [Step]) {
  while fates.size < steps.size and steps[fates.size].at <= morning.now {
    order = steps[fates.size].order
    fates.push(carry_out(edit morning, order))
    note_lanes(edit fates, steps, morning, is_calling_off: order is :call_off(_))
  }
}

fn carry_out(edit morning: Morning, order: Order) -> Fate {
  morning.obey(order) catch problem { return :skipped(problem) }
  if order is :reverse(_, _) { :emptying } else { :done }
}

// This follows every tick and every order, since a lane that opens can be closed again at once.
fn note_lanes(edit fates: List<Fate>, steps: [Step], morning: Morning, is_calling_off: Bool) {
  plan = morning.lot.layout.plan
  for i in 0..fates.size {
    if fates[i] != :emptying { continue }
    :reverse(lane, wanted) = steps[i].order else panic("only a reversal empties a lane")
    if plan.clearing.has(lane) { continue }
    fates[i] = if plan.way(lane) == wanted {
      :turned(morning.now)
    } else if is_calling_off {
      :called_off(morning.now)
    } else {
      :dropped(morning.now)
    }
  }
}
