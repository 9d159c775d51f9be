// The morning that's being played, its plan and its clock.
import widgets/dialog as dialogs
import widgets/toasts
import ./best
import ./rules/grounds { Lane }
import ./rules/lot { CarId }
import ./saving/saves
import ./sim/forecast { forecast }
import ./sim/morning as simulation { Order, Post }
import ./sim/rehearsal { Minute, Rehearsal, Step, every_minute }
import ./sim/sundays { Sunday }
import ./sim/ticks { seconds_per_tick }
import ./words

pub table Speed | times: Int {
  slow          | 4
  usual         | 10
  fast          | 30
}

pub var rehearsal = saves.load()
pub live morning = @rehearsal.morning

// How the morning will end. Only a change to the steps can alter that, so it isn't worked out at
// every tick.
pub var ending = @rehearsal.ending()
pub live outcome = forecast(@ending.morning)

pub var is_running = false
pub var speed = Speed.usual

// How much of the current tick has been shown.
pub var fraction = 0.0

pub live pattern = @morning.lot.layout.pattern

// The cars that the last refused order would have cut off.
pub var cut_off: List<CarId> = []

task keep_bookmark {
  restart on @morning.sunday, @morning.now, @rehearsal.steps

  saves.move_bookmark(@rehearsal)
}

pub type Dialog = sundays | report | help | new_step | retime(index: Size) | sheet
pub var dialog: Dialog? = none

pub fn open_dialog(chosen: Dialog) {
  @is_running = false
  @dialog = chosen
}

pub fn close_dialog() { @dialog = none }

// Goes to 10:30 on a Sunday, paused.
fn begin(sunday: Sunday, steps: List<Step>) {
  @rehearsal = Rehearsal(sunday, steps)
  (@is_running, @fraction) = (false, 0.0)
  follow_steps(from: 0)
  close_dialog()
}

pub fn choose_sunday(sunday: Sunday) { begin(sunday, saves.plan_for(sunday)) }

pub fn start_over() { begin(@morning.sunday, copy @rehearsal.steps) }

pub action clear_plan() {
  skip if running

  @is_running = false
  is_sure = await dialogs.confirm(
    "Clear the plan?",
    detail: "This Sunday's steps will be deleted, and the clock will go back to 10:30.",
    accept: "Clear",
    is_destructive: true,
  )
  if not is_sure { return }

  saves.replace_plan(@morning.sunday, [])
  begin(@morning.sunday, [])
}

pub action copy_plan(to: Sunday) {
  skip if running

  replaced = saves.steps_at_stake(to)
  if replaced > 0 {
    @is_running = false
    is_sure = await dialogs.confirm(
      "Replace that Sunday's plan?",
      detail: "{to.title} has {replaced.with_noun("step", "steps")} already.",
      accept: "Replace",
      is_destructive: true,
    )
    if not is_sure { return }
  }

  saves.replace_plan(to, @rehearsal.steps)
  toasts.show("{to.title} now has this plan.", kind: :success)
}

// Carries out an order and makes it a step, or says why it can't be.
pub fn give(order: Order) {
  // An order that's obeyed makes the last forecast stale.
  claim after Rehearsal.give_replacing_tries(_, _) returned _ { Rehearsal.ending called }

  earlier = copy @rehearsal.steps
  deleted = @rehearsal.give_replacing_tries(order) catch problem {
    toasts.show(words.refusal(order, problem), kind: :warning)
    if problem is :unsafe(:cuts_off(cars)) { point_out(cars) }
    return
  }

  for step in deleted {
    toasts.show(
      "Deleted: {words.step_name(step)}. It was skipped, and would now be carried out.",
      kind: :warning,
    )
  }

  // It may have replaced steps, but it never has one skipped.
  follow_steps(from: @rehearsal.fates.size)
  save_changes_to(earlier)
}

pub live first_open_minute = every_minute.first_where(time => @rehearsal.is_open(time))

pub fn add_step(time: Minute, order: Order) {
  claim after Rehearsal.add(_, _, _) returned _ { Rehearsal.ending called }

  (earlier, past) = (copy @rehearsal.steps, @rehearsal.fates.size)
  @rehearsal.add(time, order) catch _ { return refuse_the_past() }
  follow_steps(from: past)
  save_changes_to(earlier)
  close_dialog()
}

pub fn retime_step(index: Size, time: Minute) {
  claim after Rehearsal.retime(_, _, _) returned _ { Rehearsal.ending called }

  (earlier, past) = (copy @rehearsal.steps, min(index, @rehearsal.fates.size))
  @rehearsal.retime(index, time) catch _ { return refuse_the_past() }
  follow_steps(from: past)
  save_changes_to(earlier)
  close_dialog()
}

pub fn delete_step(index: Size) {
  claim after Rehearsal.delete(_, _) returned _ { Rehearsal.ending called }

  earlier = copy @rehearsal.steps
  @rehearsal.delete(index) catch _ { return refuse_the_past() }
  follow_steps(from: index)
  save_changes_to(earlier)
}

// An edit can leave the steps as they were, as when the last one is retimed to its own time. That
// mustn't replace a newer plan that another tab has saved.
fn save_changes_to(earlier: [Step]) {
  if @rehearsal.steps != earlier { saves.replace_plan(@morning.sunday, @rehearsal.steps) }
}

fn refuse_the_past() { toasts.show("That time has passed.", kind: :warning) }

// This comes after every change to the steps. None before `from` is newly skipped.
fn follow_steps(from: Size) {
  @ending = @rehearsal.ending()
  point_out([])
  announce_skipped(from)
}

fn announce_skipped(from: Size) {
  for i in from..@rehearsal.fates.size {
    :skipped(problem) = @rehearsal.fates[i] else continue
    step = @rehearsal.steps[i]
    reason = words.refusal(step.order, problem)
    toasts.show("Skipped: {words.step_name(step)}. {reason}", kind: :warning)
  }
}

action point_out(cars: List<CarId>) {
  restart if running

  @cut_off = cars
  await sleep(4s)
  @cut_off = []
}

pub fn toggle_reversal(lane: Lane) {
  give(if @pattern.clearing.has(lane) { :call_off(lane) } else { @morning.reversal_of(lane) })
}

// Takes a set of cones off a lane that has any, and otherwise puts one across the way in.
pub fn toggle_cones(lane: Lane) {
  gaps = lane.gaps()
  if gaps.first_where(gap => @pattern.cones.has(gap)) is some(gap) {
    return give(:move_cone(gap, none))
  }

  give(:move_cone(none, if @pattern.reversed.has(lane) { gaps.last() } else { gaps.first() }))
}

pub fn toggle_volunteer(post: Post) {
  give(
    if @morning.is_staffed(post) {
      :move_volunteer(post, none)
    } else {
      :move_volunteer(none, post)
    }
  )
}

pub fn toggle_clock() {
  if @morning.is_over() { open_dialog(:report) } else { @is_running = not @is_running }
}

pub fn set_speed(chosen: Speed) { @speed = chosen }

task run_clock {
  run while @is_running

  var last_frame = await Window.next_frame()
  while not @morning.is_over() {
    now = await Window.next_frame()

    // A hidden tab gets no frames, so a long gap counts as a short one.
    seconds = min(now - last_frame, 250.0) / 1000.0
    last_frame = now
    pass_time(seconds * F64(@speed.times) / F64(seconds_per_tick))
  }

  best.record(@morning.sunday, @outcome.stars(@morning.sunday))
  open_dialog(:report)
}

fn pass_time(ticks: F64) {
  (heard, past) = (@morning.news.size, @rehearsal.fates.size)
  var due = @fraction + ticks
  while due >= 1.0 {
    @rehearsal.tick()
    due -= 1.0
  }

  @fraction = due
  for event in @morning.news[heard..] { toasts.show(words.news(event)) }
  announce_skipped(from: past)
}
