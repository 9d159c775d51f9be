// What the leader is told of their orders and steps.
import widgets/toasts
import ./rules/lot { CarId }
import ./sim/morning { Event, Order, Problem }
import ./sim/rehearsal { Rehearsal, Step }
import ./words

// The cars that the last refused order would have cut off.
pub var cut_off: List<CarId> = []

pub action point_out(cars: List<CarId>) {
  restart if running

  @cut_off = cars
  await sleep(4s)
  @cut_off = []
}

pub fn refuse(order: Order, problem: Problem) {
  toasts.show(words.refusal(order, problem), kind: :warning)
  if problem is :unsafe(:cuts_off(cars)) { point_out(cars) }
}

pub fn refuse_the_past() { toasts.show("That time has passed.", kind: :warning) }

pub fn announce_news(events: [Event]) {
  for event in events { toasts.show(words.news(event)) }
}

pub fn announce_deleted(steps: [Step]) {
  for step in steps {
    toasts.show(
      "Deleted: {words.step_name(step)}. It was skipped, and would now be carried out.",
      kind: :warning,
    )
  }
}

// `from` is the first step that has just been tried. Those above it have had their notices.
pub fn announce_skipped(rehearsal: Rehearsal, from: Size) {
  for i in from..rehearsal.fates.size {
    :skipped(problem) = rehearsal.fates[i] else continue
    step = rehearsal.steps[i]
    reason = words.refusal(step.order, problem)
    toasts.show("Skipped: {words.step_name(step)}. {reason}", kind: :warning)
  }
}
