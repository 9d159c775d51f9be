// Going back to 10:30 with a Sunday's plan, and clearing or copying one, which ask first.
import widgets/dialog
import widgets/toasts
import ../console
import ../dialogs/modal
import ../playback
import ../saving/saves
import ../sim/rehearsal { Step }
import ../sim/sundays { Sunday }

// Goes to 10:30 on a Sunday, paused.
fn begin(sunday: Sunday, steps: List<Step>) {
  playback.reset()
  console.rehearse(sunday, steps)
  modal.close()
}

pub fn choose_sunday(sunday: Sunday) { begin(sunday, saves.plan_for(sunday)) }

pub fn start_over() { begin(console.morning.sunday, copy console.rehearsal.steps) }

pub action clear_plan() {
  skip if running

  playback.pause()
  is_sure = await dialog.confirm(
    "Clear the plan?",
    detail: "This Sunday's steps will be deleted, and the clock will go back to 10:30.",
    accept: "Clear",
    is_destructive: true,
  )
  if not is_sure { return }

  saves.replace_plan(console.morning.sunday, [])
  begin(console.morning.sunday, [])
}

pub action copy_plan(to: Sunday) {
  skip if running

  replaced = saves.steps_at_stake(to)
  if replaced > 0 {
    playback.pause()
    is_sure = await dialog.confirm(
      "Replace that Sunday's plan?",
      detail: "{to.title} has {replaced.with_noun("step", "steps")} already.",
      accept: "Replace",
      is_destructive: true,
    )
    if not is_sure { return }
  }

  saves.replace_plan(to, console.rehearsal.steps)
  toasts.show("{to.title} now has this plan.", kind: :success)
}
