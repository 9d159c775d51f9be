// The morning that's being played, its plan and its forecast. Only this file can change them.
import ./notices
import ./saving/saves
import ./sim/forecast { forecast }
import ./sim/morning as simulation { Order }
import ./sim/rehearsal { Minute, Rehearsal, Step, every_minute }
import ./sim/sundays { Sunday }

pub var rehearsal = saves.load()
pub live morning = @rehearsal.morning
pub live pattern = @morning.lot.layout.pattern
pub live first_open_minute = every_minute.first_where(time => @rehearsal.is_open(time))

// How the morning will end. Only a change to the steps can alter that, so it isn't worked out at
// every tick.
pub var ending = @rehearsal.ending()
pub live outcome = forecast(@ending.morning)

task keep_bookmark {
  restart on @morning.sunday, @morning.now, @rehearsal.steps

  saves.move_bookmark(@rehearsal)
}

// Goes to 10:30 on a Sunday, and tries that time's steps.
pub fn rehearse(sunday: Sunday, steps: List<Step>) {
  @rehearsal = Rehearsal(sunday, steps)
  follow_steps()
  notices.announce_skipped(@rehearsal, from: 0)
}

pub fn play(ticks: Int) {
  (heard, past) = (@morning.news.size, @rehearsal.fates.size)
  for _ in 0..ticks { @rehearsal.tick() }
  notices.announce_news(@morning.news[heard..])
  notices.announce_skipped(@rehearsal, from: past)
}

// Carries out an order and makes it a step, or says why it can't be. It may replace other steps,
// but it never has one skipped.
pub fn give(order: Order) {
  earlier = copy @rehearsal.steps
  deleted = apply_order(order) catch problem { return notices.refuse(order, problem) }
  notices.announce_deleted(deleted)
  save_changes_to(earlier)
}

fn apply_order(order: Order) -> List<Step> {
  // An order that's obeyed makes the last forecast stale.
  claim after Rehearsal.give_replacing_tries(_, _) returned _ { Rehearsal.ending called }

  deleted = @rehearsal.give_replacing_tries(order)
  follow_steps()
  deleted
}

pub type Edit = add(Minute, Order) | retime(index: Size, Minute) | delete(index: Size)

// Returns false, and says why, if the edit would touch the past.
pub fn edit_plan(change: Edit) -> ignorable Bool {
  (earlier, past) = (copy @rehearsal.steps, @rehearsal.fates.size)
  apply_edit(change) catch _ {
    notices.refuse_the_past()
    return false
  }

  notices.announce_skipped(@rehearsal, from: change.first_to_try(past))
  save_changes_to(earlier)
  true
}

fn apply_edit(change: Edit) {
  claim after Rehearsal.add(_, _, _) returned _ { Rehearsal.ending called }
  claim after Rehearsal.retime(_, _, _) returned _ { Rehearsal.ending called }
  claim after Rehearsal.delete(_, _) returned _ { Rehearsal.ending called }

  match change {
    :add(time, order) => @rehearsal.add(time, order)
    :retime(index, time) => @rehearsal.retime(index, time)
    :delete(index) => @rehearsal.delete(index)
  }

  follow_steps()
}

// A step that's put at this very second goes below the `past` ones, and is tried at once. Taking a
// past one out of its place, as can be done at 10:30, has those below it tried again.
fn Edit.first_to_try(self, past: Size) -> Size {
  match self {
    :add(_, _) => past
    :retime(index, _) | :delete(index) => min(index, past)
  }
}

// This comes after every change to the steps.
fn follow_steps() {
  @ending = @rehearsal.ending()
  notices.point_out([])
}

// The steps may be as they were, as when the last one is retimed to its own time. That mustn't
// replace a newer plan that another tab has saved.
fn save_changes_to(earlier: [Step]) {
  if @rehearsal.steps != earlier { saves.replace_plan(@morning.sunday, @rehearsal.steps) }
}
