// What a tab opens with, and when it saves. It works from a binder of its own, and shares only what
// it changes, since the rest may be older than what another tab has saved.
import widgets/toasts
import ../sim/rehearsal { Rehearsal, Step }
import ../sim/sundays { Sunday }
import ./binder { Binder, Bookmark }
import ./slots

var own = first_binder()

// A tab that's reloaded has its own binder back, and a new one starts with the shared one.
fn first_binder() -> Binder {
  found = slots.read_own() else slots.read_shared()
  Binder { plans: found.plans, bookmark: found.opens_at() }
}

pub fn load() -> Rehearsal { @own.bookmark.replay() }

pub fn plan_for(sunday: Sunday) -> List<Step> { @own.plan_for(sunday) }

// A new plan for a Sunday replaces both this tab's and the shared one, which may be longer.
pub fn steps_at_stake(sunday: Sunday) -> Size {
  max(@own.plan_for(sunday).size, slots.read_shared().plan_for(sunday).size)
}

// Nothing else changes a shared plan.
pub fn replace_plan(sunday: Sunday, steps: List<Step>) {
  @own.set_plan(sunday, steps)
  slots.write_own(@own)
  slots.share_plan(sunday, steps)
}

pub fn move_bookmark(rehearsal: Rehearsal) {
  bookmark = Bookmark.of(rehearsal)

  // A tab that has only been opened or reloaded hasn't got anywhere.
  has_moved = bookmark != @own.bookmark
  @own.bookmark = bookmark
  slots.write_own(@own)
  slots.retry_plans()
  if has_moved and is_worth_sharing(@own.bookmark) { slots.share_bookmark(@own.bookmark) }
}

// A bookmark with an older plan can only tell a new tab which Sunday to open. So it mustn't
// displace one on that Sunday, whose time a new tab may be able to use.
fn is_worth_sharing(bookmark: Bookmark) -> Bool {
  bookmark.sunday != slots.shared_sunday or slots.has_shared_plan(bookmark)
}

// There's a save at every tick, so this speaks up only when they begin to fail.
task warn {
  run while slots.has_failed

  toasts.show("This morning couldn't be saved on this device.", kind: :warning)
}
