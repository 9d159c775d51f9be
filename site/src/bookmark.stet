// Each Sunday's plan, and where the leader left off, in this browser.
import json { Json }
import storage
import widgets/toasts
import ./sim/journal { Journal }
import ./sim/rehearsal { Rehearsal, Step }
import ./sim/sundays { Sunday }

data Bookmark { sunday: Sunday = :ordinary, now: Int = 0, plans: Map<Text, List<Step>> = Map() }
Bookmark is Json

fn Bookmark.plan_for(self, sunday: Sunday) -> List<Step> { @plans.get(sunday.name) else [] }

fn Bookmark.mark(edit self, rehearsal: Rehearsal) {
  (@sunday, @now) = (rehearsal.morning.sunday, rehearsal.morning.now)
  @plans[@sunday.name] = rehearsal.steps
}

// Each tab keeps its own, and a new tab takes up the one that they share.
live this_tab = storage.slot("tab-plans", Bookmark {}, area: :session, shows_notice: false)
live shared = storage.slot("plans", Bookmark {}, shows_notice: false)

// The page saved these before it had plans.
live old_tab =
  storage.slot("tab-morning", Journal { sunday: :ordinary }, area: :session, shows_notice: false)

live old_shared = storage.slot("morning", Journal { sunday: :ordinary }, shows_notice: false)

var own = @this_tab.found else first_bookmark()

fn first_bookmark() -> Bookmark {
  var first = @shared.value
  if @shared.found is none and @old_shared.found is some(journal) { first.mark(journal.replay()) }
  if @old_tab.found is some(journal) { first.mark(journal.replay()) }
  first
}

pub fn load() -> Rehearsal {
  var rehearsal = Rehearsal(@own.sunday, plan_for(@own.sunday))
  rehearsal.play_until(@own.now)
  rehearsal
}

pub fn plan_for(sunday: Sunday) -> List<Step> { @own.plan_for(sunday) }

pub fn save(rehearsal: Rehearsal) {
  @own.mark(rehearsal)
  write()
}

pub fn replace_plan(sunday: Sunday, steps: [Step]) {
  @own.plans[sunday.name] = steps
  write()
}

// A tab shares only the plans that it has changed or is playing. Its copy of any other may be older
// than one that another tab has saved.
fn write() {
  (before, after) = (copy @this_tab.value, copy @own)
  @this_tab.set(after)
  @shared.change(it => {
    (it.sunday, it.now) = (after.sunday, after.now)
    for sunday in Sunday.all {
      steps = after.plan_for(sunday)
      is_being_played = sunday == after.sunday and after.now > 0
      if is_being_played or steps != before.plan_for(sunday) { it.plans[sunday.name] = steps }
    }
  })
}

live has_failed = @this_tab.has_failed or @shared.has_failed

// There's a save at every tick, so this speaks up only when they begin to fail.
task warn {
  run while @has_failed

  toasts.show("This morning couldn't be saved on this device.", kind: :warning)
}
