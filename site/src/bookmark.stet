// Each Sunday's plan, and where the leader left off, in this browser.
import json { Json }
import storage
import widgets/toasts
import ./sim/journal { Journal }
import ./sim/rehearsal { Rehearsal, Step }
import ./sim/sundays { Sunday }

data Bookmark { sunday: Sunday = :ordinary, now: Int = 0, plans: Map<Text, List<Step>> = Map() }
Bookmark is Json

fn Bookmark.plan_for(self, sunday: Sunday) -> List<Step> { @plans.get(sunday.name) else [] }

fn Bookmark.mark(edit self, rehearsal: Rehearsal) {
  (@sunday, @now) = (rehearsal.morning.sunday, rehearsal.morning.now)
  @plans[@sunday.name] = rehearsal.steps
}

// How far a tab has got, and with which steps.
data Place { sunday: Sunday = :ordinary, now: Int = 0, steps: List<Step> = [] }
Place is Json

fn Bookmark.place(self) -> Place {
  Place { sunday: @sunday, now: @now, steps: @plan_for(@sunday) }
}

// A time only counts with the plan that it was reached with.
fn Bookmark.go_to(edit self, place: Place) {
  claim identical(@plans, old @plans) and @sunday == place.sunday
  claim @now == if place.steps == @plan_for(@sunday) { place.now } else { 0 }

  @sunday = place.sunday
  @now = if place.steps == @plan_for(@sunday) { place.now } else { 0 }
}

// Each tab keeps its own, and a new tab takes up the one that they share.
live this_tab = storage.slot("tab-plans", Bookmark {}, area: :session, shows_notice: false)
live shared = storage.slot("plans", Bookmark {}, shows_notice: false)

// This is saved at every tick, so it's kept apart from the plans. A browser has no lock on a slot,
// and a tab that's playing could otherwise write old plans back just as another saves a new one.
live last_place = storage.slot("place", Place {}, shows_notice: false)

// The page saved these before it had plans.
live old_tab =
  storage.slot("tab-morning", Journal { sunday: :ordinary }, area: :session, shows_notice: false)

live old_shared = storage.slot("morning", Journal { sunday: :ordinary }, shows_notice: false)

live saved = @shared.found else from_journal(@old_shared.found)

fn from_journal(found: Journal?) -> Bookmark {
  var bookmark = Bookmark {}
  if found is some(journal) { bookmark.mark(journal.replay()) }
  bookmark
}

var own = @this_tab.found else first_bookmark()
var own_place = @own.place()

fn first_bookmark() -> Bookmark {
  var first = copy @saved
  if @last_place.found is some(place) { first.go_to(place) }
  if @old_tab.found is some(journal) { first.mark(journal.replay()) }
  first
}

pub fn load() -> Rehearsal {
  var rehearsal = Rehearsal(@own.sunday, plan_for(@own.sunday))
  rehearsal.play_until(@own.now)
  rehearsal
}

pub fn plan_for(sunday: Sunday) -> List<Step> { @own.plan_for(sunday) }

// A new plan for a Sunday replaces both this tab's and the one that's saved, which may be longer.
pub fn steps_at_stake(sunday: Sunday) -> Size {
  max(@own.plan_for(sunday).size, @saved.plan_for(sunday).size)
}

// A tab shares a plan only as it changes it. At any other time, its copy may be older than one that
// another tab has saved.
pub fn save(rehearsal: Rehearsal) {
  sunday = rehearsal.morning.sunday
  if rehearsal.steps != plan_for(sunday) {
    replace_plan(sunday, rehearsal.steps)
  } else if @shared.has_failed {
    // This tries again to save the last change.
    @shared.change(_ => {})
  }

  @own.mark(rehearsal)
  @this_tab.set(@own)
  share_place(@own.place())
}

fn share_place(place: Place) {
  // A tab that has only been opened or reloaded hasn't got anywhere.
  if place == @own_place { return }
  @own_place = place

  // Nor does a time with an older plan displace one that new tabs can use.
  is_outdated = place.steps != @saved.plan_for(place.sunday)
  if is_outdated and place.sunday == (@last_place.found?.sunday else @saved.sunday) { return }
  @last_place.set(place)
}

pub fn replace_plan(sunday: Sunday, steps: List<Step>) {
  @own.plans[sunday.name] = steps
  @this_tab.set(@own)
  earlier = copy @saved
  @shared.change(it => {
    // The first plan to be saved brings along the one from a journal.
    if it.plans.is_empty() { it = copy earlier }
    place = it.place()
    it.plans[sunday.name] = steps
    it.go_to(place)
  })
}

live has_failed = @this_tab.has_failed or @shared.has_failed or @last_place.has_failed

// There's a save at every tick, so this speaks up only when they begin to fail.
task warn {
  run while @has_failed

  toasts.show("This morning couldn't be saved on this device.", kind: :warning)
}
