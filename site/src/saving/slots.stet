// The browser's storage, as binders: one for each tab, and one that they all share. Only this file
// knows the forms in which this page and earlier ones have saved them.
import json { Json }
import storage
import ../sim/journal { Journal }
import ../sim/rehearsal { Step }
import ../sim/sundays { Sunday }
import ./binder { Binder, Bookmark }

// This leaves out the bookmark's steps, and takes them to be that Sunday's plan.
data SavedBinder { sunday: Sunday = :ordinary, now: Int = 0, plans: Map<Text, List<Step>> = Map() }
SavedBinder is Json

fn pack(binder: Binder) -> SavedBinder {
  bookmark = binder.opens_at()
  SavedBinder { sunday: bookmark.sunday, now: bookmark.now, plans: binder.plans }
}

// A plan that was written by hand is put in order of time, or no bookmark would ever match it.
fn unpack(saved: SavedBinder) -> Binder {
  var binder = Binder {}
  for name, plan in saved.plans { binder.plans[name] = plan.sorted_by(step => step.at) }
  steps = binder.plan_for(saved.sunday)
  binder.bookmark = Bookmark { sunday: saved.sunday, now: saved.now, steps }
  binder
}

live own_slot = storage.slot("tab-plans", SavedBinder {}, area: :session, shows_notice: false)
live plans_slot = storage.slot("plans", SavedBinder {}, shows_notice: false)

// The shared bookmark is saved at every tick, so it's kept apart from the plans. A browser has no
// lock on a slot, and a tab that's playing could otherwise write old plans back just as another
// saves a new one. Earlier pages had only the bookmark that's saved with the plans.
live bookmark_slot = storage.slot("place", Bookmark {}, shows_notice: false)

// Before it had plans, the page saved journals. Each is read only until a binder is saved in its
// place.
live own_journal =
  storage.slot("tab-morning", Journal { sunday: :ordinary }, area: :session, shows_notice: false)

live shared_journal = storage.slot("morning", Journal { sunday: :ordinary }, shows_notice: false)

fn with_journal(take binder: Binder, found: Journal?) -> Binder {
  journal = found else return binder
  bookmark = Bookmark.of(journal.replay())
  binder.set_plan(bookmark.sunday, bookmark.steps)
  Binder { ..binder, bookmark }
}

live plans_binder =
  @plans_slot.found.map(unpack) else with_journal(Binder {}, @shared_journal.found)

pub fn read_shared() -> Binder {
  Binder { plans: @plans_binder.plans, bookmark: @bookmark_slot.found else @plans_binder.bookmark }
}

// These two are asked at every tick, so they copy no steps.
pub live shared_sunday = @bookmark_slot.found?.sunday else @plans_binder.bookmark.sunday

pub fn has_shared_plan(bookmark: Bookmark) -> Bool {
  bookmark.steps == @plans_binder.plan_for(bookmark.sunday)
}

// It's none in a new tab.
pub fn read_own() -> Binder? {
  if @own_slot.found is some(saved) { return unpack(saved) }
  with_journal(read_shared(), try @own_journal.found)
}

pub fn write_own(binder: Binder) { @own_slot.set(pack(binder)) }

// The other Sundays' plans stay as they were last saved, by whichever tab. While the slot is empty,
// they're those that were read in its place.
pub fn share_plan(sunday: Sunday, steps: List<Step>) {
  last_read = copy @plans_binder
  @plans_slot.change(saved => {
    var binder = if saved.plans.is_empty() { copy last_read } else { unpack(saved) }
    binder.set_plan(sunday, steps)
    saved = pack(binder)
  })
}

// A slot keeps a change that it couldn't save, and tries it again along with the next.
pub fn retry_plans() {
  if @plans_slot.has_failed {
    @plans_slot.change(_ => {})
  }
}

pub fn share_bookmark(bookmark: Bookmark) { @bookmark_slot.set(bookmark) }

pub live has_failed = @own_slot.has_failed or @plans_slot.has_failed or @bookmark_slot.has_failed
