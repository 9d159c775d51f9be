// Where the leader left off, in this browser.
import storage
import widgets/toasts
import ./sim/journal { Journal }

// Each tab keeps its own morning, and a new tab takes up the one that was saved last.
live this_tab =
  storage.slot("tab-morning", Journal { sunday: :ordinary }, area: :session, shows_notice: false)

live latest = storage.slot("morning", Journal { sunday: :ordinary }, shows_notice: false)

pub fn load() -> Journal { @this_tab.found else @latest.value }

pub fn save(journal: Journal) {
  @this_tab.set(journal)
  @latest.set(journal)
}

live has_failed = @this_tab.has_failed or @latest.has_failed

// There's a save at every tick, so this speaks up only when they begin to fail.
task warn {
  run while @has_failed

  toasts.show("This morning couldn't be saved on this device.", kind: :warning)
}
