// The same orders always lead to the same morning, so they're all that's needed to play it again.
import json { Json }
import ./morning { Morning, Order }
import ./sundays { Sunday }

pub data Entry { at: Int, order: Order }
Entry is Json

pub data Journal { sunday: Sunday, entries: List<Entry> = [], now: Int = 0 }
Journal is Json

// A journal that another version of the page saved may have an order that's now refused. The rest
// of the plan is still worth having.
pub fn Journal.replay(self) -> Morning {
  var morning = Morning(@sunday)
  for entry in @entries {
    play_until(edit morning, entry.at)
    morning.obey(entry.order) catch _ { continue }
  }

  play_until(edit morning, @now)
  morning
}

fn play_until(edit morning: Morning, tick: Int) {
  while morning.now < tick and not morning.is_over() { morning.tick() }
}
