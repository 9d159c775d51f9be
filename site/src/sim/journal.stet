// A morning as the page saved it before there were plans: the orders that had been given by hand.
import json { Json }
import ../rules/grounds { Gap, Lane }
import ./morning { Morning, Order, Overrun, Post }
import ./rehearsal { Rehearsal }
import ./sundays { Sunday }

// Here a reversal doesn't name its direction, which depends on the morning so far.
pub type SavedOrder =
  | move_cone(from: Gap?, to: Gap?)
  | move_volunteer(from: Post?, to: Post?)
  | reverse(Lane)
  | call_off(Lane)
  | run_sermon_over(minutes: Overrun)

SavedOrder is Json

fn SavedOrder.meaning_in(self, morning: Morning) -> Order {
  match self {
    :move_cone(from, to) => :move_cone(from, to)
    :move_volunteer(from, to) => :move_volunteer(from, to)
    :reverse(lane) => morning.reversal_of(lane)
    :call_off(lane) => :call_off(lane)
    :run_sermon_over(minutes) => :run_sermon_over(minutes)
  }
}

pub data Entry { at: Int, order: SavedOrder }
Entry is Json

pub data Journal { sunday: Sunday, entries: List<Entry> = [], now: Int = 0 }
Journal is Json

// Each order becomes a step. A journal from another version of the page may have one that's now
// refused, and the rest of the plan is still worth having.
pub fn Journal.replay(self) -> Rehearsal {
  var rehearsal = Rehearsal(@sunday)
  for entry in @entries {
    rehearsal.play_until(entry.at)
    rehearsal.give_keeping_tries(entry.order.meaning_in(rehearsal.morning)) catch _ { continue }
  }

  rehearsal.play_until(@now)
  rehearsal
}
