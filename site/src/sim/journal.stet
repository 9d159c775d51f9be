// The same orders always lead to the same morning, so they're all that's needed to play it again.
import json { Json }
import ../rules/grounds { Gap, Lane }
import ./morning { Morning, Order, Overrun, Post }
import ./sundays { Sunday }

// Here a reversal doesn't name its direction, which depends on the morning so far.
pub type SavedOrder =
  | move_cone(from: Gap?, to: Gap?)
  | move_volunteer(from: Post?, to: Post?)
  | reverse(Lane)
  | call_off(Lane)
  | run_sermon_over(minutes: Overrun)

SavedOrder is Json

pub fn SavedOrder.of(order: Order) -> SavedOrder {
  match order {
    :move_cone(from, to) => :move_cone(from, to)
    :move_volunteer(from, to) => :move_volunteer(from, to)
    :reverse(lane, _) => :reverse(lane)
    :call_off(lane) => :call_off(lane)
    :run_sermon_over(minutes) => :run_sermon_over(minutes)
  }
}

fn SavedOrder.meaning_in(self, morning: Morning) -> Order {
  match self {
    :move_cone(from, to) => :move_cone(from, to)
    :move_volunteer(from, to) => :move_volunteer(from, to)
    :reverse(lane) => morning.reversal_of(lane)
    :call_off(lane) => :call_off(lane)
    :run_sermon_over(minutes) => :run_sermon_over(minutes)
  }
}

pub data Entry { at: Int, order: SavedOrder }
Entry is Json

pub data Journal { sunday: Sunday, entries: List<Entry> = [], now: Int = 0 }
Journal is Json

// A journal that another version of the page saved may have an order that's now refused. The rest
// of the plan is still worth having.
pub fn Journal.replay(self) -> Morning {
  var morning = Morning(@sunday)
  for entry in @entries {
    play_until(edit morning, entry.at)
    morning.obey(entry.order.meaning_in(morning)) catch _ { continue }
  }

  play_until(edit morning, @now)
  morning
}

fn play_until(edit morning: Morning, tick: Int) {
  while morning.now < tick and not morning.is_over() { morning.tick() }
}
