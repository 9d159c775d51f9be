// A leader who gives orders at random, for tests of what has to hold whatever is ordered.
import random { Rng }
import ../rules/grounds { Lane }
import ./morning { Morning, Order, Overrun, every_post }

// Call this once a tick. It gives an order now and then, and returns whether one was obeyed.
pub fn meddle(edit morning: Morning, edit rng: Rng) -> ignorable Bool {
  if not rng.chance(0.05) { return false }
  morning.obey(draw_likely_order(morning, edit rng)) catch _ { return false }
  true
}

// Generated orders are mostly refused, so this leans toward ones that tend to be obeyed.
fn draw_likely_order(morning: Morning, edit rng: Rng) -> Order {
  lane = Lane.all[rng.below(Lane.all.size)]
  pattern = morning.lot.layout.pattern
  match rng.below(8) {
    0 | 1 => morning.reversal_of(lane)
    2 => :call_off(rng.choice(pattern.clearing.keys()) else lane)
    3 => :move_cone(none, rng.choice(lane.gaps()))
    4 => :move_cone(rng.choice(pattern.cones), lane.gaps().first())
    5 => :move_volunteer(none, rng.choice(every_post))
    6 => :move_volunteer(rng.choice(morning.posts), rng.choice(every_post))
    else => :run_sermon_over(Overrun(rng.below(11)))
  }
}
