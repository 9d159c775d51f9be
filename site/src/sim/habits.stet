// What sets one family apart from another.
import random { Rng }
import ./sundays { Crowd }
import ./ticks { minute }

// Times are in ticks.
pub data Habits {
  needs_accessible: Bool,
  chat: Int,  // How long they linger after the service.
  children: Int,
  loading: Int,  // How long it takes to get everybody into the car, or out of it.
}

pub fn draw_habits(edit rng: Rng, crowd: Crowd) -> Habits {
  needs_accessible = rng.chance(0.06)
  children = if rng.chance(0.4) { rng.between(1, 3) } else { 0 }

  // Most families chat briefly, and a few stay until the lights go off.
  eagerness = rng.float()
  chat = (eagerness * eagerness * F64(crowd.longest_chat * minute)).to_int_clamped(0, 30 * minute)
  loading = rng.between(6, 14) + 6 * children + if needs_accessible { 15 } else { 0 }
  Habits { needs_accessible, chat: chat + rng.below(2 * minute), children, loading }
}

pub const last_arrival = 26 * minute

// When each family of the second service turns up, in order. They come faster as the hour nears.
pub fn draw_arrivals(edit rng: Rng, crowd: Crowd) -> List<Int> {
  first = crowd.first_arrival * minute
  span = F64(last_arrival - first)
  var times = List<Int>()
  for _ in 0..crowd.arriving {
    times.push(first + (span * rng.float().pow(0.65)).to_int_clamped(0, last_arrival))
  }

  times.sort()

  // Cars on the road keep their distance, so a line only forms when the lot holds one up.
  for i in reverse 1..times.size { times[i - 1] = min(times[i - 1], times[i] - 2) }
  times
}
