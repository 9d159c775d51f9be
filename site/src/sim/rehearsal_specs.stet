// What a rehearsal's claims are stated in. Nothing here runs on the page.
part of rehearsal

spec fn is_in_order(steps: [Step]) -> Bool {
  every later in 0..steps.size {
    every earlier in 0..later { steps[earlier].at <= steps[later].at }
  }
}

// The morning is just the one that the steps so far would have given by hand. Each was skipped just
// if the hand would have been refused then, and for that reason.
spec fn is_as_by_hand(morning: Morning, steps: [Step], fates: [Fate]) -> Bool {
  fates.size <= steps.size
    and identical(some(morning), by_hand(morning.sunday, steps[..fates.size], morning.now))
    and every i, fate in fates {
      by_hand(morning.sunday, steps[..i], steps[i].at) is some(then)
        and reason_for(fate) == then.problem_with(steps[i].order)
    }
}

// The morning at a tick, for a leader who has given these orders at their times.
spec fn by_hand(sunday: Sunday, given: [Step], now: Int) -> Morning? {
  decreases given.size + max(now, 0)

  if given.size > 0 and given[given.size - 1].at >= now {
    after_order(try by_hand(sunday, given[..given.size - 1], now), given[given.size - 1].order)
  } else if now > 0 {
    after_tick(try by_hand(sunday, given, now - 1))
  } else {
    at_the_start(sunday)
  }
}

// Only claims use these three. To a proof, their results are none if the simulation panics.
fn at_the_start(sunday: Sunday) -> Morning? { Morning(sunday) }

fn after_tick(before: Morning) -> Morning? {
  var morning = copy before
  morning.tick()
  morning
}

fn after_order(before: Morning, order: Order) -> Morning? {
  var morning = copy before
  morning.obey(order) catch _ { return morning }
  morning
}

spec fn reason_for(fate: Fate) -> Problem? {
  if fate is :skipped(problem) { problem } else { none }
}

// A step has gone in after those of its time or earlier, and the others are as they were.
spec fn is_added(before: [Step], after: [Step], step: Step) -> Bool {
  any index in 0..=before.size {
    after == before[..index] + [step] + before[index..]
      and every i, other in before { (i < index) == (other.at <= step.at) }
  }
}

spec fn without(steps: [Step], index: Size) -> [Step] {
  require index < steps.size

  steps[..index] + steps[index + 1..]
}

spec fn has_same_traffic(before: Morning, after: Morning) -> Bool {
  after.lot.cars == before.lot.cars
    and after.families == before.families
    and after.lines == before.lines
}

// The same places have cones and volunteers, each lane runs the same way, and the sermon ends
// alike.
spec fn has_same_setup(a: Morning, b: Morning) -> Bool {
  (pattern, other) = (a.lot.layout.pattern, b.lot.layout.pattern)
  (every gap: Gap { pattern.cones.has(gap) == other.cones.has(gap) })
    and (every post: Post { a.posts.has(post) == b.posts.has(post) })
    and (every lane: Lane {
      pattern.reversed.has(lane) == other.reversed.has(lane)
        and pattern.clearing.has(lane) == other.clearing.has(lane)
    })
    and a.dismissal == b.dismissal
}

// The clock hasn't moved. Once it has left 10:30, nor has any car or step that's past, and the
// morning only changes for a step that's due this very second.
spec fn keeps_the_past(before: Rehearsal, after: Rehearsal) -> Bool {
  past = before.fates.size
  after.morning.sunday == before.morning.sunday
    and after.morning.now == before.morning.now
    and if before.morning.now > 0 {
      past <= after.fates.size
        and after.steps[..past] == before.steps[..past]
        and has_same_traffic(before.morning, after.morning)
        and if after.fates.size == past { identical(after.morning, before.morning) }
    }
}

// With no change to the steps, each is skipped or not as the ending said, and 11:00 is as it said.
pub proof fn the_ending_comes_true(ending: Rehearsal, later: Rehearsal) {
  require ending.morning.now == half_hour
  require later.morning.sunday == ending.morning.sunday and later.steps == ending.steps
  claim every i, fate in later.fates { reason_for(fate) == reason_for(ending.fates[i]) }
  claim if later.morning.now == half_hour { identical(later.morning, ending.morning) }
}
