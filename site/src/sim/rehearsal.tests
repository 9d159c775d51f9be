import random
import ../rules/grounds { Lane }
import ./forecast { forecast }
import ./plans { draw_clashing_order, draw_plan, outward_plan, step_at, turn }
import ./ticks { length }

fn Rehearsal.figures(self) -> Text {
  outcome = forecast(@ending().morning)
  "{length(outcome.time_on_road())} / {outcome.late} / {length(outcome.time_to_leave)}"
}

// The tick at so many minutes and seconds past ten.
fn tick_at(minutes: Int, seconds: Int) -> Int { (minutes - 30) * minute + seconds / 2 }

test "steps wait for their time, and the forecast includes them" {
  expect Rehearsal(:ordinary).figures() == "10 min 8 s / 0 / 2 min 12 s"
  rehearsal = Rehearsal(:ordinary, outward_plan())
  expect rehearsal.morning.posts.size == 3
    and rehearsal.morning.lot.layout.pattern.reversed.is_empty()
  expect rehearsal.figures() == "18 s / 0 / 1 min 2 s"

  easter = Rehearsal(:easter, outward_plan())
  expect easter.figures() == "30 s / 0 / 1 min 14 s"
  expect easter.ending().fates[5] == :turned(tick_at(40, 32))
}

test "of two steps that together would trap cars, the one that was added later is skipped" {
  cones = Order.move_cone(none, Lane.aisle_b.gaps().first())
  (orders, figures) = each(
    ([cones, turn(:aisle_b)], "9 min 26 s / 0 / 2 min 8 s"),
    ([turn(:aisle_b), cones], "11 min 28 s / 0 / 2 min 18 s"),
  )
  var rehearsal = Rehearsal(:ordinary)
  for order in orders { rehearsal.add(2, order) }
  expect rehearsal.ending().fates[1] is :skipped(:unsafe(:cuts_off(cars))) and cars.size == 24
  expect rehearsal.figures() == figures
}

test "a step that puts cones on the Main drive is skipped" {
  step = step_at(32, :move_cone(none, each(Lane.main_drive.gaps())))
  expect Rehearsal(:ordinary, [step]).ending().fates == [:skipped(:unsafe(:blocks_emergency_lane))]
}

test "a lane that doesn't turn was called off, would have trapped cars, or never emptied" {
  called_off = [step_at(45, turn(:aisle_c)), step_at(46, :call_off(:aisle_c))]
  expect Rehearsal(:ordinary, called_off).ending().fates == [:called_off(tick_at(46, 0)), :done]

  coned = [step_at(45, turn(:aisle_c)), step_at(45, :move_cone(none, Lane.aisle_c.gaps().first()))]
  expect Rehearsal(:ordinary, coned).ending().fates is [:dropped(_), :done]

  // This sermon keeps the lot busy to the end.
  late = [step_at(30, :run_sermon_over(10)), step_at(59, turn(:main_drive))]
  expect Rehearsal(:easter, late).ending().fates == [:done, :emptying]
}

test "a lane can turn and be sent back in the same second" {
  back = Step { at: tick_at(46, 44), order: :reverse(:aisle_c, :as_painted) }
  expect Rehearsal(:ordinary, [step_at(45, turn(:aisle_c)), back]).ending().fates
    == [:turned(back.at), :turned(back.at)]
}

test "a step can be added for this very second, but for no earlier one" {
  var rehearsal = Rehearsal(:ordinary)
  rehearsal.play_until(tick_at(46, 0))
  rehearsal.add(16, :move_volunteer(none, :gate(:main)))
  expect rehearsal.morning.is_staffed(:gate(:main))
  rehearsal.tick()
  expect rehearsal.add(16, :move_volunteer(none, :gate(:north))) fails InThePast {}
  expect rehearsal.steps.size == 1
}

test "retimed lanes turn later, at the seconds that are forecast" {
  var rehearsal = Rehearsal(:ordinary, outward_plan())
  for _ in 0..4 { rehearsal.retime(3, 15) }
  expect rehearsal.figures() == "2 min 12 s / 0 / 1 min 20 s"
  expect rehearsal.ending().fates[3..] == [6, 12, 24, 28].map(s => Fate.turned(tick_at(45, s)))
}

test "deleting a lane step doesn't change what another means" {
  var rehearsal = Rehearsal(:ordinary, [step_at(32, turn(:aisle_b)), step_at(40, turn(:aisle_b))])
  expect rehearsal.ending().fates[1] == :skipped(:already_that_way)
  expect rehearsal.figures() == "11 min 28 s / 0 / 2 min 18 s"
  rehearsal.delete(0)
  expect rehearsal.ending().fates == [:turned(tick_at(40, 0))]
  expect rehearsal.figures() == "10 min 32 s / 0 / 2 min 14 s"
}

test "the 10:30 steps can be changed until the clock has moved, and the lot follows" {
  var rehearsal = Rehearsal(:ordinary, outward_plan())
  rehearsal.delete(0)
  rehearsal.retime(0, 1)
  rehearsal.retime(2, 0)
  expect rehearsal.morning.posts == [:gate(:south)]
  expect rehearsal.morning.lot.layout.pattern.reversed.keys() == [:aisle_b]
  rehearsal.tick()
  expect rehearsal.delete(0) fails InThePast {}
  expect rehearsal.retime(0, 5) fails InThePast {}
  expect rehearsal.retime(2, 0) fails InThePast {}
}

// A slow model: a leader with a watch, who reads down the whole list at every tick, and learns what
// became of each lane from the news.
fn play_by_hand(sunday: Sunday, steps: [Step]) -> (Morning, List<Fate>) {
  var (morning, fates) = (Morning(sunday), List<Fate>())
  var (closed_by, heard) = (Map<Lane, Int>(), 0)
  loop {
    due = steps.filter(step => step.at == morning.now).map(step => some(step.order))
    for turn_to_act in [none] + due {
      if turn_to_act is some(order) {
        fates.push(:done)
        morning.obey(order) catch problem {
          fates[fates.size - 1] = :skipped(problem)
          continue
        }

        if order is :call_off(lane) { fates[closed_by[lane]] = :called_off(morning.now) }
        if order is :reverse(lane, _) {
          closed_by[lane] = fates.size - 1
          fates[fates.size - 1] = :emptying
        }
      }

      for event in morning.news[heard..] {
        match event {
          :reversed(lane, _) => fates[closed_by[lane]] = :turned(morning.now)
          :reversal_dropped(lane) => fates[closed_by[lane]] = :dropped(morning.now)
        }
      }

      heard = morning.news.size
    }

    if morning.is_over() { return (morning, fates) }
    morning.tick()
  }
}

test "a plan gives the morning that its orders would by hand" (sunday: Sunday, seed: u16) {
  set_time_limit(120s)
  var rng = random.new(seed)
  steps = draw_plan(edit rng)
  ending = Rehearsal(sunday, steps).ending()
  expect (ending.morning, ending.fates) == play_by_hand(sunday, steps)
}

test "a morning that's run by hand becomes a plan that plays it again" (sunday: Sunday, seed: u16) {
  set_time_limit(120s)
  var rng = random.new(seed)
  var (rehearsal, morning) = (Rehearsal(sunday), Morning(sunday))
  while not morning.is_over() {
    while rng.chance(0.1) {
      order = draw_clashing_order(edit rng)
      _ = rehearsal.give_replacing_tries(order) catch _ {}
      _ = morning.obey(order) catch _ {}
    }

    rehearsal.tick()
    morning.tick()
  }

  expect rehearsal.morning == morning and rehearsal.fates.all(fate => fate is not :skipped(_))
  expect Rehearsal(sunday, rehearsal.steps).ending() == rehearsal
}

// The model keeps the steps in the order that they were added or retimed.
test "however the plan is changed, the past stays, and the last forecast comes true" (
  sunday: Sunday,
  seed: u16,
) {
  set_time_limit(120s)
  var rng = random.new(seed)
  var added = draw_plan(edit rng)
  var rehearsal = Rehearsal(sunday, added)
  for _ in 0..rng.below(40) {
    if rng.chance(0.4) {
      rehearsal.play_until(rehearsal.morning.now + rng.below(3) * minute)
    }

    if rng.chance(0.1) { rehearsal.tick() }
    before = copy rehearsal
    change_at_random(edit rehearsal, edit added, edit rng) catch _ {
      expect rehearsal == before
      continue
    }

    expect rehearsal.steps == added.sorted_by(step => step.at)
    expect rehearsal.morning.lines == before.morning.lines
    if before.morning.now > 0 {
      expect rehearsal.steps[..before.fates.size] == before.steps[..before.fates.size]
    }
  }

  promised = rehearsal.ending()
  expect (promised.morning, promised.fates) == play_by_hand(sunday, added)
  while not rehearsal.morning.is_over() {
    rehearsal.tick()
    for i, fate in rehearsal.fates { expect fate == :emptying or fate == promised.fates[i] }
  }

  expect rehearsal == promised
}

fn change_at_random(edit rehearsal: Rehearsal, edit added: List<Step>, edit rng: random.Rng) {
  time =
    Minute(if rng.chance(0.3) { min(rehearsal.morning.now / minute, 29) } else { rng.below(30) })
  if added.is_empty() or rng.chance(0.3) {
    order = draw_clashing_order(edit rng)
    rehearsal.add(time, order)
    return added.push(Step { at: time * minute, order })
  }

  index = rng.below(added.size)
  in_model = List.filled_by(added.size, i => i).sorted_by(i => added[i].at)[index]
  if rng.chance(0.5) {
    rehearsal.delete(index)
  } else {
    rehearsal.retime(index, time)
    added.push(Step { ..added[in_model], at: time * minute })
  }

  _ = added.remove(in_model)
}
