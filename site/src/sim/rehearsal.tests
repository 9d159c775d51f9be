import random
import ../rules/grounds { Lane }
import ./forecast { forecast }
import ./plans { draw_order, draw_plan, outward_plan, step_at, turn }
import ./ticks { length }

fn Rehearsal.figures(self) -> Text {
  outcome = forecast(@ending().morning)
  "{length(outcome.time_on_road())} / {outcome.late} / {length(outcome.time_to_leave)}"
}

// The tick at so many minutes and seconds past ten.
fn tick_at(minutes: Int, seconds: Int) -> Int { (minutes - 30) * minute + seconds / 2 }

test "steps wait for their time, and the forecast includes them" {
  expect Rehearsal(:ordinary).figures() == "10 min 8 s / 0 / 2 min 12 s"
  rehearsal = Rehearsal(:ordinary, outward_plan())
  expect rehearsal.morning.posts.size == 3 and rehearsal.morning.lot.layout.plan.reversed.is_empty()
  expect rehearsal.figures() == "18 s / 0 / 1 min 2 s"

  easter = Rehearsal(:easter, outward_plan())
  expect easter.figures() == "30 s / 0 / 1 min 14 s"
  expect easter.ending().fates[5] == :turned(tick_at(40, 32))
}

test "of two steps that together would trap cars, the one that was added later is skipped" {
  cones = Order.move_cone(none, Lane.aisle_b.gaps().first())
  (orders, figures) = each(
    ([cones, turn(:aisle_b)], "9 min 26 s / 0 / 2 min 8 s"),
    ([turn(:aisle_b), cones], "11 min 28 s / 0 / 2 min 18 s"),
  )
  var rehearsal = Rehearsal(:ordinary)
  for order in orders { rehearsal.add(2, order) }
  expect rehearsal.ending().fates[1] is :skipped(:unsafe(:cuts_off(cars))) and cars.size == 24
  expect rehearsal.figures() == figures
}

test "a step that puts cones on the Main drive is skipped" {
  step = step_at(32, :move_cone(none, each(Lane.main_drive.gaps())))
  expect Rehearsal(:ordinary, [step]).ending().fates == [:skipped(:unsafe(:blocks_emergency_lane))]
}

test "a lane that doesn't turn was called off, would have trapped cars, or never emptied" {
  called_off = [step_at(45, turn(:aisle_c)), step_at(46, :call_off(:aisle_c))]
  expect Rehearsal(:ordinary, called_off).ending().fates == [:called_off(tick_at(46, 0)), :done]

  coned = [step_at(45, turn(:aisle_c)), step_at(45, :move_cone(none, Lane.aisle_c.gaps().first()))]
  expect Rehearsal(:ordinary, coned).ending().fates is [:dropped(_), :done]

  // This sermon keeps the lot busy to the end.
  late = [step_at(30, :run_sermon_over(10)), step_at(59, turn(:main_drive))]
  expect Rehearsal(:easter, late).ending().fates == [:done, :emptying]
}

test "a lane can turn and be sent back in the same second" {
  back = Step { at: tick_at(46, 44), order: :reverse(:aisle_c, :as_painted) }
  expect Rehearsal(:ordinary, [step_at(45, turn(:aisle_c)), back]).ending().fates
    == [:turned(back.at), :turned(back.at)]
}

test "a step can be added for this very second, but for no earlier one" {
  var rehearsal = Rehearsal(:ordinary)
  rehearsal.play_until(tick_at(46, 0))
  rehearsal.add(16, :move_volunteer(none, :gate(:main)))
  expect rehearsal.morning.is_staffed(:gate(:main))
  rehearsal.tick()
  expect rehearsal.add(16, :move_volunteer(none, :gate(:north))) fails InThePast {}
  expect rehearsal.steps.size == 1
}

// A slow model: a leader with a watch, who reads down the whole list at every tick, and learns what
// became of each lane from the news.
fn play_by_hand(sunday: Sunday, steps: [Step]) -> (Morning, List<Fate>) {
  var (morning, fates) = (Morning(sunday), List<Fate>())
  var (closed_by, heard) = (Map<Lane, Int>(), 0)
  loop {
    due = steps.filter(step => step.at == morning.now).map(step => some(step.order))
    for turn_to_act in [none] + due {
      if turn_to_act is some(order) {
        fates.push(:done)
        morning.obey(order) catch problem {
          fates[fates.size - 1] = :skipped(problem)
          continue
        }

        if order is :call_off(lane) { fates[closed_by[lane]] = :called_off(morning.now) }
        if order is :reverse(lane, _) {
          closed_by[lane] = fates.size - 1
          fates[fates.size - 1] = :emptying
        }
      }

      for event in morning.news[heard..] {
        match event {
          :reversed(lane, _) => fates[closed_by[lane]] = :turned(morning.now)
          :reversal_dropped(lane) => fates[closed_by[lane]] = :dropped(morning.now)
        }
      }

      heard = morning.news.size
    }

    if morning.is_over() { return (morning, fates) }
    morning.tick()
  }
}

test "a plan gives the morning that its orders would by hand" (sunday: Sunday, seed: u16) {
  set_time_limit(120s)
  var rng = random.new(seed)
  steps = draw_plan(edit rng)
  ending = Rehearsal(sunday, steps).ending()
  expect (ending.morning, ending.fates) == play_by_hand(sunday, steps)
}

test "a morning that's run by hand becomes a plan that plays it again" (sunday: Sunday, seed: u16) {
  set_time_limit(120s)
  var rng = random.new(seed)
  var (rehearsal, morning) = (Rehearsal(sunday), Morning(sunday))
  while not morning.is_over() {
    while rng.chance(0.1) {
      order = draw_order(edit rng)
      _ = rehearsal.give(order) catch _ {}
      _ = morning.obey(order) catch _ {}
    }

    rehearsal.tick()
    morning.tick()
  }

  expect rehearsal.morning == morning and rehearsal.fates.all(fate => fate is not :skipped(_))
  expect Rehearsal(sunday, rehearsal.steps).ending() == rehearsal
}
