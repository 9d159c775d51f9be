import random
import ../sim/plans { draw_plan, relief_plan }
import ../sim/roster { every_volunteer }
import ../sim/sundays { Sunday }
import ./instructions { instruction }

test "a volunteer takes the lowest free number, and keeps it until released" {
  ending = Rehearsal(:ordinary, relief_plan()).ending()
  expect ending.fates[4] == :skipped(:none_left) and ending.fates[8] == :skipped(:nothing_there)
  expect duties(ending).map(duty => duty.volunteer) == [1, 2, 3, 4, 2, 4, 2]
}

test "the duties, followed to the letter, are all obeyed and give the forecast's morning" (
  sunday: Sunday,
  seed: u16,
) {
  set_time_limit(120s)
  var rng = random.new(seed)
  ending = Rehearsal(sunday, draw_plan(edit rng)).ending()
  all = duties(ending)
  expect all.all(duty => instruction(duty).ends_with("."))

  var followed = Rehearsal(sunday, all.map(duty => duty.step))
  while not followed.morning.is_over() {
    manned = every_volunteer.filter_map(number => post_at(all, number, followed.morning.now))
    expect manned.size == followed.morning.posts.size
    expect followed.morning.posts.all(post => manned.has(post))
    followed.tick()
  }

  expect followed.morning == ending.morning and followed.fates == all.map(duty => duty.fate)
}
