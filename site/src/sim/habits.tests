import ./sundays { Sunday, crowd }

test "arrivals come in order, apart, and with time to get to their seats" (
  sunday: Sunday,
  seed: u8,
) {
  var rng = random.new(seed)
  times = draw_arrivals(edit rng, crowd(sunday))
  expect times.size == crowd(sunday).arriving
  expect times.all(time => 0 < time <= 26 * minute)
  for i in 1..times.size { expect times[i] - times[i - 1] >= 2 }
}

test "families linger longer over donuts than in the rain, and some have children" {
  var rng = random.new(1)
  var (rainy, donuts) = (List<Habits>(), List<Habits>())
  for _ in 0..100 {
    rainy.push(draw_habits(edit rng, crowd(:rainy)))
    donuts.push(draw_habits(edit rng, crowd(:donuts)))
  }

  expect donuts.sum(habits => habits.chat) > 3 * rainy.sum(habits => habits.chat)
  expect 25 < rainy.count(habits => habits.children > 0) < 55
}
