import ../sim/morning { LineLength }

test "at 11:00 the banner is green just when the road's goal was met, wherever the line is then" {
  var morning = Morning(:ordinary)
  while not morning.is_over() { morning.tick() }
  (open, blocked) = (LineLength {}, LineLength { on_road: 1 })

  just_met = List.filled(886, open) + List.filled(15, blocked)
  expect banner_at(morning, Forecast { lines: just_met, late: 9, time_to_leave: 99 })
    == Banner { text: "County Road was blocked for 30 s.", severity: :clear }

  just_missed = List.filled(16, blocked) + List.filled(885, open)
  expect banner_at(morning, Forecast { lines: just_missed, late: 0, time_to_leave: 0 })
    == Banner { text: "County Road was blocked for 32 s.", severity: :blocked }
}
