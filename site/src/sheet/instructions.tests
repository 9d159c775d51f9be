import ../sim/plans { step_at, turn }

fn told(fate: Fate) -> Text {
  instruction(Duty { step: step_at(45, turn(:aisle_c)), fate, volunteer: none })
}

test "a reversal says to close the lane and wait, and to turn it only if it will turn" {
  start = "Close Aisle C, and wait until it's empty. "
  expect told(:turned(502)) == start + "Then make it southbound (at 10:46:44)."
  expect told(:dropped(502))
    == start
      + "Then open it again, still northbound (at 10:46:44), since making it southbound would cut cars off."
  expect told(:called_off(480))
    == start + "It will stay northbound, since this is called off at 10:46:00."
  expect told(:emptying) == start + "It will stay closed, since it won't be empty by 11:00."
}

test "the other steps name their places" {
  (step, expected) = each(
    (step_at(31, :move_cone(none, 51)), "Put out cones on Aisle D (north end)."),
    (step_at(31, :run_sermon_over(2)), "Ask the pastor to end the sermon at 10:37."),
    (
      step_at(31, :call_off(:aisle_c)),
      "Stop waiting for Aisle C to empty. Open it the way that it ran.",
    ),
  )
  expect instruction(Duty { step, fate: :done, volunteer: none }) == expected
}
