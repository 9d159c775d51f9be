import json

test "every kind of saved order becomes a step, and a reversal gets the direction that it had" {
  journal = json.decode<Journal>(
    `{"sunday":"ordinary","now":500,"entries":[{"at":0,"order":{"move_cone":[null,51]}},`
      + `{"at":0,"order":{"reverse":"aisle_b"}},{"at":0,"order":{"run_sermon_over":1}},`
      + `{"at":7,"order":{"move_volunteer":[null,{"gate":"main"}]}},`
      + `{"at":9,"order":{"reverse":"aisle_b"}},{"at":450,"order":{"reverse":"main_drive"}},`
      + `{"at":451,"order":{"call_off":"main_drive"}},{"at":452,"order":{"reverse":"main_drive"}}]}`
  )
  rehearsal = journal.replay()
  expect rehearsal.morning.now == 500
  expect rehearsal.steps.map(step => (Int(step.at), step.order)) == [
    (0, :move_cone(none, 51)),
    (0, :reverse(:aisle_b, :against_paint)),
    (0, :run_sermon_over(1)),
    (7, :move_volunteer(none, :gate(:main))),
    (9, :reverse(:aisle_b, :as_painted)),
    (450, :reverse(:main_drive, :against_paint)),
    (451, :call_off(:main_drive)),
    (452, :reverse(:main_drive, :against_paint)),
  ]
}

test "orders that were tried at 10:30 all become steps" {
  entries = [1, 2, 0].map(minutes => Entry { at: 0, order: :run_sermon_over(Overrun(minutes)) })
  expect Journal { sunday: :ordinary, entries }.replay().steps.size == 3
}
