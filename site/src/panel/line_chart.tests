test "a bar keeps a stop on the road that lasts for one tick" {
  var lines = List.filled(21, LineLength { on_drives: 2 })
  lines[10] = LineLength { on_drives: 1, on_road: 1 }
  lines[11] = LineLength { on_drives: 5 }
  expect bars(lines) == [lines[10], lines[11]]
}

expect scale([LineLength {}]) == 10
expect scale([LineLength { on_drives: 8, on_road: 2 }]) == 10
expect scale([LineLength { on_drives: 8, on_road: 3 }]) == 20
