fn moves_of(pairs: [(Spot, Spot)]) -> List<Move?> {
  pairs.map(((from, to)) => some(Move { from, to }))
}

test "a distance is the shortest one, and moves only go one way" {
  found = distances(moves_of([(4, 3), (3, 2), (2, 1), (4, 2), (1, 5)]), 1)
  expect found[1] == 0 and found[2] == 1 and found[3] == 2 and found[4] == 2
  expect found[5] is none
}

test "a loop that never meets the goal has no route" {
  found = distances(moves_of([(2, 3), (3, 2)]) + [none], 1)
  expect found.count(distance => distance is not none) == 1
}

type FewSpots = Int where 0 <= it < 6

test "the distances match a search that spreads out one move at a time" (
  pairs: List<(FewSpots, FewSpots)>,
) {
  found = distances(moves_of(pairs.map(((from, to)) => (Spot(from), Spot(to)))), 0)
  var reached: List<Int> = [0]
  for steps in 0..6 {
    for spot in 0..6 {
      expect reached.has(spot) == (found[spot] is some(n) and n <= steps)
    }

    reached += pairs.filter(pair => reached.has(pair.1)).map(pair => Int(pair.0))
  }
}
