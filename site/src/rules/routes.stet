// Finding the way from every spot to one goal.
import ./grounds { Spot, spot_count }

pub data Move { from: Spot, to: Spot }

// For each spot, how many moves it is from a goal, or none if it has no route there.
pub type Distances = [Int?; spot_count]

// Whether a car can get from `start` to `goal` in at most `steps` of these moves.
pub spec fn is_within(moves: [Move?], start: Spot, goal: Spot, steps: Int) -> Bool {
  decreases steps

  start == goal
    or (steps > 0 and any i in 0..moves.size {
      moves[i] is some(move) and move.from == start and is_within(moves, move.to, goal, steps - 1)
    })
}

// A proof's own number, which has no upper limit.
pub spec data Steps { count: Int }

pub spec fn has_route(moves: [Move?], start: Spot, goal: Spot) -> Bool {
  any steps: Steps { is_within(moves, start, goal, steps.count) }
}

// Whether `more` has each of these moves, and perhaps others too.
pub spec fn are_among(moves: [Move?], more: [Move?]) -> Bool {
  more.size == moves.size and every i in 0..moves.size { moves[i] is none or more[i] == moves[i] }
}

// Allowing more moves takes no route away.
pub proof fn keeps_every_route(moves: [Move?], more: [Move?], goal: Spot) {
  require are_among(moves, more)
  claim every spot: Spot {
    if has_route(moves, spot, goal) { has_route(more, spot, goal) }
  }

  prove every spot: Spot {
    every steps: Steps {
      if is_within(moves, spot, goal, steps.count) { is_within(more, spot, goal, steps.count) }
    }
  } by {
    keeps_route(moves, more, spot, goal, steps.count)
  }
}

proof fn keeps_route(moves: [Move?], more: [Move?], spot: Spot, goal: Spot, steps: Int) {
  require are_among(moves, more)
  claim if is_within(moves, spot, goal, steps) { is_within(more, spot, goal, steps) }
  decreases steps

  if steps <= 0 { return }
  prove every i in 0..moves.size {
    if moves[i] is some(move) and is_within(moves, move.to, goal, steps - 1) {
      is_within(more, move.to, goal, steps - 1)
    }
  } by {
    if moves[i] is some(move) { keeps_route(moves, more, move.to, goal, steps - 1) }
  }
}

pub fn distances(moves: [Move?], goal: Spot) -> Distances {
  claim every spot in 0..spot_count { (result[spot] is not none) == has_route(moves, spot, goal) }

  var found: Distances = [none; spot_count]
  found[goal] = 0
  loop {
    // The search never invents a route, and it only stops when it can't have missed one.
    invariant found[goal] is not none and are_real(found, moves, goal)

    if not shorten(edit found, moves, goal) { break }
  }

  prove every spot in 0..spot_count {
    (found[spot] is not none) == has_route(moves, spot, goal)
  } by {
    finds_every_route(found, moves, spot, goal)
  }

  found
}

// Tries each move as a shortcut, and returns whether any of them was one.
fn shorten(edit found: Distances, moves: [Move?], goal: Spot) -> Bool {
  proved require found[goal] is not none and are_real(found, moves, goal)
  claim found[goal] is not none and are_real(found, moves, goal)
  claim result or is_settled(found, moves)

  var has_changed = false
  for entry in moves {
    move = entry else continue
    onward = found[move.to] else continue
    if found[move.from] is some(known) and known <= onward + 1 { continue }
    found[move.from] = onward + 1
    has_changed = true
  }

  has_changed
}

// Each distance that has been found belongs to a route.
spec fn are_real(found: Distances, moves: [Move?], goal: Spot) -> Bool {
  every spot in 0..spot_count {
    if found[spot] is some(steps) { steps >= 0 and is_within(moves, spot, goal, steps) }
  }
}

// No move leads from a spot that has no distance to one that has.
spec fn is_settled(found: Distances, moves: [Move?]) -> Bool {
  every i in 0..moves.size {
    if moves[i] is some(move) and found[move.to] is not none { found[move.from] is not none }
  }
}

proof fn finds_every_route(found: Distances, moves: [Move?], spot: Spot, goal: Spot) {
  require found[goal] is not none and are_real(found, moves, goal) and is_settled(found, moves)
  claim (found[spot] is not none) == has_route(moves, spot, goal)

  if found[spot] is none {
    prove every steps: Steps { not is_within(moves, spot, goal, steps.count) } by {
      misses_no_route(found, moves, spot, goal, steps.count)
    }
  }
}

proof fn misses_no_route(found: Distances, moves: [Move?], spot: Spot, goal: Spot, steps: Int) {
  require found[goal] is not none and is_settled(found, moves) and found[spot] is none
  claim not is_within(moves, spot, goal, steps)
  decreases steps

  if steps <= 0 { return }
  prove every i in 0..moves.size {
    if moves[i] is some(move) and move.from == spot {
      not is_within(moves, move.to, goal, steps - 1)
    }
  } by {
    if moves[i] is some(move) and move.from == spot {
      misses_no_route(found, moves, move.to, goal, steps - 1)
    }
  }
}
