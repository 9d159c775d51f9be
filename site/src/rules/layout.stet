// Where the cones stand and which way the lanes run, and so where a car can go.
import json { Json }
import ./grounds { Gap, Lane, Spot, gap_count, gaps, lanes, road, spot_count }
import ./routes { Distances, Move, distances, has_route }

// The traffic pattern that the team leader has set, or would like to.
pub data Pattern {
  cones: List<Gap> = [],
  reversed: Set<Lane> = Set(),  // These run against their painted arrows.
  clearing: Set<Lane> = Set(),  // These let nobody in, so that they can empty and then reverse.
}

pub type Way = as_painted | against_paint
Way is Json

// A lane that's emptying still runs the way that it did.
pub fn Pattern.way(self, lane: Lane) -> Way {
  claim (result == :against_paint) == @reversed.has(lane)

  if @reversed.has(lane) { :against_paint } else { :as_painted }
}

pub fn Way.opposite(self) -> Way {
  if self == :as_painted { :against_paint } else { :as_painted }
}

pub type Bearing = north | east | south | west

// Which way a lane's traffic goes. Rows count from the north, and columns from the west.
pub fn bearing(lane: Lane, way: Way) -> Bearing {
  (start, end) = lane.ends()
  (from, to) = if way == :as_painted { (start, end) } else { (end, start) }
  if from.row == to.row {
    return if to.column < from.column { :west } else { :east }
  }

  if to.row < from.row { :north } else { :south }
}

// The road is to the east of every drive.
pub fn is_exit(drive: Lane, way: Way) -> Bool { bearing(drive, way) == :east }

// The one way that a car may cross a gap, if there is one.
pub fn Pattern.move_across(self, gap: Gap) -> Move? {
  // Every move follows its lane's arrows.
  claim if result is some(move) {
    (move.from, move.to)
      == if @reversed.has(gaps[gap].lane) {
        (gaps[gap].to, gaps[gap].from)
      } else {
        (gaps[gap].from, gaps[gap].to)
      }
  }

  // A gap is shut just when it has cones, or is the way into a lane that's emptying.
  spec start = if @reversed.has(gaps[gap].lane) { gaps[gap].to } else { gaps[gap].from }
  claim (result is none)
    == (@cones.has(gap) or (@clearing.has(gaps[gap].lane) and lanes[start] is none))

  // So no gap, of any lane, leads into a lane that's emptying.
  claim if result is some(move) and lanes[move.to] is some(lane) and @clearing.has(lane) {
    lanes[move.from] == lane
  }

  facts = gaps[gap]
  if @cones.has(gap) { return none }
  move = if @reversed.has(facts.lane) {
    Move { from: facts.to, to: facts.from }
  } else {
    Move { from: facts.from, to: facts.to }
  }

  is_way_in = lanes[move.from] != facts.lane
  if is_way_in and @clearing.has(facts.lane) { none } else { move }
}

// The pattern while a lane is emptying.
pub fn Pattern.closed(self, lane: Lane) -> Pattern {
  claim identical(result, Pattern { ..self, clearing: result.clearing })
  claim every other: Lane {
    result.clearing.has(other) == (@clearing.has(other) or other == lane)
  }

  // The cars that are in the lane keep every move that they had.
  claim every gap: Gap {
    if @move_across(gap) is some(move) and lanes[move.from] == lane {
      result.move_across(gap) == move
    }
  }

  var pattern = copy self
  pattern.clearing.add(lane)
  pattern
}

// The pattern once a lane's reversal has been called off.
pub fn Pattern.opened(self, lane: Lane) -> Pattern {
  claim identical(result, Pattern { ..self, clearing: result.clearing })
  claim every other: Lane {
    result.clearing.has(other) == (@clearing.has(other) and other != lane)
  }

  // Nobody loses a move.
  claim every gap: Gap {
    if @move_across(gap) is some(move) { result.move_across(gap) == move }
  }

  var pattern = copy self
  _ = pattern.clearing.swap_remove(lane)
  pattern
}

// The pattern as it will be once a lane has finished reversing.
pub fn Pattern.turned(self, lane: Lane) -> Pattern {
  claim result.cones == @cones
  claim every other: Lane {
    result.reversed.has(other) == (@reversed.has(other) != (other == lane))
  }

  claim every other: Lane {
    result.clearing.has(other) == (@clearing.has(other) and other != lane)
  }

  var pattern = @opened(lane)
  if @reversed.has(lane) {
    _ = pattern.reversed.swap_remove(lane)
  } else {
    pattern.reversed.add(lane)
  }

  pattern
}

pub fn Pattern.blocks_emergency_lane(self) -> Bool {
  @cones.any(gap => gaps[gap].lane.is_for_emergencies())
}

// A pattern, with the moves that it allows and the ways out that they make.
pub type Layout {
  pub readonly pattern: Pattern,
  pub readonly moves: List<Move?>,
  pub readonly to_road: Distances,
}
  claim @moves.size == gap_count
  claim every gap in 0..gap_count { @moves[gap] == @pattern.move_across(gap) }
  // No route passes a cone.
  claim every gap in @pattern.cones { @moves[gap] is none }
  claim every spot in 0..spot_count {
    (@to_road[spot] is not none) == has_route(@moves, spot, road)
  }

pub fn Layout.new(pattern: Pattern) -> Layout {
  claim identical(result.pattern, pattern)

  moves = List.filled_by(gap_count, gap => pattern.move_across(gap))
  Layout { pattern, to_road: distances(moves, road), moves }
}

pub fn Layout.has_way_out(self, spot: Spot) -> Bool {
  claim result == has_route(@moves, spot, road)

  @to_road[spot] is not none
}
