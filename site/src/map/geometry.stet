// Where things are on the map. Angles are in degrees, clockwise from east.
import math { pi }
import ../rules/grounds { Cell, Gap, Gate, Lane, Section, Space, cells, gaps, lanes, spaces }
import ../rules/layout { Bearing }
import ../sim/morning { Post }

pub const cell_size = 40.0
pub const map_width = 1080.0
pub const map_top = -16.0
pub const map_height = 752.0

pub data Point { x: F64, y: F64 }
pub Point is vector

pub fn Point.distance_to(self, other: Point) -> F64 { (other.x - @x).hypot(other.y - @y) }

pub fn Point.angle_to(self, other: Point) -> F64 { (other.y - @y).atan2(other.x - @x) * 180.0 / pi }

pub table angle_of(bearing: Bearing) -> F64 {
  :north => -90.0
  :east  => 0.0
  :south => 90.0
  :west  => 180.0
}

pub data Pose { at: Point, angle: F64 = 0.0 }

pub fn Pose.transform(self) -> Text {
  "translate({@at.x.to_fixed(1)} {@at.y.to_fixed(1)}) rotate({@angle.to_fixed(0)})"
}

// Part of the way to another pose, turning whichever way is shorter.
pub fn Pose.toward(self, other: Pose, moved: F64, turned: F64) -> Pose {
  turn = other.angle - @angle
  shorter_turn = turn - 360.0 * (turn / 360.0).round()
  Pose { at: @at + (other.at - @at) * moved, angle: @angle + shorter_turn * turned }
}

pub fn center(cell: Cell) -> Point {
  Point { x: F64(cell.column) * cell_size, y: F64(cell.row) * cell_size }
}

// The middle of a gap, facing along the painted arrows.
pub fn gap_pose(gap: Gap) -> Pose {
  (from, to) = (center(gaps[gap].from_cell), center(gaps[gap].to_cell))
  Pose { at: (from + to) * 0.5, angle: from.angle_to(to) }
}

// A lane's center line, from the junction or the road at its start to the one at its end.
pub fn lane_line(lane: Lane) -> (Point, Point) {
  (start, end) = lane.ends()
  (center(start), center(end))
}

// A lane has an arrow at each gap. They're listed as painted, whichever way they face.
pub data Arrows { poses: List<Pose>, first: Point, last: Point }

pub fn arrows_on(lane: Lane, is_reversed: Bool) -> Arrows {
  turn = if is_reversed { 180.0 } else { 0.0 }
  poses = lane.gaps().map(gap_pose).map(pose => Pose { ..pose, angle: pose.angle + turn })
  Arrows { first: poses[0].at, last: poses[poses.size - 1].at, poses }
}

const cone_setback = 14.0

// Where a gap's cones are drawn. An aisle's last gap is the very edge of the lane that crosses it,
// so cones there are set back into the aisle.
pub fn cone_pose(gap: Gap) -> Pose {
  (facts, pose) = (gaps[gap], gap_pose(gap))
  section = Section.all.first_where(it => it.aisle == facts.lane) else return pose
  if lanes[facts.from] == lanes[facts.to] { return pose }
  inward = center(section.crosswalk()) - pose.at
  Pose { ..pose, at: pose.at + Point { x: 0.0, y: cone_setback.copysign(inward.y) } }
}

// Cars park nose in.
pub fn space_pose(space: Space) -> Pose {
  facts = spaces[space]
  is_west = facts.side == :west
  offset = Point {
    x: if is_west { -36.0 } else { 36.0 },
    y: if facts.is_upper { -10.0 } else { 10.0 },
  }

  Pose { at: center(cells[facts.spot]) + offset, angle: if is_west { 180.0 } else { 0.0 } }
}

pub fn gate_y(gate: Gate) -> F64 { F64(gate.drive.start.1) * cell_size }

pub fn post_point(post: Post) -> Point {
  match post {
    :crosswalk(section) => center(section.crosswalk()) + Point { x: 34.0, y: 0.0 }
    :gate(gate) => Point { x: 958.0, y: gate_y(gate) + if gate == :north { 36.0 } else { -36.0 } }
  }
}
