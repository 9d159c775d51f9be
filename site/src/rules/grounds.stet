// The church's grounds, on a grid whose cells are one car long. The church is to the west, and the
// public road is to the east. Nothing here changes during a morning.

pub data Cell { column: Int, row: Int }

pub const center_row = 9
pub const road_column = 25

// Every lane is one car wide. Its arrows are painted from `start` to `end`, each of which is a
// junction or the road.
pub table Lane | title: Str        | start: (Int, Int) | end: (Int, Int) {
  main_drive   | "Main drive"      | (25, 9)           | (16, 9)
  north_drive  | "North drive"     | (16, 1)           | (25, 1)
  south_drive  | "South drive"     | (16, 17)          | (25, 17)
  aisle_a      | "Aisle A"         | (7, 9)            | (7, 1)
  aisle_b      | "Aisle B"         | (10, 1)           | (10, 9)
  aisle_c      | "Aisle C"         | (13, 9)           | (13, 1)
  aisle_d      | "Aisle D"         | (16, 1)           | (16, 9)
  aisle_e      | "Aisle E"         | (7, 9)            | (7, 17)
  aisle_f      | "Aisle F"         | (10, 17)          | (10, 9)
  aisle_g      | "Aisle G"         | (13, 9)           | (13, 17)
  aisle_h      | "Aisle H"         | (16, 17)          | (16, 9)
  north_ab     | "North lane A–B"  | (7, 1)            | (10, 1)
  north_bc     | "North lane B–C"  | (10, 1)           | (13, 1)
  north_cd     | "North lane C–D"  | (13, 1)           | (16, 1)
  center_ab    | "Center lane A–B" | (10, 9)           | (7, 9)
  center_bc    | "Center lane B–C" | (13, 9)           | (10, 9)
  center_cd    | "Center lane C–D" | (16, 9)           | (13, 9)
  south_ef     | "South lane E–F"  | (7, 17)           | (10, 17)
  south_fg     | "South lane F–G"  | (10, 17)          | (13, 17)
  south_gh     | "South lane G–H"  | (13, 17)          | (16, 17)
}

// The emergency lane runs straight from the road to the church's doors. Cars may drive on it.
pub fn Lane.is_for_emergencies(self) -> Bool {
  self is :main_drive | :center_cd | :center_bc | :center_ab
}

// A section is the spaces on both sides of one aisle. A crosswalk cuts it in half.
pub table Section | letter: Str | aisle: Lane {
  a               | "A"         | :aisle_a
  b               | "B"         | :aisle_b
  c               | "C"         | :aisle_c
  d               | "D"         | :aisle_d
  e               | "E"         | :aisle_e
  f               | "F"         | :aisle_f
  g               | "G"         | :aisle_g
  h               | "H"         | :aisle_h
}

pub table Gate | drive: Lane {
  main         | :main_drive
  north        | :north_drive
  south        | :south_drive
}

// The gap between a gate's drive and the road.
pub fn Gate.gap(self) -> Gap { gaps_at[road][Int(self)] }

// The spot of a gate's drive that's next to the lot.
pub fn Gate.top(self) -> Spot { drive_tops[Int(self)] }

const drive_tops: List<Spot> =
  Gate.all.map(gate => spot_at(Cell { column: 17, row: gate.drive.start.1 }))

pub const spot_count = 111
pub const gap_count = 118
pub const space_count = 192

// A spot is a cell of a lane or a junction, with room for one car. The whole road is one more spot,
// which has room for everybody.
pub type Spot = Int where 0 <= it < spot_count
pub const road: Spot = 0

// A gap is the line between two neighboring spots. It's where cones stand.
pub type Gap = Int where 0 <= it < gap_count
pub data GapFacts { lane: Lane, from: Spot, to: Spot, from_cell: Cell, to_cell: Cell }

pub type Space = Int where 0 <= it < space_count
pub type Side = west | east

pub data SpaceFacts {
  section: Section,
  spot: Spot,  // A car pulls in from this spot, and backs out onto it.
  side: Side,
  is_upper: Bool,  // Each spot has two spaces on either side, one above the other.
  is_accessible: Bool,
}

pub const every_gap: List<Gap> = List.filled_by(gap_count, gap => Gap(gap))
pub const every_space: List<Space> = List.filled_by(space_count, space => Space(space))

pub const cells: List<Cell> = list_cells()
pub const gaps: List<GapFacts> = Lane.all.flat_map(lane => list_gaps(lane))
pub const spaces: List<SpaceFacts> = Section.all.flat_map(section => list_spaces(section))

// The lane that each spot is in. Junctions and the road are in none.
pub const lanes: List<Lane?> =
  cells.map(cell => Lane.all.first_where(lane => lane.inside().has(cell)))

// The junction or the road at each end of the lane, in the painted direction.
pub fn Lane.ends(self) -> (Cell, Cell) {
  (Cell { column: @start.0, row: @start.1 }, Cell { column: @end.0, row: @end.1 })
}

// The lane's cells in the painted direction, including the junction or the road at each end.
pub fn Lane.path(self) -> List<Cell> {
  (across, down) = (@end.0 - @start.0, @end.1 - @start.1)
  length = across.abs() + down.abs()
  List.filled_by(length + 1, i => Cell {
    column: @start.0 + across / length * i,
    row: @start.1 + down / length * i,
  })
}

fn Lane.inside(self) -> List<Cell> {
  path = @path()
  path[1..path.size - 1]
}

pub fn Section.crosswalk(self) -> Cell {
  Cell { column: @aisle.start.0, row: (@aisle.start.1 + @aisle.end.1) / 2 }
}

pub fn Section.crosswalk_spot(self) -> Spot {
  claim every spot: Spot { (crosswalks_at[spot] == self) == (spot == result) }

  crosswalk_spots[Int(self)]
}

const crosswalk_spots: List<Spot> = Section.all.map(section => spot_at(section.crosswalk()))

pub fn spot_at(cell: Cell) -> Spot {
  if cell.column == road_column { return road }
  cells.find(cell) else panic("no lane has this cell")
}

fn list_cells() -> List<Cell> {
  var found: List<Cell> = [Cell { column: road_column, row: center_row }]
  for cell in Lane.all.flat_map(lane => lane.path()) {
    if cell.column != road_column and not found.has(cell) { found.push(cell) }
  }

  found
}

fn list_gaps(lane: Lane) -> List<GapFacts> {
  path = lane.path()
  List.filled_by(path.size - 1, i => GapFacts {
    lane,
    from: spot_at(path[i]),
    to: spot_at(path[i + 1]),
    from_cell: path[i],
    to_cell: path[i + 1],
  })
}

fn list_spaces(section: Section) -> List<SpaceFacts> {
  var found = List<SpaceFacts>()
  for cell in section.aisle.inside().filter(cell => cell != section.crosswalk()) {
    for side in Side.all {
      // The accessible spaces are the ones nearest the doors, with no aisle to cross.
      is_accessible = section is :a | :e and side == :west and (cell.row - center_row).abs() <= 3
      for is_upper in [true, false] {
        found.push(SpaceFacts { section, spot: spot_at(cell), side, is_upper, is_accessible })
      }
    }
  }

  found
}

// A lane's gaps, in the painted direction.
pub fn Lane.gaps(self) -> List<Gap> { every_gap.filter(gap => gaps[gap].lane == self) }

// The gaps that touch each spot, and the spaces that open onto it.
pub const gaps_at: List<List<Gap>> = List.filled_by(spot_count, spot => list_gaps_at(spot))
pub const spaces_at: List<List<Space>> = List.filled_by(spot_count, spot => list_spaces_at(spot))

fn list_gaps_at(spot: Spot) -> List<Gap> {
  every_gap.filter(gap => gaps[gap].from == spot or gaps[gap].to == spot)
}

fn list_spaces_at(spot: Spot) -> List<Space> {
  every_space.filter(space => spaces[space].spot == spot)
}

// The section whose crosswalk each spot is, if it's one.
pub const crosswalks_at: List<Section?> =
  cells.map(cell => Section.all.first_where(section => section.crosswalk() == cell))
