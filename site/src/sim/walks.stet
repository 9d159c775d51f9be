// The walk between the church's doors and a space. It follows the front of the church to a walkway,
// crosses the aisles on that, and ends on the footpath behind the row of spaces.
import ../rules/grounds { Section, Space, cells, center_row, spaces }

// People walk half as fast as cars roll, so their grid is twice as fine.
pub data Footstep { x: Int, y: Int }

const doors = Footstep { x: 8, y: 2 * center_row }
const front_path = 11

const crosswalks: List<Footstep> = Section.all.map(section => Footstep {
  x: 2 * section.crosswalk().column,
  y: 2 * section.crosswalk().row,
})

// The doors, the corners and the car.
fn corners(space: Space) -> [Footstep; 5] {
  facts = spaces[space]
  cell = cells[facts.spot]
  car = Footstep { x: 2 * cell.column + if facts.side == :west { -3 } else { 3 }, y: 2 * cell.row }
  walkway = if car.x == front_path { car.y } else { crosswalks[Int(facts.section)].y }
  [
    doors,
    Footstep { x: front_path, y: doors.y },
    Footstep { x: front_path, y: walkway },
    Footstep { x: car.x, y: walkway },
    car,
  ]
}

fn steps_between(a: Footstep, b: Footstep) -> Int { (a.x - b.x).abs() + (a.y - b.y).abs() }

pub fn walk_length(space: Space) -> Int {
  points = corners(space)
  var total = 0
  for i in 1..points.size { total += steps_between(points[i - 1], points[i]) }
  total
}

// Where someone is after this many steps from the doors toward a space.
pub fn footstep(space: Space, steps: Size) -> Footstep {
  points = corners(space)
  var left = steps
  for i in 1..points.size {
    (from, to) = (points[i - 1], points[i])
    if left < steps_between(from, to) {
      return Footstep {
        x: from.x + (to.x - from.x).clamp(-left, left),
        y: from.y + (to.y - from.y).clamp(-left, left),
      }
    }

    left -= steps_between(from, to)
  }

  points[4]
}

// The section whose aisle this footstep is in, if it's on a crosswalk.
pub fn Footstep.crosswalk(self) -> Section? {
  claim every section: Section {
    (result == section)
      == (@y == crosswalks[Int(section)].y and (@x - crosswalks[Int(section)].x).abs() <= 1)
  }

  at = try crosswalks.find_where(middle => middle.y == @y and (middle.x - @x).abs() <= 1)
  Section.all[at]
}

// No walk starts or ends on a crosswalk.
pub proof fn ends_are_off_the_lanes(space: Space) {
  claim footstep(space, 0).crosswalk() is none
  claim footstep(space, walk_length(space)).crosswalk() is none
}

// Nobody steps from one crosswalk straight onto another.
pub proof fn crosswalks_are_apart(space: Space, steps: Size, next: Size) {
  require next == steps + 1
  claim if footstep(space, steps).crosswalk() is some(section)
      and footstep(space, next).crosswalk() is some(other) {
    other == section
  }

  prove (footstep(space, steps).x - footstep(space, next).x).abs() <= 1
  prove (footstep(space, steps).y - footstep(space, next).y).abs() <= 1
}
