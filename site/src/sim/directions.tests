import ../rules/grounds { Cell, Lane, spot_at }
import ../rules/layout { Pattern }

const top_of_drive = spot_at(Cell { column: 17, row: 9 })

test "a full section that's about to empty beats one with a few free spaces" {
  choices = [
    Outlook { section: :a, free: 3 },
    Outlook { section: :b, leaving: 5 },
    Outlook { section: :c, free: 4, leaving: 4, sent: 3 },
  ]
  expect roomiest(choices)?.section == Section.b
}

test "the distance to a section follows the arrows" {
  directions = Directions(Layout(Pattern {}))
  expect directions.distance(top_of_drive, :c) == 5

  // Aisle D runs toward the center lane, so it's reached by going up C and along the top.
  expect directions.distance(top_of_drive, :d) == 1 + 3 + 8 + 3 + 1
}

test "there's no way to a section that's coned off, or that would be a dead end" {
  for gap in Lane.aisle_c.gaps() {
    directions = Directions(Layout(Pattern { cones: [gap] }))
    expect directions.distance(top_of_drive, :c) is none
    expect directions.distance(top_of_drive, :a) == 11
  }
}

test "nobody is sent out to the road and in by another drive" {
  directions = Directions(Layout(Pattern {}))
  on_north_drive = spot_at(Cell { column: 20, row: 1 })
  expect Section.all.all(section => directions.distance(on_north_drive, section) is none)
}
