import test_tabs { BrowserTab, css }
import ../playing { choose, figures, open_console, open_plan, open_sheet, play_until }
import ../rules/grounds { Lane }
import ../sim/plans { outward_plan, relief_plan, step_at, turn }

with test_tabs

fn posts_of(tab: BrowserTab, volunteer: Int) -> List<Text> {
  tab.texts(css("[data-volunteer='{volunteer}'] li"))
}

test "the sheet leaves off the skipped steps, and gives each volunteer their own times and posts" {
  tab = open_plan(relief_plan())
  open_sheet(tab)
  expect tab.texts(css(".instructions li")) == [
    "10:30 Volunteer 1 goes to Main gate.",
    "10:30 Volunteer 2 goes to North gate.",
    "10:30 Volunteer 3 goes to South gate.",
    "10:30 Volunteer 4 goes to Crosswalk A.",
    "10:40 Volunteer 2 is released from North gate.",
    "10:42 Volunteer 4 moves from Crosswalk A to Crosswalk C.",
    "10:44 Volunteer 2 goes to Crosswalk G.",
  ]
  expect tab.texts(css(".left-off")) == ["2 skipped steps were left off."]
  expect posts_of(tab, 1) == ["10:30 Main gate"] and posts_of(tab, 3) == ["10:30 South gate"]
  expect posts_of(tab, 2) == ["10:30 North gate", "10:40 Released", "10:44 Crosswalk G"]
  expect posts_of(tab, 4) == ["10:30 Crosswalk A", "10:42 Crosswalk C"]
  expect tab.texts(css(".setup [data-place='Crosswalk A']")) == ["4"]
  expect tab.count(css(".no-steps")) == 0
}

test "the sheet has the forecast, and lists only the volunteers who are used" {
  tab = open_plan(outward_plan())
  open_sheet(tab)
  expect tab.texts(css(".handout h2")) == ["Parking plan: An ordinary Sunday"]
  expect tab.texts(css(".figures dd")) == ["18 s", "0", "1 min 2 s"]
  expect tab.texts(css(".instructions li"))[3]
    == "10:40 Close Aisle B, and wait until it's empty. Then make it northbound (at 10:40:00)."
  expect tab.texts(css(".rosters h3")) == ["Volunteer 1", "Volunteer 2", "Volunteer 3"]
  expect tab.count(css(".left-off")) == 0
}

test "the sheet's map is the 10:30 setup, whatever the time is" {
  tab = open_plan([
    step_at(30, turn(:aisle_b)),
    step_at(30, :move_cone(none, 51)),
    step_at(30, :move_volunteer(none, :gate(:main))),
    step_at(31, turn(:aisle_h)),
    step_at(31, :move_cone(51, none)),
    step_at(31, :move_volunteer(:gate(:main), :gate(:south))),
  ])
  play_until(tab, "10:32")
  open_sheet(tab)
  expect tab.attribute(css(".setup .turned"), "data-way") == "aisle_b"
  expect tab.attribute(css(".setup .turned .band + .chevron"), "transform")
    == "translate(400.0 60.0) rotate(270)"
  expect tab.attribute(css(".setup .cone-mark"), "data-place") == "Aisle D (north end)"
  expect tab.attribute(css(".setup .number"), "data-place") == "Main gate"
}

test "with no steps, the sheet says so and has the map as it's painted" {
  tab = open_console()
  choose(tab, :easter)
  open_sheet(tab)
  expect tab.is_visible("Parking plan: Easter") and tab.is_visible("There are no steps.")
  expect tab.texts(css(".figures dd")).join(" / ") == figures(tab)
  expect tab.count(css(".setup .way")) == 20
  expect tab.count(css(".setup .turned, .setup .cone-mark, .setup .number, .rosters section")) == 0
}

test "on paper there's the whole sheet, and nothing of the console" {
  tab = open_plan(relief_plan() + outward_plan())
  tab.resize(700, 500)
  open_sheet(tab)
  parts = [css(".top-bar"), css(".map"), css(".census"), css(".panel"), "Print"]
  expect parts.all(part => tab.is_visible(part))
  tab.set_printing(true)
  expect not parts.any(part => tab.is_visible(part))

  // It's longer than the window, and doesn't scroll inside a box.
  inside = tab.bounding_boxes(css(".handout > *")).sum(box => box.height)
  expect 1000.0 < inside <= tab.bounding_box(css(".handout")).height
}

test "cones at the south end of Aisle C and the north end of Aisle G are clear of the Center lane" {
  aisles: List<Lane> = [:aisle_c, :aisle_g]
  tab = open_plan(aisles.map(lane => step_at(30, :move_cone(none, lane.gaps().first()))))
  open_sheet(tab)
  test_tabs.wait(1s)

  // A box leaves out the width of a line, so this finds the lane's edges from the map's own units.
  map = tab.bounding_box(css(".setup svg"))
  (top, bottom) = (map.y + 356.0 * map.height / 752.0, map.y + 396.0 * map.height / 752.0)
  on_c = tab.bounding_box(css(".cone-mark[data-place='Aisle C (south end)']"))
  on_g = tab.bounding_box(css(".cone-mark[data-place='Aisle G (north end)']"))
  expect on_c.y + on_c.height < top and bottom < on_g.y
}

test "the emergency lane's border goes round the Main drive and the whole Center lane, and no other" {
  tab = open_console()
  open_sheet(tab)
  test_tabs.wait(1s)
  border = tab.bounding_box(css(".emergency-lane .dashes"))
  enclosed = Lane.all.filter(lane => {
    box = tab.bounding_box(css(".way[data-way={lane.name}]"))
    border.x < box.x
      and box.x + box.width < border.x + border.width
      and border.y < box.y
      and box.y + box.height < border.y + border.height
  })

  expect enclosed == [:main_drive, :center_ab, :center_bc, :center_cd]
  expect tab.has_text(css(".setup figcaption"), "which is the Main drive and the whole Center lane")
}
