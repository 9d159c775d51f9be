import test_tabs { BrowserTab, css }
import ../playing {
  click_posts, cone_store, drag, figures, lawn, listed_steps, main_gate, north_gate, north_of_b,
  north_of_d, open_console, open_plan, post_at_b, south_of_b, start_dragging, volunteer_store,
}
import ../sim/plans { step_at }

with test_tabs

fn cones_at(tab: BrowserTab, place: (F64, F64)) -> Int {
  tab.count(
    css(".piece .cones[transform^='translate({place.0.to_fixed(1)} {place.1.to_fixed(1)})']")
  )
}

test "cones are dragged from the store, from place to place, and back" {
  tab = open_console()
  drag(tab, cone_store, (404.0, 66.0))
  expect cones_at(tab, north_of_b) == 1 and tab.texts(css("#cone-store text")) == ["Drag cones · 5"]
  drag(tab, north_of_b, north_of_d)
  expect cones_at(tab, north_of_b) == 0 and cones_at(tab, north_of_d) == 1
  drag(tab, north_of_d, lawn)
  expect tab.count(css(".cones")) == 0 and tab.texts(css("#cone-store text")) == ["Drag cones · 6"]

  // None of those drags counted as a click on the lane under it.
  expect tab.count(css(".lane.reversed")) == 0
}

test "cones that would trap cars show whose before they're dropped, and are then refused" {
  tab = open_console()
  drag(tab, cone_store, north_of_b)
  start_dragging(tab, north_of_b, south_of_b)
  expect tab.texts(css(".reason")) == ["Cones there would cut 24 cars off from every exit."]
  expect tab.count(css(".car.cut-off")) == 24
  tab.pointer_up()
  expect cones_at(tab, north_of_b) == 1 and cones_at(tab, south_of_b) == 0
  expect tab.has_text(css(".toast"), "Cones there would cut 24 cars off from every exit.")
}

test "cones are refused in the emergency lane" {
  tab = open_console()
  drag(tab, cone_store, (820.0, 360.0))
  expect tab.is_visible("Cones can't block the emergency lane.") and tab.count(css(".cones")) == 0
}

test "Escape abandons a drag, and a click leaves cones where they are" {
  tab = open_console()
  drag(tab, cone_store, north_of_b)
  start_dragging(tab, north_of_b, lawn)
  tab.press("escape")
  expect tab.count(css(".preview")) == 0
  tab.pointer_up()
  tab.click(css(".piece[data-cones]"))
  expect cones_at(tab, north_of_b) == 1 and tab.count(css(".lane.reversed")) == 0
}

test "the list puts cones at the way into a lane, whichever way it runs" {
  tab = open_console()
  tab.click("Lanes")
  tab.click("Cones on Aisle B")
  expect cones_at(tab, north_of_b) == 1
  tab.click("Cones on Aisle B")
  tab.click("Reverse Aisle B")
  tab.click("Cones on Aisle B")
  expect cones_at(tab, north_of_b) == 0 and cones_at(tab, south_of_b) == 1
}

fn posted(tab: BrowserTab) -> List<Text> {
  tab.click("Volunteers")
  tab.texts(css("li:has([aria-pressed=true]) > span"))
}

test "a volunteer is dragged to a crosswalk, on to a gate, and off duty" {
  tab = open_console()
  drag(tab, volunteer_store, (400.0, 200.0))
  expect posted(tab) == ["Crosswalk B"]
  drag(tab, post_at_b, (960.0, 660.0))
  expect posted(tab) == ["South gate"]
  expect tab.texts(css("#volunteer-store text")) == ["Drag volunteers · 3"]
  drag(tab, (958.0, 644.0), lawn)
  expect posted(tab).is_empty()
}

test "a click on a post fills it, until the four volunteers are all out" {
  tab = open_console()
  click_posts(tab, ["Main gate", "North gate", "Crosswalk A", "Crosswalk H", "Crosswalk C"])
  expect tab.is_visible("Every volunteer has a post. Move one of them.")
  expect posted(tab) == ["Main gate", "North gate", "Crosswalk A", "Crosswalk H"]
  tab.click("Volunteer at North gate")
  tab.click("Volunteer at Crosswalk C")
  expect posted(tab) == ["Main gate", "Crosswalk A", "Crosswalk C", "Crosswalk H"]
}

test "a volunteer who's dragged onto another is refused, beforehand and after" {
  tab = open_console()
  tab.click(css("#volunteer-store"))
  expect tab.is_visible("Drag a volunteer to a crosswalk or a gate.") and listed_steps(tab) == []
  click_posts(tab, ["Main gate", "North gate"])
  steps = listed_steps(tab)
  refusal = "A volunteer is there already."
  start_dragging(tab, main_gate, north_gate)
  expect tab.texts(css(".reason")) == [refusal] and tab.count(css(".toast"), showing: refusal) == 0
  tab.pointer_up()
  expect tab.count(css(".toast"), showing: refusal) == 1
  expect steps.size == 2 and listed_steps(tab) == steps
  expect figures(tab) == "1 min 54 s / 0 / 1 min 26 s"
}

test "a drag that a dialog interrupts is abandoned, and the next one works" {
  tab = open_console()
  start_dragging(tab, cone_store, north_of_b)
  tab.press("?")
  tab.pointer_up()
  tab.click("Got it")
  expect tab.count(css(".cones")) == 0
  drag(tab, cone_store, north_of_d)
  expect cones_at(tab, north_of_d) == 1
}

test "a click on the store says to drag from it" {
  tab = open_console()
  tab.click(css("#cone-store"))
  expect tab.is_visible("Drag the cones onto a lane.") and tab.count(css(".cones")) == 0
}

test "a drag is abandoned if a step takes that piece away" {
  tab = open_plan([step_at(30, :move_cone(none, 51)), step_at(31, :move_cone(51, none))])
  tab.click("Start")
  start_dragging(tab, north_of_d, north_of_b)
  expect tab.count(css(".preview")) == 1
  test_tabs.wait(7s)
  expect tab.count(css(".preview")) == 0
  tab.pointer_up()
  expect tab.count(css(".cones")) == 0 and tab.count(css(".lane.reversed")) == 0
}

test "cones at an aisle's end stand clear of the Center lane, and can be dragged by any part" {
  tab = open_console()
  drag(tab, cone_store, (520.0, 340.0))
  drag(tab, cone_store, (520.0, 380.0))
  expect listed_steps(tab) == [
    "10:30 Put out cones on Aisle C (south end) | Done.",
    "10:30 Put out cones on Aisle G (north end) | Done.",
  ]
  lane = tab.bounding_box(css(".fire-lane"))
  [on_c, on_g] = tab.bounding_boxes(css(".piece .cones")) else panic("two sets are out")
  expect on_c.y + on_c.height < lane.y and lane.y + lane.height < on_g.y

  // A slip of the hand, at the tips of the cones, doesn't move them.
  drag(tab, (520.0, 318.0), (521.0, 316.0))
  expect cones_at(tab, (520.0, 326.0)) == 1
  drag(tab, (520.0, 318.0), north_of_b)
  drag(tab, (520.0, 402.0), north_of_d)
  expect cones_at(tab, north_of_b) == 1 and cones_at(tab, north_of_d) == 1
}
