// Tries by hand at 10:30, as the page shows them. sim/trials.tests has the rule's own tests.
import test_tabs { BrowserTab, css }
import ../playing {
  add_step, click_aisles, click_posts, cone_store, drag, figures, lawn, listed_orders, listed_steps,
  longer, main_gate, north_gate, north_of_b, north_of_d, open_console, open_plan, open_sheet,
  play_until, post_at_b, sheet_lines, sooner, south_of_f,
}
import ../sim/morning { Overrun }
import ../sim/plans { step_at }

with test_tabs

test "the sermon has one step for the ending that's settled on, and none for 10:35" {
  tab = open_console()
  for _ in 0..5 { tab.click(longer) }
  for _ in 0..2 { tab.click(sooner) }
  expect listed_steps(tab) == ["10:30 Set the sermon to end at 10:38 | Done."]
  expect sheet_lines(tab) == ["10:30 Ask the pastor to end the sermon at 10:38."]
  expect figures(tab) == "11 min 34 s / 0 / 2 min 28 s"
  for _ in 0..3 { tab.click(sooner) }
  expect listed_steps(tab) == [] and figures(tab) == "10 min 8 s / 0 / 2 min 12 s"
  expect tab.count(css(".toast")) == 0
}

test "a set of cones has one step for its latest place, and none once it's put away" {
  tab = open_console()
  drag(tab, cone_store, north_of_b)
  drag(tab, north_of_b, north_of_d)
  drag(tab, north_of_d, south_of_f)
  settled: List<Text> = ["10:30 Put out cones on Aisle F (south end) | Done."]
  expect listed_steps(tab) == settled and figures(tab) == "9 min 52 s / 0 / 2 min 8 s"
  drag(tab, south_of_f, (820.0, 360.0))
  expect tab.is_visible("Cones can't block the emergency lane.") and listed_steps(tab) == settled
  drag(tab, south_of_f, lawn)
  expect listed_steps(tab) == []
}

test "a volunteer who's moved keeps their number, and after a release the rest are numbered from 1" {
  tab = open_console()
  click_posts(tab, ["Crosswalk A", "North gate", "South gate"])
  drag(tab, (314.0, 200.0), main_gate)
  expect listed_steps(tab).size == 3 and figures(tab) == "1 min 54 s / 0 / 1 min 24 s"
  expect sheet_lines(tab) == [
    "10:30 Volunteer 1 goes to Main gate.",
    "10:30 Volunteer 2 goes to North gate.",
    "10:30 Volunteer 3 goes to South gate.",
  ]
  drag(tab, main_gate, lawn)
  expect listed_steps(tab).size == 2 and figures(tab) == "6 min 40 s / 0 / 1 min 26 s"
  expect sheet_lines(tab)
    == ["10:30 Volunteer 1 goes to North gate.", "10:30 Volunteer 2 goes to South gate."]
}

test "a lane that's turned back has no step, even after Try again" {
  set_time_limit(240s)
  tab = open_console()
  click_aisles(tab, "b c d c f h")
  steps = ["B northbound", "D northbound", "F southbound", "H southbound"].map(
    it => "10:30 Make Aisle {it} | The lane turned at 10:30:00."
  )
  expect listed_steps(tab) == steps and figures(tab) == "1 min 38 s / 0 / 1 min 26 s"
  play_until(tab, "11:00")
  tab.click("Try again")
  click_aisles(tab, "h")
  expect listed_steps(tab) == steps[..3]
}

test "a drag replaces a step from Add a step, and leaves the later one as it was" {
  tab = open_console()
  add_step(tab, "10:30", "Put out cones", [("Lane", "Aisle D")])
  add_step(tab, "10:33", "Put away cones", [("Lane", "Aisle D")])
  drag(tab, north_of_d, north_of_b)
  expect listed_steps(tab) == [
    "10:30 Put out cones on Aisle B (north end) | Done.",
    "10:33 Put away the cones on Aisle D (north end) | Will be skipped. There's nothing there to move.",
  ]
  expect figures(tab) == "9 min 26 s / 0 / 2 min 8 s"
}

fn add_cones_and_a_skipped_reversal(tab: BrowserTab) {
  add_step(tab, "10:30", "Put out cones", [("Lane", "Aisle B"), ("Position", "north end")])
  add_step(tab, "10:30", "Reverse a lane", [("Lane", "Aisle B"), ("Direction", "Northbound")])
}

fn deletions(tab: BrowserTab) -> Int { tab.count(css(".toast"), showing: "Deleted") }

fn deletion_notice(order: Str) -> Text {
  "Deleted: 10:30, {order}. It was skipped, and would now be carried out."
}

fn is_deletion_shown(tab: BrowserTab, order: Str) -> Bool {
  deletions(tab) == 1 and tab.is_visible(deletion_notice(order))
}

test "moving cones deletes the skipped step that they stood in the way of, with a notice" {
  tab = open_console()
  add_cones_and_a_skipped_reversal(tab)
  if each(true, false) {
    drag(tab, north_of_b, lawn)
    expect listed_steps(tab) == [] and figures(tab) == "10 min 8 s / 0 / 2 min 12 s"
  } else {
    drag(tab, north_of_b, north_of_d)
    expect listed_steps(tab) == ["10:30 Put out cones on Aisle D (north end) | Done."]
    expect figures(tab) == "9 min 28 s / 0 / 2 min 10 s"
  }

  expect is_deletion_shown(tab, "Make Aisle B northbound") and tab.count(css(".lane.reversed")) == 0
}

test "a release deletes a skipped fifth volunteer, and each of the rest has one line" {
  tab = open_console()
  tab.click("Volunteers")
  for letter in ["A", "B", "C", "D"] { tab.click("Volunteer at Crosswalk {letter}") }
  add_step(tab, "10:30", "Post a volunteer", [("Place", "Main gate")])
  tab.click("Volunteers")
  tab.click("Volunteer at Crosswalk B")
  expect is_deletion_shown(tab, "Post a volunteer at Main gate")
  expect tab.count(css(".post[data-post='Main gate']")) == 1
  for _ in 0..2 { tab.click("Volunteer at Crosswalk D") }
  expect sheet_lines(tab) == [
    "10:30 Volunteer 1 goes to Crosswalk A.",
    "10:30 Volunteer 2 goes to Crosswalk C.",
    "10:30 Volunteer 3 goes to Crosswalk D.",
  ]
  expect figures(tab) == "2 min 36 s / 0 / 2 min 12 s"
}

test "a release deletes both skipped volunteers that it would set off, with a notice for each" {
  tab = open_console()
  click_posts(tab, ["A", "B", "C", "D"].map(letter => "Crosswalk {letter}"))
  gates = ["Main gate", "North gate"]
  for gate in gates {
    add_step(tab, "10:30", "Post a volunteer", [("Place", gate)])
  }

  expect tab.count(css(".steps .skipped")) == 2
  drag(tab, post_at_b, lawn)
  expect deletions(tab) == 2
  expect gates.all(gate => tab.is_visible(deletion_notice("Post a volunteer at {gate}")))
  expect sheet_lines(tab) == [
    "10:30 Volunteer 1 goes to Crosswalk A.",
    "10:30 Volunteer 2 goes to Crosswalk C.",
    "10:30 Volunteer 3 goes to Crosswalk D.",
  ]
  expect figures(tab) == "2 min 36 s / 0 / 2 min 12 s"
  open_sheet(tab)
  expect tab.count(css(".left-off")) == 0
}

test "a skipped release stays, and goes first, when a volunteer is dragged to its post" {
  tab = open_console()
  click_posts(tab, ["Main gate"])
  add_step(tab, "10:30", "Release a volunteer", [("Place", "North gate")])
  drag(tab, main_gate, north_gate)
  expect deletions(tab) == 0 and figures(tab) == "6 min 40 s / 0 / 1 min 28 s"
  expect listed_steps(tab) == [
    "10:30 Release the volunteer at North gate | Skipped. Nobody is posted there.",
    "10:30 Post a volunteer at North gate | Done.",
  ]
  expect sheet_lines(tab) == ["10:30 Volunteer 1 goes to North gate."]
  open_sheet(tab)
  expect tab.texts(css(".left-off")) == ["1 skipped step was left off."]
}

test "a step that's skipped because of other cones stays" {
  tab = open_console()
  add_step(tab, "10:30", "Put out cones", [("Lane", "Aisle F"), ("Position", "south end")])
  add_cones_and_a_skipped_reversal(tab)
  drag(tab, south_of_f, lawn)
  expect deletions(tab) == 0 and figures(tab) == "9 min 26 s / 0 / 2 min 8 s"
  expect listed_steps(tab) == [
    "10:30 Put out cones on Aisle B (north end) | Done.",
    "10:30 Make Aisle B northbound | Skipped. Reversing Aisle B would cut 24 cars off from every exit.",
  ]
}

test "Add a step replaces nothing, even at 10:30" {
  tab = open_console()
  tab.click(longer)
  add_step(tab, "10:30", "Set the sermon's end", [])
  expect listed_steps(tab)
    == ["10:36", "10:35"].map(time => "10:30 Set the sermon to end at {time} | Done.")
}

test "once the clock has moved, each order is a step of its own" {
  tab = open_console()
  tab.click(longer)
  play_until(tab, "10:31")
  for _ in 0..2 { tab.click(longer) }
  orders = ["10:36", "10:37", "10:38"].map(time => "Set the sermon to end at {time}")
  expect listed_orders(tab) == orders
  tab.click("Start over")
  expect listed_orders(tab) == orders
}

test "saved tries open as they were saved, until the next order replaces them" {
  tab = open_plan(
    [1, 2, 3, 4, 5, 4, 3].map(minutes => step_at(30, :run_sermon_over(Overrun(minutes))))
  )
  expect listed_steps(tab).size == 7
  tab.click(longer)
  for _ in 0..2 {
    expect listed_steps(tab) == ["10:30 Set the sermon to end at 10:39 | Done."]
    expect figures(tab) == "11 min 18 s / 0 / 2 min 38 s"
    tab.reload()
  }
}
