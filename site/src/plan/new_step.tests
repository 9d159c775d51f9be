import test_tabs { css, role }
import ../playing { add_step, figures, listed_steps, open_console, open_touch_screen, play_until }

with test_tabs

test "steps are added without running the clock, and only the forecast changes" {
  tab = open_console()
  tab.click("Volunteers")
  for gate in ["Main", "North", "South"] { tab.click("Volunteer at {gate} gate") }
  for (aisle, way) in [("B", "North"), ("D", "North"), ("F", "South"), ("H", "South")] {
    add_step(tab, "10:40", "Reverse a lane", [
      ("Lane", "Aisle {aisle}"),
      ("Direction", "{way}bound"),
    ])
  }

  expect listed_steps(tab).size == 7 and figures(tab) == "18 s / 0 / 1 min 2 s"
  expect tab.count(css(".lane.reversed")) == 0 and tab.texts(role(:timer)) == ["10:30"]
}

test "each kind of order can be added, and is listed by its time" {
  tab = open_console()
  add_step(tab, "10:59", "Call off reversing a lane", [("Lane", "South lane G–H")])
  add_step(tab, "10:31", "Put out cones", [("Lane", "Aisle F"), ("Position", "south end")])
  add_step(tab, "10:32", "Move cones", [
    ("From lane", "Aisle F"),
    ("From position", "south end"),
    ("To lane", "Main drive"),
    ("To position", "3 car lengths from the west end"),
  ])
  add_step(tab, "10:33", "Put away cones", [("Lane", "Aisle F"), ("Position", "south end")])
  add_step(tab, "10:30", "Post a volunteer", [("Place", "Crosswalk H")])
  add_step(tab, "10:34", "Move a volunteer", [("From", "Crosswalk H"), ("To", "North gate")])
  add_step(tab, "10:35", "Release a volunteer", [("Place", "North gate")])
  add_step(tab, "10:31", "Set the sermon's end", [("Ends at", "10:45")])
  add_step(tab, "10:31", "Reverse a lane", [("Lane", "Main drive"), ("Direction", "Entrance")])
  expect listed_steps(tab) == [
    "10:30 Post a volunteer at Crosswalk H | Done.",
    "10:31 Put out cones on Aisle F (south end) | Will be carried out.",
    "10:31 Set the sermon to end at 10:45 | Will be carried out.",
    "10:31 Make Main drive an entrance | Will be skipped. The lane already runs that way.",
    "10:32 Move the cones from Aisle F (south end) to Main drive (3 car lengths from the west end)"
      + " | Will be skipped. Cones can't block the emergency lane.",
    "10:33 Put away the cones on Aisle F (south end) | Will be carried out.",
    "10:34 Move the volunteer from Crosswalk H to North gate | Will be carried out.",
    "10:35 Release the volunteer at North gate | Will be carried out.",
    "10:59 Call off reversing South lane G–H | Will be skipped. The lane isn't emptying.",
  ]
}

test "a step says beforehand how many cars it would cut off" {
  tab = open_console()
  add_step(tab, "10:32", "Put out cones", [("Lane", "Aisle B"), ("Position", "north end")])
  add_step(tab, "10:32", "Reverse a lane", [("Lane", "Aisle B"), ("Direction", "Northbound")])
  expect tab.texts(css(".steps .skipped small"))
    == ["Will be skipped. Reversing Aisle B would cut 24 cars off from every exit."]
  expect figures(tab) == "9 min 26 s / 0 / 2 min 8 s"
}

test "a minute that has passed can't be chosen, and nor can a move to the same place" {
  tab = open_console()
  play_until(tab, "10:31")
  tab.click("Resume")
  test_tabs.wait(500ms)
  tab.click("Plan")
  tab.click("Add a step")
  expect tab.texts(css("option[disabled]")) == ["10:30", "10:31"] and tab.value("Time") == "2"
  tab.type("Order", "Move a volunteer")
  expect tab.is_disabled("Add")
  tab.type("To", "South gate")
  expect tab.is_enabled("Add")
}

test "a step is added, retimed and deleted by the keyboard alone" {
  tab = open_console()
  tab.press_in("Sections", "end")
  for key in ["tab", "tab", "enter"] { tab.press(key) }
  expect tab.is_focused("Time")
  for key in ["down", "tab", "tab", "down", "tab", "tab", "tab", "enter"] { tab.press(key) }
  expect tab.texts(css(".steps .order")) == ["Make Aisle C southbound"]
  expect tab.is_focused("Add a step")

  tab.press_in("Retime 10:31, Make Aisle C southbound", "enter")
  for key in ["down", "tab", "tab", "enter"] { tab.press(key) }
  expect tab.is_focused("Retime 10:32, Make Aisle C southbound")
  for key in ["tab", "enter"] { tab.press(key) }
  expect tab.count(css(".steps li")) == 0 and tab.is_focused(css(".plan"))
}

test "on a phone the form and the list fit, and a finger adds a step" {
  tab = open_touch_screen(360, 700)
  tab.tap("Plan")
  tab.tap("Add a step")
  tab.type("Order", "Move cones")
  tab.type("To position", "2 car lengths from the south end")
  for box in tab.bounding_boxes(css("dialog select, dialog button")) {
    expect box.x >= 0.0 and box.x + box.width <= 360.0 and box.y + box.height <= 700.0
  }

  tab.tap("Add")
  expect tab.count(css(".steps li")) == 1 and not tab.overflows_horizontally(css("html"))
}
