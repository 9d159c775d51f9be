import test_tabs { BrowserTab, css, role }
import ../playing { choose, open_console, play_until }

with test_tabs

fn set_up_a_good_plan(tab: BrowserTab) {
  tab.click("Lanes")
  for letter in ["B", "D", "F", "H"] { tab.click("Reverse Aisle {letter}") }
  tab.click("Volunteers")
  for post in ["Main gate", "North gate", "South gate", "Crosswalk A"] {
    tab.click("Volunteer at {post}")
  }
}

test "a morning ends as it was forecast, its stars are kept, and trying again keeps the plan" {
  set_time_limit(240s)
  tab = open_console()
  set_up_a_good_plan(tab)
  promised = tab.texts(css(".goals strong"))
  play_until(tab, "10:58")
  tab.click("Volunteer at Crosswalk A")
  play_until(tab, "11:00")
  expect tab.texts(css(".report .goals strong")) == promised
  expect tab.attribute(css(".report .stars"), "aria-label") == "3 of 3 stars"
  expect tab.has_text(css(".comparison"), "for 10 min 8 s, and taken 2 min 12 s to")
  expect tab.texts(css(".census li")).has("140 seated")

  tab.click("Try again")
  expect tab.texts(role(:timer)) == ["10:30"] and tab.is_visible("Start")
  expect tab.count(css(".lane.reversed")) == 4 and tab.count(css(".post")) == 11 - 4
  expect tab.texts(css(".goals strong")) == promised

  tab.reload()
  tab.click("An ordinary Sunday")
  expect tab.count(css(".sundays .stars")) == 1
  expect tab.attribute(css(".sundays .stars"), "aria-label") == "3 of 3 stars"
}

test "a worse morning doesn't replace the best, and nothing can be changed once it's over" {
  set_time_limit(240s)
  tab = open_console()
  tab.store(:local, "best", `{"stars":{"ordinary":2}}`)
  play_until(tab, "11:00")
  expect tab.attribute(css(".report .stars"), "aria-label") == "1 of 3 stars"
  expect tab.stored(:local, "best") == `{"stars":{"ordinary":2}}`
  tab.press("escape")
  expect tab.texts(css(".road-warning[data-state=blocked]"))
    == ["County Road was blocked for 10 min 8 s."]
  tab.click("Lanes")
  expect tab.is_disabled("Reverse Aisle B") and tab.is_disabled("Cones on Aisle B")
  tab.click("Results")
  expect tab.is_visible("A trial of patience")
}

test "each Sunday has its own stars and its own setup, which lasts for any number of tries" {
  set_time_limit(240s)
  tab = open_console()
  tab.click("Lanes")
  tab.click("Reverse Aisle B")
  choose(tab, :easter)
  tab.click("Reverse Aisle H")
  for _ in 0..2 {
    play_until(tab, "11:00")
    tab.click("Try again")
    expect tab.count(css(".lane.reversed")) == 1
      and tab.count(css(".lane.reversed[data-lane=aisle_h]")) == 1
  }

  var morning = Morning(:easter)
  morning.obey(:reverse(:aisle_h, :against_paint))
  expect tab.stored(:local, "best")
    == `{"stars":{"easter":` + "{forecast(morning).stars(:easter)}" + `}}`
}

test "choosing a Sunday stops the clock and starts that one at 10:30, and Cancel changes nothing" {
  tab = open_console()
  set_up_a_good_plan(tab)
  play_until(tab, "10:31")
  tab.click("Resume")
  tab.click("An ordinary Sunday")
  test_tabs.wait(10s)
  tab.click("Cancel")
  expect tab.texts(role(:timer)) == ["10:31"] and tab.count(css(".lane.reversed")) == 4

  choose(tab, :easter)
  expect tab.texts(role(:timer)) == ["10:30"] and tab.count(css(".lane.reversed")) == 0
  expect tab.count(css(".parked .car")) == 14 + 168 and tab.count(css(".post")) == 11
  expect tab.texts(css(".goals small"))[2] == "goal 1 min 10 s"
  expect tab.texts(css(".goals strong"))[1] == "{forecast(Morning(:easter)).late}"
}
