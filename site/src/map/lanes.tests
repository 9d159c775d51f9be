import test_tabs { BrowserTab, css }
import ../playing { click_aisles, open_console, play_until }

with test_tabs

fn open_lanes() -> BrowserTab {
  tab = open_console()
  tab.click("Lanes")
  tab
}

fn state_of(tab: BrowserTab, lane: Str) -> List<Text> {
  tab.texts(css("li[data-lane={lane}] small"))
}

test "a click on an empty lane turns its arrows round, and changes the forecast" {
  tab = open_lanes()
  before = tab.texts(css(".goals strong"))
  first_arrow = css(".lane[data-lane=aisle_b] rect + .arrow")
  expect tab.attribute(first_arrow, "transform") == "translate(400.0 60.0) rotate(90)"
  click_aisles(tab, "b")
  expect tab.attribute(first_arrow, "transform") == "translate(400.0 60.0) rotate(270)"
  expect state_of(tab, "aisle_b") == ["Northbound"]
  expect tab.texts(css(".goals strong")) != before

  tab.click("Reverse Aisle B")
  expect state_of(tab, "aisle_b") == ["Southbound"] and tab.texts(css(".goals strong")) == before
}

test "a busy lane waits to empty before it reverses, and says when it has" {
  set_time_limit(120s)
  tab = open_lanes()
  play_until(tab, "10:45")
  tab.click("Reverse Main drive")
  expect tab.count(css(".lane.clearing")) == 1 and tab.count(css(".lane.reversed")) == 0
  expect tab.has_text(css("li[data-lane=main_drive]"), "Reverses after")
  play_until(tab, "10:47")
  expect state_of(tab, "main_drive") == ["Exit"]
  expect tab.is_visible("Main drive has emptied and reversed: exit.")
}

test "a reversal can be called off while the lane is emptying" {
  set_time_limit(120s)
  tab = open_lanes()
  play_until(tab, "10:45")
  tab.click("Reverse Main drive")
  tab.click("Call off reversing Main drive")
  play_until(tab, "10:47")
  expect state_of(tab, "main_drive") == ["Entrance"]
}

test "reversing an aisle's only way out is refused, and shows whose cars it would trap" {
  tab = open_lanes()
  tab.click("Reverse North lane A–B")
  expect tab.is_visible("Reversing North lane A–B would cut 24 cars off from every exit.")
  expect tab.count(css(".car.cut-off")) == 24 and state_of(tab, "north_ab") == ["Eastbound"]
  test_tabs.wait(5s)
  expect tab.count(css(".car.cut-off")) == 0
}

test "a reversal is dropped, with a notice, if cones placed since would trap the aisle's cars" {
  set_time_limit(120s)
  tab = open_lanes()
  play_until(tab, "10:42")
  tab.click("Reverse Aisle C")
  tab.click("Cones on Aisle C")
  play_until(tab, "10:44")
  expect tab.is_visible("Aisle C wasn't reversed, since that would now cut cars off.")
  expect state_of(tab, "aisle_c") == ["Northbound"]
}
