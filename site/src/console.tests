import test_tabs { css, role }
import ./playing { open_console, play_until }

with test_tabs

test "a reload keeps the Sunday, the plan and the time" {
  tab = open_console()
  tab.click("An ordinary Sunday")
  tab.click("Play Easter")
  tab.click("Lanes")
  tab.click("Reverse Aisle B")
  play_until(tab, "10:32")
  tab.click("Cones on Aisle F")
  tab.reload()
  expect tab.count(css(".lane.reversed")) == 1 and tab.count(css(".cones")) == 1
  expect tab.is_visible("Easter") and tab.texts(role(:timer)) == ["10:32"]
}
