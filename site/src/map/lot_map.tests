import test_tabs { css, open_blank_tab }
import ../playing { drag, open_console }

with test_tabs

test "on a phone the page fits, and a finger drags cones and taps lanes" {
  tab = open_blank_tab()
  tab.add_touch_screen()
  tab.resize(390, 800)
  tab.visit("/")
  expect not tab.overflows_horizontally(css("html"))
  tab.finger_down(css(".map"), 840.0, 480.0)
  tab.finger_move(css(".map"), 600.0, 200.0)
  tab.finger_move(css(".map"), 400.0, 60.0)
  tab.finger_up()
  expect tab.count(css(".cones[transform^='translate(400.0 74.0)']")) == 1
  tab.tap(css(".lane[data-lane=aisle_f]"))
  expect tab.count(css(".lane.reversed")) == 1
}

test "when the map is zoomed in, a drag on a lane only pans it, and cones land under the pointer" {
  tab = open_console()
  tab.click("Lanes")
  tab.click("Cones on Aisle D")
  tab.click("Zoom in")
  test_tabs.wait(1s)
  drag(tab, (400.0, 260.0), (400.0, 460.0))
  test_tabs.wait(1s)
  expect tab.count(css(".lane.reversed")) == 0
  drag(tab, (640.0, 74.0), (400.0, 60.0))
  expect tab.count(css(".cones[transform^='translate(400.0 74.0)']")) == 1
}

test "it only rains on the rainy Sunday" {
  tab = open_console()
  expect tab.count(css(".rain")) == 0
  tab.click("An ordinary Sunday")
  tab.click("Play A rainy Sunday")
  expect tab.count(css(".rain")) == 1
}
