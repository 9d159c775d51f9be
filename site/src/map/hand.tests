import test_tabs { BrowserTab, css }
import ../playing { drag, figures, listed_steps, open_console, open_touch_screen }
import ./geometry { map_width }

with test_tabs

const north_of_d = (640.0, 74.0)
const lawn = (840.0, 290.0)
const cones_on_d: List<Text> = ["10:30 Put out cones on Aisle D (north end) | Done."]

// One of the screen's pixels, in the map's units.
fn pixel(tab: BrowserTab) -> F64 { map_width / tab.bounding_box(css(".map")).width }

test "a press on the corner of some cones that slips a few pixels leaves them where they are" {
  tab = open_console()
  tab.resize(1440, 900)
  drag(tab, (840.0, 480.0), north_of_d)
  for slip in [1.0, 5.0] {
    drag(tab, (661.0, 62.0), (661.0 + slip * pixel(tab), 62.0))
    expect listed_steps(tab) == cones_on_d and figures(tab) == "9 min 28 s / 0 / 2 min 10 s"
  }
}

test "a pinch that begins on some cones leaves them, and one finger still puts them away" {
  tab = open_touch_screen(390, 844)
  tab.tap("Lanes")
  tab.tap("Cones on Aisle D")
  tab.finger_down(css(".map"), north_of_d.0, north_of_d.1)
  tab.finger_down(css(".map"), 400.0, 260.0, finger: 2)
  tab.finger_move(css(".map"), 280.0, 300.0, finger: 2)
  tab.finger_move(css(".map"), 880.0, 130.0)
  for finger in each([1, 2], [2, 1]) { tab.finger_up(finger) }
  expect listed_steps(tab) == cones_on_d

  tab.finger_down(css(".map"), north_of_d.0, north_of_d.1)
  tab.finger_move(css(".map"), lawn.0, lawn.1)
  tab.finger_up()
  expect listed_steps(tab) == []
}
