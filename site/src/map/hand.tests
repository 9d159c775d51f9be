import math { pi }
import random
import test_tabs { BrowserTab, css }
import ../playing {
  cone_store, drag, figures, lawn, listed_steps, north_of_d, open_console, open_touch_screen,
  post_at_b, volunteer_store,
}
import ./geometry { map_top, map_width }

with test_tabs

const zoom_button = (60.0, 50.0)
const cones_on_d: List<Text> = ["10:30 Put out cones on Aisle D (north end) | Done."]

// One of the screen's pixels, in the map's units.
fn pixel(tab: BrowserTab) -> F64 { map_width / tab.bounding_box(css(".map")).width }

test "a press on the corner of some cones that slips a few pixels leaves them where they are" {
  tab = open_console()
  tab.resize(1440, 900)
  drag(tab, cone_store, north_of_d)
  for slip in [1.0, 5.0] {
    drag(tab, (661.0, 62.0), (661.0 + slip * pixel(tab), 62.0))
    expect listed_steps(tab) == cones_on_d and figures(tab) == "9 min 28 s / 0 / 2 min 10 s"
  }
}

test "a pinch that begins on some cones changes nothing, and one finger still puts them away" {
  tab = open_touch_screen(390, 844)
  tab.tap("Lanes")
  tab.tap("Cones on Aisle D")
  unzoomed = pixel(tab)
  tab.finger_down(css(".map"), north_of_d.0, north_of_d.1)
  tab.finger_down(css(".map"), 400.0, 260.0, finger: 2)
  tab.finger_move(css(".map"), 280.0, 300.0, finger: 2)
  tab.finger_move(css(".map"), 880.0, 130.0)
  for finger in each([1, 2], [2, 1]) { tab.finger_up(finger) }
  expect listed_steps(tab) == cones_on_d and pixel(tab) == unzoomed

  tab.finger_down(css(".map"), north_of_d.0, north_of_d.1)
  tab.finger_move(css(".map"), lawn.0, lawn.1)
  tab.finger_up()
  expect listed_steps(tab) == []
}

// Cones and a volunteer, in the lot and in the store.
const pieces = [north_of_d, post_at_b, cone_store, volunteer_store]

fn set_out_pieces(tab: BrowserTab) -> List<Text> {
  for name in ["Lanes", "Cones on Aisle D", "Volunteers", "Volunteer at Crosswalk B"] {
    tab.click(name)
  }

  listed_steps(tab)
}

test "any piece is lifted just when the pointer has gone 6 pixels, however large the map is" {
  set_time_limit(120s)
  (width, height) = each((1440, 900), (390, 844))
  var rng = random.new(width)
  tab = open_console()
  tab.resize(width, height)
  steps = set_out_pieces(tab)
  for piece in pieces {
    for _ in 0..3 {
      (x, y) = (piece.0 + 20.0 * rng.float() - 10.0, piece.1 + 20.0 * rng.float() - 10.0)
      tab.point_at(css(".map"), x, y)
      tab.pointer_down()

      // It's how far the pointer is from the press that counts, and a piece that's up stays up.
      for (distance, lifted) in [(1.0, 0), (5.8, 0), (5.8, 0), (6.2, 1), (1.0, 1)] {
        (reach, angle) = (distance * pixel(tab), 2.0 * pi * rng.float())
        tab.point_at(css(".map"), x + reach * angle.cos(), y + reach * angle.sin())
        expect tab.count(css(".preview")) == lifted
      }

      tab.press("escape")
      tab.pointer_up()
    }
  }

  expect listed_steps(tab) == steps
}

// The point is in the units of a map that isn't zoomed in.
fn touch(tab: BrowserTab, at: (F64, F64), finger: Int) {
  tab.finger_down(css(".map-frame"), at.0 / pixel(tab), (at.1 - map_top) / pixel(tab), finger)
}

test "two fingers on the map change no step, wherever and whenever they land and lift" {
  set_time_limit(240s)
  var rng = random.new(1)

  // This is tall enough that the finger that's left can't scroll the map away.
  tab = open_touch_screen(390, 2000)
  steps = set_out_pieces(tab)
  places = pieces[..] + [lawn, (400.0, 600.0), zoom_button]

  // A pinch moves the map, so the fingers end up at points of its frame, in pixels.
  ends = [(137.0, 31.0), (231.0, 184.0), (70.0, 140.0)]
  for first in places {
    for second in places.filter(it => it != first) {
      touch(tab, first, finger: 1)
      if pieces.has(first) and rng.chance(0.5) { tab.finger_move(css(".map"), 520.0, 74.0) }
      touch(tab, second, finger: 2)
      var fingers = [1, 2]
      rng.shuffle(edit fingers)
      for finger in fingers {
        end = ends[rng.below(ends.size)]
        tab.finger_move(css(".map-frame"), end.0, end.1, finger)
        expect tab.count(css(".preview")) == 0
        tab.finger_up(finger)
      }

      expect tab.count(css(".toast")) == 0 and tab.count(css(".steps li")) == steps.size
      tab.press_in(css(".map-frame [tabindex='0']"), "0")
      test_tabs.wait(1s)
    }
  }

  expect listed_steps(tab) == steps
}
