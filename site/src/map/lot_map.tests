import random
import test_tabs { BrowserTab, css, role }
import ../playing { choose, cone_store, drag, lawn, north_of_d, open_console, open_touch_screen }
import ./geometry { Point, map_top, map_width }

with test_tabs

test "on a phone the page fits, and a finger drags cones and taps lanes" {
  tab = open_touch_screen(390, 800)
  expect not tab.overflows_horizontally(css("html"))
  tab.finger_down(css(".map"), cone_store.0, cone_store.1)
  tab.finger_move(css(".map"), 600.0, 200.0)
  tab.finger_move(css(".map"), 400.0, 60.0)
  tab.finger_up()
  expect tab.count(css(".cones[transform^='translate(400.0 74.0)']")) == 1
  tab.tap(css(".lane[data-lane=aisle_f]"))
  expect tab.count(css(".lane.reversed")) == 1
}

test "when the map is zoomed in, a drag on a lane only pans it, and cones land under the pointer" {
  tab = open_console()
  tab.click("Lanes")
  tab.click("Cones on Aisle D")
  tab.click("Zoom in")
  test_tabs.wait(1s)
  drag(tab, (400.0, 260.0), (400.0, 460.0))
  test_tabs.wait(1s)
  expect tab.count(css(".lane.reversed")) == 0
  drag(tab, north_of_d, (400.0, 60.0))
  expect tab.count(css(".cones[transform^='translate(400.0 74.0)']")) == 1
}

test "it only rains on the rainy Sunday" {
  tab = open_console()
  expect tab.count(css(".rain")) == 0
  choose(tab, :rainy)
  expect tab.count(css(".rain")) == 1
}

// A test's own steps scroll their target into view, so these go by the window's pixels.
data Screen { tab: BrowserTab, width: F64, height: F64 }

fn Screen.new(width: Int, height: Int) -> Screen {
  Screen { tab: open_touch_screen(width, height), width: F64(width), height: F64(height) }
}

fn Screen.scrolled(self) -> F64 { -@tab.bounding_box(css("html")).y }

fn Screen.has(self, point: Point) -> Bool { 0.0 <= point.x <= @width and 0.0 <= point.y <= @height }

fn Screen.swipe(self, from: Point, to: Point) {
  expect @has(from) and @has(to)
  scrolled = @scrolled()
  @tab.finger_down(css("html"), from.x, from.y + scrolled)
  @tab.finger_move(css("html"), to.x, to.y + scrolled)
  @tab.finger_up()
  test_tabs.wait(1s)
}

// Swipes up or down, from the middle of the screen or else near an edge, until the page moves.
fn Screen.scroll(self, by: F64) -> Bool {
  if by < 0.0 and @scrolled() == 0.0 { return false }
  (x, y, before) = (@width / 2.0, @height / 2.0, @scrolled())
  starts = [(x, y), (20.0, y), (x, 60.0), (x, @height - 60.0), (x, 10.0), (x, @height - 10.0)]
  for from in starts.map(it => Point { x: it.0, y: it.1 }) {
    // The browser takes the first 15 pixels to tell a swipe from a tap.
    to = Point { x: from.x, y: (from.y - by - 15.0.copysign(by)).clamp(1.0, @height - 1.0) }
    if (to.y - from.y).abs() < 20.0 { continue }
    @swipe(from, to)
    if @scrolled() != before { return true }
  }

  false
}

// How far the target is below the middle of the screen.
fn Screen.offset_of(self, target: Str) -> F64 {
  box = @tab.bounding_box(target)
  box.y + box.height / 2.0 - @height / 2.0
}

// Scrolls until the target is in the middle of the screen, or the page will go no further.
fn Screen.center(self, target: Str) {
  for _ in 0..20 {
    offset = @offset_of(target)
    if offset.abs() < 10.0 or not @scroll(offset) { return }
  }
}

fn Screen.shows(self, target: Str) -> Bool {
  box = @tab.bounding_box(target)
  @has(Point { x: box.x, y: box.y }) and @has(Point { x: box.x + box.width, y: box.y + box.height })
}

fn Screen.reach(self, target: Str) {
  for _ in 0..20 {
    if @shows(target) or not @scroll(@offset_of(target)) { break }
  }

  expect @shows(target)
}

// Where a point of the map is drawn.
fn Screen.find(self, at: (F64, F64)) -> Point {
  box = @tab.bounding_box(css(".map"))
  scale = box.width / map_width
  Point { x: box.x + at.0 * scale, y: box.y + (at.1 - map_top) * scale }
}

test "on a phone held sideways, a finger gets from the map to the Plan tab and back to Pause" {
  set_time_limit(120s)
  (width, height) = each((844, 390), (915, 360), (667, 375))
  screen = Screen(width, height)
  tab = screen.tab
  tab.tap("Start")
  is_zoomed = each(false, true)
  if is_zoomed { tab.tap("Zoom in") }
  screen.center(css(".map-frame"))
  if is_zoomed {
    screen.swipe(screen.find((700.0, 400.0)), Point { x: 20.0, y: 20.0 })
  }

  screen.reach(css("#cone-store"))
  screen.reach(css(".lane[data-lane=aisle_h]"))
  screen.reach(role(:tab, "Plan"))
  tab.tap("Plan")
  screen.reach(role(:button, "Pause"))
  tab.tap("Pause")
  expect tab.is_visible("Resume") and tab.count(css(".steps li")) == 0

  screen.center(css(".map-frame"))
  if is_zoomed {
    screen.swipe(screen.find((700.0, 400.0)), Point { x: 20.0, y: 20.0 })
  }

  screen.swipe(screen.find(cone_store), screen.find((640.0, 646.0)))
  expect tab.texts(css(".steps .order")) == ["Put out cones on Aisle H (south end)"]
}

// The first few sizes have about the map's own shape, which leaves the least room beside it.
test "at any size and zoom, a finger gets from the map to everything else" {
  set_time_limit(120s)
  var rng = random.new(1)
  drawn = List.filled_by(6, _ => (320 + rng.below(1000), 280 + rng.below(800)))
  (width, height) = each([(480, 320), (800, 560), (999, 680), (1000, 560), (1400, 559)] + drawn)
  screen = Screen(width, height)
  for is_zoomed in [false, true] {
    if is_zoomed { screen.tab.tap("Zoom in") }
    for target in [css(".road-warning"), role(:tab, "Plan"), role(:button, "Start")] {
      screen.center(css(".map-frame"))
      screen.reach(target)
    }

    screen.reach(css(".map-frame"))
  }
}

// The browser's own zoom can fill the screen with a part of the map, however small the map is.
test "a swipe on a map that isn't zoomed in scrolls the page, unless it begins on a piece" {
  screen = Screen(844, 390)
  screen.center(css(".map-frame"))
  before = screen.scrolled()
  screen.swipe(screen.find(cone_store), screen.find(lawn))
  expect screen.scrolled() == before
  screen.swipe(screen.find((400.0, 560.0)), screen.find((400.0, 290.0)))
  expect screen.scrolled() > before and screen.tab.count(css(".lane.reversed")) == 0
}

test "a pinch zooms the map and not the page, whichever way the fingers spread" {
  tab = open_touch_screen(390, 844)
  (dx, dy) = each((200.0, 0.0), (0.0, 200.0))
  before = tab.bounding_box(css(".map"))
  tab.finger_down(css(".map"), 460.0, 300.0)
  tab.finger_down(css(".map"), 560.0, 420.0, finger: 2)
  tab.finger_move(css(".map"), 460.0 - dx, 300.0 - dy)
  for finger in [1, 2] { tab.finger_up(finger) }
  expect tab.bounding_box(css(".map")).width > 1.5 * before.width
  expect tab.bounding_box(css("html")).y == 0.0 and tab.count(css(".lane.reversed")) == 0
}
