// What the page's tests share.
import json
import test_tabs { BrowserTab, becomes_true, css, open_blank_tab, open_tab, role }
import ./sim/rehearsal { Step }
import ./sim/sundays { Sunday }

// Points on the map, in its own units. An aisle's is where the cones at that end are drawn.
pub const cone_store = (840.0, 480.0)
pub const volunteer_store = (840.0, 560.0)
pub const north_of_b = (400.0, 74.0)
pub const south_of_b = (400.0, 326.0)
pub const north_of_d = (640.0, 74.0)
pub const south_of_f = (400.0, 646.0)
pub const post_at_b = (434.0, 200.0)
pub const main_gate = (958.0, 324.0)
pub const north_gate = (958.0, 76.0)
pub const lawn = (840.0, 290.0)

// The sermon's buttons.
pub const longer = "Let the sermon run a minute longer"
pub const sooner = "End the sermon a minute sooner"

pub fn open_console() -> BrowserTab {
  tab = open_tab("/")
  tab.set_frame_rate(4)
  tab
}

pub fn open_touch_screen(width: Int, height: Int) -> BrowserTab {
  tab = open_blank_tab()
  tab.add_touch_screen()
  tab.resize(width, height)
  tab.visit("/")
  tab.set_frame_rate(4)
  tab
}

// Opens the ordinary Sunday at 10:30, with a plan that was saved earlier.
pub fn open_plan(steps: List<Step>) -> BrowserTab {
  save_plan(steps)
  open_console()
}

pub fn save_plan(steps: List<Step>) {
  earlier = open_console()
  earlier.store(:local, "plans", `{"plans":{"ordinary":` + json.encode(steps) + `}}`)
  earlier.close()
}

pub fn choose(tab: BrowserTab, sunday: Sunday) {
  tab.click(css(".top-bar > .ghost:not(.icon)"))
  tab.click("Play {sunday.title}")
}

pub fn copy_to(tab: BrowserTab, title: Str) {
  tab.click("Plan")
  tab.click("Copy to…")
  tab.click(role(:menuitem, title))
}

pub fn click_aisles(tab: BrowserTab, letters: Str) {
  for letter in letters.words() { tab.click(css(".lane[data-lane=aisle_{letter}]")) }
}

pub fn click_posts(tab: BrowserTab, names: [Text]) {
  for name in names { tab.click(css(".post[data-post='{name}']")) }
}

// `details` has the form's other fields. Those that aren't named are as the form last had them.
pub fn add_step(tab: BrowserTab, time: Str, kind: Str, details: [(Text, Text)]) {
  tab.click("Plan")
  tab.click("Add a step")
  tab.type("Time", time)
  tab.type("Order", kind)
  for (label, choice) in details { tab.type(label, choice) }
  tab.click("Add")
}

// Road blocked, families late, and the average time to get out.
pub fn figures(tab: BrowserTab) -> Text { tab.texts(css(".forecast .goals strong")).join(" / ") }

// Each step in the Plan tab, as its time, its order and what it says of itself.
pub fn listed_steps(tab: BrowserTab) -> List<Text> {
  tab.click("Plan")
  (orders, fates) = (tab.texts(css(".steps .order")), tab.texts(css(".steps small")))
  times = tab.texts(css(".steps time"))
  List.filled_by(times.size, i => "{times[i]} {orders[i]} | {fates[i]}")
}

pub fn listed_orders(tab: BrowserTab) -> List<Text> {
  tab.click("Plan")
  tab.texts(css(".steps .order"))
}

pub fn open_sheet(tab: BrowserTab) {
  tab.click("Plan")
  tab.click("Sheet")
}

pub fn sheet_lines(tab: BrowserTab) -> List<Text> {
  open_sheet(tab)
  lines = tab.texts(css(".instructions li"))
  tab.click("Close")
  lines
}

// Runs the clock until it shows this time, and pauses it there.
pub fn play_until(tab: BrowserTab, time: Str) {
  tab.click("30×")
  tab.click(if tab.is_visible("Start") { "Start" } else { "Resume" })
  expect becomes_true(70s, () => tab.texts(role(:timer)) == [time])
  if tab.is_visible("Pause") { tab.click("Pause") }
}

pub fn start_dragging(tab: BrowserTab, from: (F64, F64), to: (F64, F64)) {
  tab.point_at(css(".map"), from.0, from.1)
  tab.pointer_down()
  tab.point_at(css(".map"), to.0, to.1)
}

pub fn drag(tab: BrowserTab, from: (F64, F64), to: (F64, F64)) {
  start_dragging(tab, from, to)
  tab.pointer_up()
}
