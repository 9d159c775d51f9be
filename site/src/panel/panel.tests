// These read the page back, and compare it with a morning that the test has played for itself.
import test_tabs { BrowserTab, css, role }
import ../playing { longer, open_console, open_plan, play_until }
import ../rules/grounds { Gate, Lane, cells, spaces }
import ../sim/forecast { Goal, forecast }
import ../sim/morning { Morning, Order }
import ../sim/plans { step_at }
import ../sim/ticks { clock }
import ./forecast_card { goal_figure }

with test_tabs

// The chart is 360 units wide, so its line for the present gives the exact tick.
fn same_morning_as(tab: BrowserTab) -> Morning {
  path = tab.attribute(css(".line-chart .now"), "d") else panic("the chart has no present")
  x = path.words().list()[1].to_float() else panic("that's not a number")
  var morning = Morning(:ordinary)
  while F64(morning.now) < x * 900.0 / 360.0 - 0.5 { morning.tick() }
  expect tab.texts(role(:timer)) == [clock(morning.now)]
  morning
}

test "the figures in the middle of the rush are those of the morning" {
  set_time_limit(120s)
  tab = open_console()
  play_until(tab, "10:44")
  var morning = same_morning_as(tab)

  census = tab.texts(css(".census li"))
  expect census[1] == "{morning.count(:lingering)} lingering"
  expect census[2] == "{morning.count(:collecting_children)} getting children"
  expect census[5] == "{morning.times_to_leave.size} gone"

  taken = morning.lot.cars.count(car => car.place is :parked(space) and spaces[space].is_accessible)
  expect tab.has_text(css(".accessible-count"), ": {12 - taken} of 12 free.")

  crossing_its_end = morning.families.count(
    family => family.moved_at == morning.now and family.moved_from == :driving(Gate.main.top())
  )
  on_main_drive = crossing_its_end + morning.lot.cars.count(
    car => car.place is :driving(spot) and cells[spot].row == 9 and cells[spot].column > 16
  )
  while not morning.line.is_empty() { morning.tick() }
  expect tab.texts(css(".road-warning"))
    == ["The line is on County Road, until {clock(morning.now)}."]

  tab.click("Lanes")
  tab.click("Reverse Main drive")
  expect tab.texts(css("li[data-lane=main_drive] small")) == ["Reverses after {on_main_drive} cars"]
}

test "the forecast follows each kind of order that's given while the cars roll" {
  set_time_limit(120s)
  tab = open_console()
  play_until(tab, "10:32")
  var morning = same_morning_as(tab)
  orders: List<(Text, Text, Order)> = [
    ("Lanes", longer, :run_sermon_over(1)),
    ("Lanes", "Reverse Aisle D", :reverse(:aisle_d, :against_paint)),
    ("Lanes", "Cones on Aisle B", :move_cone(none, Lane.aisle_b.gaps().first())),
    ("Volunteers", "Volunteer at Main gate", :move_volunteer(none, :gate(:main))),
  ]
  for (list, button, order) in orders {
    before = tab.texts(css(".goals strong"))
    tab.click(list)
    tab.click(button)
    morning.obey(order)
    outcome = forecast(morning)
    figures = Goal.all.map(goal => goal_figure(goal, outcome))
    expect figures != before and tab.texts(css(".goals strong")) == figures
  }
}

test "each bar of the chart is the line at its worst in those twenty seconds" {
  tab = open_console()
  var morning = Morning(:ordinary)
  for bar in 0..90 {
    var worst = (0, 0)
    for _ in 0..10 {
      morning.tick()
      worst = max(worst, (morning.line.size, morning.lines[morning.now].on_drives))
    }

    (on_road, on_drives) = worst
    expect tab.attribute(css("rect.on-drives[x='{bar * 4}']"), "height") == "{on_drives}"
    expect tab.attribute(css("rect.on-road[x='{bar * 4}']"), "height") == "{on_road}"
    expect tab.attribute(css("rect.on-road[x='{bar * 4}']"), "y") == "{on_drives}"
  }
}

test "the chart marks the end of the service where the plan will put it" {
  tab = open_plan([step_at(33, :run_sermon_over(5))])
  expect tab.texts(css(".sermon > span")) == ["Sermon ends 10:35"]
  expect tab.attribute(css(".line-chart .dashed"), "d") == "M 120 0 v 72"
}
