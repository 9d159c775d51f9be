import test_tabs { becomes_true, css, open_tab, role, wait }
import ./playing { open_console }
import ./sim/morning { Morning }

with test_tabs

test "the lot starts with the first service's cars and the staff's" {
  tab = open_tab("/")
  expect tab.count(css(".parked .service-first")) == 150
  expect tab.count(css(".parked .service-both")) == 22
  expect tab.count(css(".parked .service-second")) == 0
}

test "the clock runs at the chosen speed, and only while it's started" {
  tab = open_console()
  wait(10s)
  expect tab.texts(role(:timer)) == ["10:30"]
  tab.click("Start")
  wait(13s)
  expect tab.texts(role(:timer)) == ["10:32"]
  tab.click("30×")
  wait(6s)
  tab.click("Pause")
  wait(10s)
  expect tab.texts(role(:timer)) == ["10:35"] and tab.is_visible("Resume")
}

test "the line reaches the road in the minute that the warning gave" {
  set_time_limit(120s)
  tab = open_console()
  expect tab.texts(css(".road-warning")) == ["The line will reach County Road at 10:42."]
  tab.click("30×")
  tab.click("Start")
  expect becomes_true(40s, () => tab.has_text(css(".road-warning"), "The line is on County Road"))
  expect tab.texts(role(:timer)) == ["10:42"]
}

test "the goals and the chart show the morning that's forecast" {
  tab = open_tab("/")
  var morning = Morning(:ordinary)
  var (seconds_on_road, longest_line) = (0, 0)
  while not morning.is_over() {
    morning.tick()
    if not morning.line.is_empty() { seconds_on_road += 2 }
    longest_line = max(longest_line, morning.line.size)
  }

  expect seconds_on_road == 13 * 60 + 44 and morning.times_to_leave.sum().ceil_div(150) == 63
  expect tab.texts(css(".goals strong")) == ["13 min 44 s", "0", "2 min 6 s"]
  expect tab.texts(css(".goals .met strong")) == ["0"]
  expect tab.count(css("rect.on-road[height='{longest_line}']")) > 0
  expect tab.count(css("rect.on-road[height='{longest_line + 1}']")) == 0
}
