import test_tabs { BrowserTab, becomes_true, css, open_tab, role }
import ./playing { choose, click_aisles, click_posts, figures, open_console, sheet_lines }
import ./sim/morning { Morning }
import ./sim/sundays { Sunday }

with test_tabs

test "the lot starts with the first service's cars and the staff's" {
  tab = open_tab("/")
  expect tab.count(css(".parked .service-first")) == 150
  expect tab.count(css(".parked .service-both")) == 22
  expect tab.count(css(".parked .service-second")) == 0
}

fn banner(tab: BrowserTab) -> Text { tab.texts(css(".road-warning")).join("") }

fn goals_met(tab: BrowserTab) -> Int { tab.count(css(".forecast .goals .met")) }

const example_posts: List<Text> = ["Main gate", "North gate", "South gate", "Crosswalk A"]

test "the README's example goes as it's shown" {
  tab = open_console()
  expect banner(tab) == "The line will reach County Road at 10:43."
  expect figures(tab) == "10 min 8 s / 0 / 2 min 12 s"
  click_aisles(tab, "b d f h")
  expect banner(tab) == "The line will reach County Road at 10:53."
  expect figures(tab) == "1 min 38 s / 0 / 1 min 26 s"
  click_posts(tab, example_posts)
  expect banner(tab) == "No line on County Road from now to 11:00."
  expect figures(tab) == "0 s / 0 / 52 s" and goals_met(tab) == 3
  expect sheet_lines(tab).size == 8
}

test "the example's eight orders meet every goal on the other Sundays, except Easter" {
  (sunday, expected, goals) = each(
    (Sunday.donuts, "18 s / 0 / 52 s", 3),
    (Sunday.rainy, "0 s / 0 / 1 min 8 s", 3),
    (Sunday.easter, "40 s / 0 / 54 s", 2),
  )
  tab = open_console()
  choose(tab, sunday)
  click_aisles(tab, "b d f h")
  click_posts(tab, example_posts)
  expect figures(tab) == expected and goals_met(tab) == goals

  // The road's goal forgives a moment's wait, but the banner still warns of it.
  if sunday == :donuts {
    expect banner(tab) == "The line will reach County Road at 10:49."
  }
}

test "the line reaches the road in the minute that the warning gave" {
  set_time_limit(120s)
  tab = open_console()
  expect tab.texts(css(".road-warning")) == ["The line will reach County Road at 10:43."]
  tab.click("30×")
  tab.click("Start")
  expect becomes_true(40s, () => tab.has_text(css(".road-warning"), "The line is on County Road"))
  expect tab.texts(role(:timer)) == ["10:43"]
}

test "the goals and the chart show the morning that's forecast" {
  tab = open_tab("/")
  var morning = Morning(:ordinary)
  var (seconds_on_road, longest_line) = (0, 0)
  while not morning.is_over() {
    morning.tick()
    if not morning.line.is_empty() { seconds_on_road += 2 }
    longest_line = max(longest_line, morning.line.size)
  }

  expect seconds_on_road == 10 * 60 + 8 and morning.times_to_leave.sum().ceil_div(150) == 66
  expect tab.texts(css(".goals strong")) == ["10 min 8 s", "0", "2 min 12 s"]
  expect tab.texts(css(".goals .met strong")) == ["0"]
  expect tab.count(css("rect.on-road[height='{longest_line}']")) > 0
  expect tab.count(css("rect.on-road[height='{longest_line + 1}']")) == 0
}

test "clicking about at random breaks nothing" {
  set_time_limit(240s)
  tab = open_console()
  tab.run_random_steps(80)
}
