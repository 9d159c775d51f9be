import test_tabs { BrowserTab, becomes_true, css, open_tab, role, wait }
import ./playing {
  choose, click_aisles, click_posts, figures, longer, open_console, play_until, sheet_lines, sooner,
}
import ./sim/morning { Morning }
import ./sim/sundays { Sunday }

with test_tabs

test "the lot starts with the first service's cars and the staff's" {
  tab = open_tab("/")
  expect tab.count(css(".parked .service-first")) == 150
  expect tab.count(css(".parked .service-both")) == 22
  expect tab.count(css(".parked .service-second")) == 0
}

fn banner(tab: BrowserTab) -> Text { tab.texts(css(".road-warning")).join("") }

fn goals_met(tab: BrowserTab) -> Int { tab.count(css(".forecast .goals .met")) }

const example_posts: List<Text> = ["Main gate", "North gate", "South gate", "Crosswalk A"]

test "the README's example goes as it's shown" {
  tab = open_console()
  expect banner(tab) == "The line will reach County Road at 10:43."
  expect figures(tab) == "10 min 8 s / 0 / 2 min 12 s"
  click_aisles(tab, "b d f h")
  expect banner(tab) == "The line will reach County Road at 10:53."
  expect figures(tab) == "1 min 38 s / 0 / 1 min 26 s"
  click_posts(tab, example_posts)
  expect banner(tab) == "No line on County Road from now to 11:00."
  expect figures(tab) == "0 s / 0 / 52 s" and goals_met(tab) == 3
  expect sheet_lines(tab).size == 8
}

test "the example's eight orders meet every goal on the other Sundays, except Easter" {
  (sunday, expected, goals) = each(
    (Sunday.donuts, "18 s / 0 / 52 s", 3),
    (Sunday.rainy, "0 s / 0 / 1 min 8 s", 3),
    (Sunday.easter, "40 s / 0 / 54 s", 2),
  )
  tab = open_console()
  choose(tab, sunday)
  click_aisles(tab, "b d f h")
  click_posts(tab, example_posts)
  expect figures(tab) == expected and goals_met(tab) == goals

  // The road's goal forgives a moment's wait, but the banner still warns of it.
  if sunday == :donuts {
    expect banner(tab) == "The line will reach County Road at 10:49."
  }
}

test "the clock runs at the chosen speed, and only while it's started" {
  tab = open_console()
  wait(10s)
  expect tab.texts(role(:timer)) == ["10:30"]
  tab.click("Start")
  wait(13s)
  expect tab.texts(role(:timer)) == ["10:32"]
  tab.click("30×")
  wait(6s)
  tab.click("Pause")
  wait(10s)
  expect tab.texts(role(:timer)) == ["10:35"] and tab.is_visible("Resume")
}

test "the line reaches the road in the minute that the warning gave" {
  set_time_limit(120s)
  tab = open_console()
  expect tab.texts(css(".road-warning")) == ["The line will reach County Road at 10:43."]
  tab.click("30×")
  tab.click("Start")
  expect becomes_true(40s, () => tab.has_text(css(".road-warning"), "The line is on County Road"))
  expect tab.texts(role(:timer)) == ["10:43"]
}

test "the goals and the chart show the morning that's forecast" {
  tab = open_tab("/")
  var morning = Morning(:ordinary)
  var (seconds_on_road, longest_line) = (0, 0)
  while not morning.is_over() {
    morning.tick()
    if not morning.line.is_empty() { seconds_on_road += 2 }
    longest_line = max(longest_line, morning.line.size)
  }

  expect seconds_on_road == 10 * 60 + 8 and morning.times_to_leave.sum().ceil_div(150) == 66
  expect tab.texts(css(".goals strong")) == ["10 min 8 s", "0", "2 min 12 s"]
  expect tab.texts(css(".goals .met strong")) == ["0"]
  expect tab.count(css("rect.on-road[height='{longest_line}']")) > 0
  expect tab.count(css("rect.on-road[height='{longest_line + 1}']")) == 0
}

test "the sermon runs from none to ten minutes over" {
  tab = open_console()
  expect tab.is_disabled(sooner)
  for _ in 0..10 { tab.click(longer) }
  expect tab.texts(css(".sermon > span")) == ["Sermon ends 10:45"]
  expect tab.is_disabled(longer)
  tab.click(sooner)
  expect tab.texts(css(".sermon > span")) == ["Sermon ends 10:44"]
}

test "a long sermon keeps everybody in church, and can't be changed once it has ended" {
  set_time_limit(120s)
  tab = open_console()
  for _ in 0..2 { tab.click(longer) }
  play_until(tab, "10:36")
  expect tab.texts(css(".census li"))[0] == "150 in church"
  expect tab.is_disabled(sooner)
  play_until(tab, "10:37")
  expect tab.texts(css(".census li"))[0] == "0 in church"
  expect tab.texts(css(".sermon > span")) == ["Sermon ended 10:37"]
  expect tab.is_disabled(longer)
}

fn census(tab: BrowserTab, service: Str) -> List<Int> {
  tab.texts(css(".census .service-{service} strong"))
    .map(text => text.to_int() else panic("not a number"))
}

test "the census counts every family once, and agrees with the map" {
  set_time_limit(120s)
  tab = open_console()
  play_until(tab, "10:44")
  (first, second) = (census(tab, "first"), census(tab, "second"))
  expect first.sum() == 150 and second.sum() == 140
  expect tab.texts(css(".road-count")) == ["{second[1]} waiting"]
  expect tab.count(css(".car text")) == second[2]

  // A car that's pulling in counts as walking in, but isn't drawn among the parked ones yet.
  expect second[3] + second[4] - tab.count(css(".parked .service-second")) is 0..=3
  expect first[1] + first[2] > 0 and tab.count(css(".people.service-first")) >= first[1] + first[2]
}

test "the keys start the clock, change its speed and open the help, which pauses it" {
  tab = open_console()
  expect tab.is_visible("Then press Start.")
  tab.press("3")
  tab.press("p")
  wait(5s)
  expect tab.texts(role(:timer)) == ["10:32"] and not tab.is_visible("Then press Start.")
  tab.press("?")
  wait(5s)
  tab.click("Got it")
  expect tab.texts(role(:timer)) == ["10:32"] and tab.is_visible("Resume")
}

test "the keys 1 and 2 choose the slow speed and the usual one" {
  tab = open_console()
  tab.press("1")
  tab.press("p")
  wait(31s)
  expect tab.texts(role(:timer)) == ["10:32"]
  tab.press("2")
  wait(12s)
  expect tab.texts(role(:timer)) == ["10:34"]
}

test "clicking about at random breaks nothing" {
  set_time_limit(240s)
  tab = open_console()
  tab.run_random_steps(80)
}
