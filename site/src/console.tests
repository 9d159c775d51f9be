import random
import test_tabs { BrowserTab, css, role, wait }
import ./playing {
  choose, click_aisles, figures, listed_steps, longer, open_console, open_plan, play_until,
}
import ./sim/morning { every_post }
import ./sim/plans { outward_plan, step_at, turn }

with test_tabs

test "a reload keeps the Sunday, the plan and the time" {
  tab = open_console()
  choose(tab, :easter)
  tab.click("Lanes")
  tab.click("Reverse Aisle B")
  play_until(tab, "10:32")
  tab.click("Cones on Aisle F")
  tab.reload()
  expect tab.count(css(".lane.reversed")) == 1 and tab.count(css(".cones")) == 1
  expect tab.is_visible("Easter") and tab.texts(role(:timer)) == ["10:32"]
}

// The chart's line for the present gives the exact tick.
fn all_that_shows(tab: BrowserTab) -> List<Text> {
  var shown: List<Text> = [
    tab.attribute(css(".line-chart .now"), "d") else panic("there's no chart"),
  ]
  for topic in ["Sections", "Lanes", "Volunteers", "Plan"] {
    tab.click(topic)
    shown += tab.texts(css(".top-bar > .ghost, .sermon, .map, .census, .panel"))
    shown += tab.texts(css("li:has([aria-pressed=true]) > span"))
  }

  shown
}

test "whatever the leader has done, the page comes back as it was left" {
  set_time_limit(240s)
  var rng = random.new(each(0..3))
  var tab = open_console()
  for _ in 0..20 {
    lane = Lane.all[rng.below(Lane.all.size)]
    match rng.below(12) {
      0..=2 => {
        tab.click("Lanes")
        tab.click(css("li[data-lane={lane.name}] button:last-child"))
      }
      3..=4 => {
        tab.click("Lanes")
        tab.click("Cones on {lane.title}")
      }
      5..=6 => {
        tab.click("Volunteers")
        tab.click("Volunteer at {words.post_name(every_post[rng.below(every_post.size)])}")
      }
      7 => {
        if not tab.is_disabled(longer) { tab.click(longer) }
      }
      8 => { choose(tab, Sunday.all[rng.below(Sunday.all.size)]) }
      else => {
        tab.press("3")
        tab.press("p")
        wait(5s)
        tab.press("p")
      }
    }

    left = all_that_shows(tab)
    if rng.chance(0.5) {
      tab.reload()
    } else {
      tab.close()
      tab = open_console()
    }

    expect all_that_shows(tab) == left
  }
}

test "two tabs that play at once each get their own morning back" {
  (first, second) = (open_console(), open_console())
  click_aisles(first, "b")
  click_aisles(second, "h")
  for tab in [first, second] { tab.click("Start") }
  wait(7s)
  for (tab, lane) in [(first, "aisle_b"), (second, "aisle_h")] {
    tab.reload()
    expect tab.attribute(css(".lane.reversed"), "data-lane") == lane
    expect tab.texts(role(:timer)) == ["10:31"] and tab.is_visible("Resume")
  }
}

// This is how the page saved a morning before it had plans.
fn open_with_saved(text: Str) -> BrowserTab {
  earlier = open_console()
  earlier.store(:local, "plans", none)
  earlier.store(:local, "morning", text)
  earlier.close()
  open_console()
}

test "a saved order that's refused is left out, and Try again keeps the rest" {
  tab = open_with_saved(
    `{"sunday":"rainy","now":999999999999,"entries":[{"at":0,"order":{"reverse":"north_ab"}},`
      + `{"at":0,"order":{"reverse":"aisle_b"}},{"at":1,"order":{"reverse":"aisle_h"}}]}`
  )
  expect tab.texts(role(:timer)) == ["11:00"] and tab.count(css(".lane.reversed")) == 2
  tab.click("Results")
  tab.click("Try again")
  expect tab.attribute(css(".lane.reversed"), "data-lane") == "aisle_b"
  expect tab.is_visible("A rainy Sunday") and tab.is_visible("Start")
}

test "a saved morning that can't be read gives a fresh one" {
  tab = open_with_saved(
    each(
      "",
      `{"sunday":"advent"}`,
      `{"sunday":"rainy","entries":[{"at":0,"order":{"move_cone":[null,118]}}]}`,
    )
  )
  expect tab.is_visible("An ordinary Sunday") and tab.is_visible("Start")
}

test "if the morning can't be saved, the page says so once, and plays on" {
  tab = open_console()
  tab.set_storage_full(true)
  play_until(tab, "10:31")
  expect tab.count(css(".toast")) == 1
  expect tab.is_visible("This morning couldn't be saved on this device.")
}

test "a plan that can't be saved still lasts while the page is open" {
  tab = open_console()
  tab.set_storage_full(true)
  click_aisles(tab, "b")
  choose(tab, :easter)
  expect tab.count(css(".lane.reversed")) == 0
  choose(tab, :ordinary)
  expect tab.count(css(".lane.reversed")) == 1
}

test "a plan plays to the figures that were forecast, at any speed" {
  set_time_limit(240s)
  (button, frame_rate) = each(("10×", 4), ("30×", 4), ("30×", 1))
  tab = open_plan(outward_plan())
  expect figures(tab) == "18 s / 0 / 1 min 2 s" and tab.count(css(".lane.reversed")) == 0
  tab.set_frame_rate(frame_rate)
  tab.click(button)
  tab.click("Start")
  wait(245s)
  expect tab.texts(css(".report .goals strong")) == ["18 s", "0", "1 min 2 s"]
  expect tab.count(css(".lane.reversed")) == 4 and tab.texts(css(".census li")).has("140 seated")
  expect tab.texts(css(".road-warning[data-state=clear]")) == ["County Road was blocked for 18 s."]
  tab.click("Try again")
  expect listed_steps(tab).size == 7 and figures(tab) == "18 s / 0 / 1 min 2 s"
}

test "a refused step is skipped with one notice, and later steps go on" {
  tab = open_plan([step_at(31, turn(:north_ab)), step_at(31, turn(:aisle_b))])
  expect tab.count(css(".toast")) == 0
  play_until(tab, "10:31")
  notice = "Skipped: 10:31, Make North lane A–B westbound. "
    + "Reversing North lane A–B would cut 24 cars off from every exit."
  expect tab.is_visible(notice) and tab.count(css(".toast[data-kind=warning]")) == 1
  expect tab.attribute(css(".lane.reversed"), "data-lane") == "aisle_b"
  play_until(tab, "10:35")
  expect not tab.is_visible(notice)
}

const not_emptying: Text = "The lane isn't emptying."
const nobody_there: Text = "Nobody is posted there."

// Which of those reasons the notices give. This then waits for them to fade.
fn take_skips(tab: BrowserTab) -> List<Text> {
  shown = [not_emptying, nobody_there].filter(it => tab.count(css(".toast"), showing: it) > 0)
  tab.hover(css("h1"))
  wait(30s)
  shown
}

test "a skipped 10:30 step gets another notice at Start over, or an edit to a step above it" {
  tab = open_plan([step_at(30, :call_off(:aisle_c)), step_at(30, turn(:aisle_b))])
  expect take_skips(tab) == []
  playing.add_step(tab, "10:30", "Release a volunteer", [("Place", "North gate")])
  expect take_skips(tab) == [nobody_there]
  tab.click("Start over")
  expect take_skips(tab) == [not_emptying, nobody_there]
  for _ in 0..2 { tab.click(longer) }
  expect take_skips(tab) == []
  tab.click("Retime 10:30, Make Aisle B northbound")
  tab.click("Retime")
  expect take_skips(tab) == [nobody_there]
  tab.click("Delete 10:30, Make Aisle B northbound")
  expect take_skips(tab) == []
  tab.click("Delete 10:30, Call off reversing Aisle C")
  expect take_skips(tab) == [nobody_there]
}

test "the chart marks the end of the service where the plan will put it" {
  tab = open_plan([step_at(33, :run_sermon_over(5))])
  expect tab.texts(css(".sermon > span")) == ["Sermon ends 10:35"]
  expect tab.attribute(css(".line-chart .dashed"), "d") == "M 120 0 v 72"
}

test "a tab that only looks at a Sunday doesn't replace the plan that another made for it" {
  (first, second) = (open_console(), open_console())
  choose(first, :easter)
  click_aisles(first, "b")
  first.close()
  click_aisles(second, "h")
  choose(second, :easter)
  second.reload()
  expect second.count(css(".lane.reversed")) == 0

  third = open_console()
  expect third.is_visible("Easter")
  expect third.attribute(css(".lane.reversed"), "data-lane") == "aisle_b"
  choose(third, :ordinary)
  expect third.attribute(css(".lane.reversed"), "data-lane") == "aisle_h"
}
