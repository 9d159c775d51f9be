import random
import test_tabs { BrowserTab, css, role, wait }
import ./map/targets { every_post }
import ./playing { open_console, play_until }

with test_tabs

test "a reload keeps the Sunday, the plan and the time" {
  tab = open_console()
  tab.click("An ordinary Sunday")
  tab.click("Play Easter")
  tab.click("Lanes")
  tab.click("Reverse Aisle B")
  play_until(tab, "10:32")
  tab.click("Cones on Aisle F")
  tab.reload()
  expect tab.count(css(".lane.reversed")) == 1 and tab.count(css(".cones")) == 1
  expect tab.is_visible("Easter") and tab.texts(role(:timer)) == ["10:32"]
}

// The chart's line for the present gives the exact tick.
fn all_that_shows(tab: BrowserTab) -> List<Text> {
  var shown: List<Text> = [
    tab.attribute(css(".line-chart .now"), "d") else panic("there's no chart"),
  ]
  for topic in ["Sections", "Lanes", "Volunteers"] {
    tab.click(topic)
    shown += tab.texts(css(".top-bar > .ghost, .sermon, .map, .census, .panel"))
    shown += tab.texts(css("li:has([aria-pressed=true]) > span"))
  }

  shown
}

test "whatever the leader has done, the page comes back as it was left" {
  set_time_limit(240s)
  var rng = random.new(each(0..3))
  var tab = open_console()
  for _ in 0..20 {
    lane = Lane.all[rng.below(Lane.all.size)]
    match rng.below(12) {
      0..=2 => {
        tab.click("Lanes")
        tab.click(css("li[data-lane={lane.name}] button:last-child"))
      }
      3..=4 => {
        tab.click("Lanes")
        tab.click("Cones on {lane.title}")
      }
      5..=6 => {
        tab.click("Volunteers")
        tab.click("Volunteer at {words.post_name(every_post[rng.below(every_post.size)])}")
      }
      7 => {
        longer = "Let the sermon run a minute longer"
        if not tab.is_disabled(longer) { tab.click(longer) }
      }
      8 => {
        tab.click(css(".top-bar > .ghost:not(.icon)"))
        tab.click("Play {Sunday.all[rng.below(Sunday.all.size)].title}")
      }
      else => {
        tab.press("3")
        tab.press("p")
        wait(5s)
        tab.press("p")
      }
    }

    left = all_that_shows(tab)
    if rng.chance(0.5) {
      tab.reload()
    } else {
      tab.close()
      tab = open_console()
    }

    expect all_that_shows(tab) == left
  }
}

test "two tabs that play at once each get their own morning back" {
  (first, second) = (open_console(), open_console())
  first.click(css(".lane[data-lane=aisle_b]"))
  second.click(css(".lane[data-lane=aisle_h]"))
  for tab in [first, second] { tab.click("Start") }
  wait(7s)
  for (tab, lane) in [(first, "aisle_b"), (second, "aisle_h")] {
    tab.reload()
    expect tab.attribute(css(".lane.reversed"), "data-lane") == lane
    expect tab.texts(role(:timer)) == ["10:31"] and tab.is_visible("Resume")
  }
}

fn open_with_saved(text: Str) -> BrowserTab {
  earlier = open_console()
  earlier.store(:local, "morning", text)
  earlier.close()
  open_console()
}

test "a saved order that's refused is left out, and Try again keeps the rest of the setup" {
  tab = open_with_saved(
    `{"sunday":"rainy","now":999999999999,"entries":[{"at":0,"order":{"reverse":"north_ab"}},`
      + `{"at":0,"order":{"reverse":"aisle_b"}},{"at":1,"order":{"reverse":"aisle_h"}}]}`
  )
  expect tab.texts(role(:timer)) == ["11:00"] and tab.count(css(".lane.reversed")) == 2
  tab.click("Results")
  tab.click("Try again")
  expect tab.attribute(css(".lane.reversed"), "data-lane") == "aisle_b"
  expect tab.is_visible("A rainy Sunday") and tab.is_visible("Start")
}

test "a saved morning that can't be read gives a fresh one" {
  tab = open_with_saved(
    each(
      "",
      `{"sunday":"advent"}`,
      `{"sunday":"rainy","entries":[{"at":0,"order":{"move_cone":[null,118]}}]}`,
    )
  )
  expect tab.is_visible("An ordinary Sunday") and tab.is_visible("Start")
}

test "if the morning can't be saved, the page says so once, and plays on" {
  tab = open_console()
  tab.set_storage_full(true)
  play_until(tab, "10:31")
  expect tab.count(css(".toast")) == 1
  expect tab.is_visible("This morning couldn't be saved on this device.")
}
