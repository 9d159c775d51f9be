import random
import test_tabs { BrowserTab, css, role, wait }
import ./map/targets { every_post }
import ./playing { open_console, play_until }

with test_tabs

test "a reload keeps the Sunday, the plan and the time" {
  tab = open_console()
  tab.click("An ordinary Sunday")
  tab.click("Play Easter")
  tab.click("Lanes")
  tab.click("Reverse Aisle B")
  play_until(tab, "10:32")
  tab.click("Cones on Aisle F")
  tab.reload()
  expect tab.count(css(".lane.reversed")) == 1 and tab.count(css(".cones")) == 1
  expect tab.is_visible("Easter") and tab.texts(role(:timer)) == ["10:32"]
}

// The chart's line for the present gives the exact tick.
fn all_that_shows(tab: BrowserTab) -> List<Text> {
  var shown: List<Text> = [
    tab.attribute(css(".line-chart .now"), "d") else panic("there's no chart"),
  ]
  for topic in ["Sections", "Lanes", "Volunteers"] {
    tab.click(topic)
    shown += tab.texts(css(".top-bar > .ghost, .sermon, .map, .census, .panel"))
    shown += tab.texts(css("li:has([aria-pressed=true]) > span"))
  }

  shown
}

test "whatever the leader has done, the page comes back as it was left" {
  set_time_limit(240s)
  var rng = random.new(each(0..3))
  var tab = open_console()
  for _ in 0..20 {
    lane = Lane.all[rng.below(Lane.all.size)]
    match rng.below(12) {
      0..=2 => {
        tab.click("Lanes")
        tab.click(css("li[data-lane={lane.name}] button:last-child"))
      }
      3..=4 => {
        tab.click("Lanes")
        tab.click("Cones on {lane.title}")
      }
      5..=6 => {
        tab.click("Volunteers")
        tab.click("Volunteer at {words.post_name(every_post[rng.below(every_post.size)])}")
      }
      7 => {
        longer = "Let the sermon run a minute longer"
        if not tab.is_disabled(longer) { tab.click(longer) }
      }
      8 => {
        tab.click(css(".top-bar > .ghost:not(.icon)"))
        tab.click("Play {Sunday.all[rng.below(Sunday.all.size)].title}")
      }
      else => {
        tab.press("3")
        tab.press("p")
        wait(5s)
        tab.press("p")
      }
    }

    left = all_that_shows(tab)
    if rng.chance(0.5) {
      tab.reload()
    } else {
      tab.close()
      tab = open_console()
    }

    expect all_that_shows(tab) == left
  }
}
