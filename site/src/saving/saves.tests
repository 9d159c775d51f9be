import random
import test_tabs { BrowserTab, css, role, wait }
import ../playing {
  choose, click_aisles, copy_to, listed_orders, listed_steps, longer, open_console, open_plan,
  play_until,
}
import ../rules/grounds { Lane }
import ../sim/morning { every_post }
import ../sim/plans { step_at, turn }
import ../words
import ./reopening { in_a_new_tab, saved_orders, summary }

with test_tabs

test "a reload keeps the Sunday, the plan and the time" {
  tab = open_console()
  choose(tab, :easter)
  tab.click("Lanes")
  tab.click("Reverse Aisle B")
  play_until(tab, "10:32")
  tab.click("Cones on Aisle F")
  tab.reload()
  expect tab.count(css(".lane.reversed")) == 1 and tab.count(css(".cones")) == 1
  expect tab.is_visible("Easter") and tab.texts(role(:timer)) == ["10:32"]
}

// The chart's line for the present gives the exact tick.
fn all_that_shows(tab: BrowserTab) -> List<Text> {
  var shown: List<Text> = [
    tab.attribute(css(".line-chart .now"), "d") else panic("there's no chart"),
  ]
  for topic in ["Sections", "Lanes", "Volunteers", "Plan"] {
    tab.click(topic)
    shown += tab.texts(css(".top-bar > .ghost, .sermon, .map, .census, .panel"))
    shown += tab.texts(css("li:has([aria-pressed=true]) > span"))
  }

  shown
}

test "whatever the leader has done, the page comes back as it was left" {
  set_time_limit(240s)
  var rng = random.new(each(0..3))
  var tab = open_console()
  for _ in 0..20 {
    lane = Lane.all[rng.below(Lane.all.size)]
    match rng.below(12) {
      0..=2 => {
        tab.click("Lanes")
        tab.click(css("li[data-lane={lane.name}] button:last-child"))
      }
      3..=4 => {
        tab.click("Lanes")
        tab.click("Cones on {lane.title}")
      }
      5..=6 => {
        tab.click("Volunteers")
        tab.click("Volunteer at {words.post_name(every_post[rng.below(every_post.size)])}")
      }
      7 => {
        if not tab.is_disabled(longer) { tab.click(longer) }
      }
      8 => { choose(tab, Sunday.all[rng.below(Sunday.all.size)]) }
      else => {
        tab.press("3")
        tab.press("p")
        wait(5s)
        tab.press("p")
      }
    }

    left = all_that_shows(tab)
    if rng.chance(0.5) {
      tab.reload()
    } else {
      tab.close()
      tab = open_console()
    }

    expect all_that_shows(tab) == left
  }
}

test "two tabs that play at once each get their own morning back" {
  (first, second) = (open_console(), open_console())
  click_aisles(first, "b")
  click_aisles(second, "h")
  for tab in [first, second] { tab.click("Start") }
  wait(7s)
  for (tab, lane) in [(first, "aisle_b"), (second, "aisle_h")] {
    tab.reload()
    expect tab.attribute(css(".lane.reversed"), "data-lane") == lane
    expect tab.texts(role(:timer)) == ["10:31"] and tab.is_visible("Resume")
  }
}

test "a tab that only looks at a Sunday doesn't replace the plan that another made for it" {
  (first, second) = (open_console(), open_console())
  choose(first, :easter)
  click_aisles(first, "b")
  first.close()
  click_aisles(second, "h")
  choose(second, :easter)
  second.reload()
  expect second.count(css(".lane.reversed")) == 0

  third = open_console()
  expect third.is_visible("Easter")
  expect third.attribute(css(".lane.reversed"), "data-lane") == "aisle_b"
  choose(third, :ordinary)
  expect third.attribute(css(".lane.reversed"), "data-lane") == "aisle_h"
}

test "an old tab that's reloaded, played or started over leaves a newer plan alone" {
  set_time_limit(240s)
  older = open_console()
  play_until(older, "10:31")
  newer = open_console()
  newer.click("Start over")
  click_aisles(newer, "b d f h")
  newer.close()

  four_steps = "10:30, 4, 1 min 38 s / 0 / 1 min 26 s"
  older.reload()
  expect summary(older) == "10:31, 0, 10 min 8 s / 0 / 2 min 12 s"
  expect in_a_new_tab() == four_steps
  play_until(older, "11:00")
  expect in_a_new_tab() == four_steps
  older.click("Try again")
  expect in_a_new_tab() == four_steps
  click_aisles(older, "c")
  expect in_a_new_tab() == "10:30, 1, 14 min 6 s / 0 / 2 min 20 s"
}

test "copying asks before it replaces a plan that another tab saved, and replaces no other" {
  set_time_limit(240s)
  older = open_console()
  click_aisles(older, "c")
  play_until(older, "10:31")
  newer = open_console()
  newer.click("Start over")
  click_aisles(newer, "c b d f h")
  choose(newer, :easter)
  click_aisles(newer, "b d")
  newer.close()

  aisles = ["B northbound", "D northbound", "F southbound", "H southbound"]
  four_steps = aisles.map(it => "Make Aisle {it}")
  only_c: List<Text> = ["Make Aisle C southbound"]
  for (answer, easter) in [("Cancel", four_steps[..2]), ("Replace", only_c[..])] {
    copy_to(older, "Easter")
    expect older.has_text(css("dialog.confirm"), "Easter has 2 steps already.")
    older.click(answer)
    expect saved_orders(:easter) == easter and saved_orders(:ordinary) == four_steps
  }
}

test "a new tab opens at the time that was reached with the saved plan, or else at 10:30" {
  set_time_limit(120s)
  (older, newer) = (open_console(), open_console())
  click_aisles(newer, "c")
  play_until(newer, "10:32")
  play_until(older, "10:31")
  expect in_a_new_tab() == "10:32, 1, 14 min 6 s / 0 / 2 min 20 s"

  choose(older, :easter)
  click_aisles(older, "b")
  play_until(newer, "10:33")
  copy_to(older, "An ordinary Sunday")
  older.click("Replace")
  expect in_a_new_tab() == "10:30, 1, 11 min 28 s / 0 / 2 min 18 s"
}

test "a tab in which no step changes doesn't even write the saved plans back" {
  tab = open_plan([step_at(40, turn(:aisle_b))])
  as_saved = tab.stored(:local, "plans")
  play_until(tab, "10:31")
  tab.click("Plan")
  tab.click("Retime 10:40, Make Aisle B northbound")
  tab.click("Retime")
  tab.reload()
  tab.click("Start over")
  choose(tab, :easter)
  expect as_saved is not none and tab.stored(:local, "plans") == as_saved
}

test "clearing a plan that only another tab had doesn't change which Sunday a new tab opens on" {
  (idle, busy) = (open_console(), open_console())
  click_aisles(busy, "b d")
  choose(busy, :easter)
  click_aisles(busy, "h")
  busy.close()
  expect listed_steps(idle) == []
  idle.click("Clear plan")
  idle.click("Clear")

  tab = open_console()
  expect tab.is_visible("Easter") and summary(tab) == "10:30, 1, 14 min 54 s / 5 / 2 min 42 s"
  expect saved_orders(:ordinary) == []
}

// A morning, as a tab shows it. The chart's line for the present gives the exact tick.
data Seen { sunday: Sunday, orders: List<Text>, clock: Text? }

fn look(tab: BrowserTab) -> Seen {
  Seen {
    sunday: if tab.has_text(css(".top-bar"), "Easter") { :easter } else { :ordinary },
    orders: listed_orders(tab),
    clock: tab.attribute(css(".line-chart .now"), "d"),
  }
}

// The model is each Sunday's orders, as saved and in each tab.
test "whatever two tabs do, a new one gets the plan that was last changed, at a time it reached" {
  set_time_limit(240s)
  var rng = random.new(each(0..3))
  var last_changed = Map.of([Sunday.ordinary, Sunday.easter], sunday => (sunday, List<Text>()))
  var (tabs, in_tab) = ([open_console(), open_console()], [copy last_changed, copy last_changed])
  var reached = List<Seen>()
  half_past = look(tabs[0]).clock
  for _ in 0..25 {
    i = rng.below(2)
    (tab, before) = (tabs[i], look(tabs[i]))
    other: Sunday = if before.sunday == :easter { :ordinary } else { :easter }
    var changed: (Sunday, List<Text>)? = none
    match rng.below(12) {
      0..=2 => {
        tab.click("Lanes")
        tab.click("Reverse Aisle {["B", "D", "F"][rng.below(3)]}")
        changed = (before.sunday, listed_orders(tab))
      }
      3 => {
        tab.click("Clear plan")
        tab.click("Clear")
        changed = (before.sunday, [])
      }
      4 if not before.orders.is_empty() => {
        copy_to(tab, other.title)
        is_asked = tab.count(css("dialog.confirm")) == 1
        expect is_asked == not (in_tab[i][other].is_empty() and last_changed[other].is_empty())
        is_sure = not is_asked or rng.chance(0.7)
        if is_asked {
          tab.click(if is_sure { "Replace" } else { "Cancel" })
        }

        if is_sure { changed = (other, before.orders) }
      }
      5 => tab.click("Start over")
      6 => choose(tab, other)
      7..=8 => {
        tab.reload()
        expect look(tab) == before
      }
      else => {
        tab.press("p")
        wait(1s)
        tab.press("p")
      }
    }

    if changed is some((sunday, orders)) {
      (last_changed[sunday], in_tab[i][sunday]) = (orders, orders)
    }

    after = look(tab)
    expect after.orders == in_tab[i][after.sunday]
    reached.push(after)

    newest = open_console()
    opened = look(newest)
    newest.close()
    expect opened.orders == last_changed[opened.sunday]
    expect opened.clock == half_past or reached.has(opened)
  }

  for sunday, orders in last_changed { expect saved_orders(sunday) == orders }
}
