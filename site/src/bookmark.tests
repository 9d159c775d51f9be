import random
import test_tabs { BrowserTab, css, role, wait }
import ./playing { choose, click_aisles, copy_to, figures, listed_steps, open_console, play_until }

with test_tabs

// The time, the number of steps and the forecast.
fn summary(tab: BrowserTab) -> Text {
  "{tab.texts(role(:timer)).join("")}, {listed_steps(tab).size}, {figures(tab)}"
}

fn in_a_new_tab() -> Text {
  tab = open_console()
  seen = summary(tab)
  tab.close()
  seen
}

test "an old tab that's reloaded, played or started over leaves a newer plan alone" {
  set_time_limit(240s)
  older = open_console()
  play_until(older, "10:31")
  newer = open_console()
  newer.click("Start over")
  click_aisles(newer, "b d f h")
  newer.close()

  four_steps = "10:30, 4, 1 min 38 s / 0 / 1 min 26 s"
  older.reload()
  expect summary(older) == "10:31, 0, 10 min 8 s / 0 / 2 min 12 s"
  expect in_a_new_tab() == four_steps
  play_until(older, "11:00")
  expect in_a_new_tab() == four_steps
  older.click("Try again")
  expect in_a_new_tab() == four_steps
  click_aisles(older, "c")
  expect in_a_new_tab() == "10:30, 1, 14 min 6 s / 0 / 2 min 20 s"
}

fn listed_orders(tab: BrowserTab) -> List<Text> {
  tab.click("Plan")
  tab.texts(css(".steps .order"))
}

fn saved_orders(sunday: Sunday) -> List<Text> {
  tab = open_console()
  choose(tab, sunday)
  orders = listed_orders(tab)
  tab.close()
  orders
}

test "copying asks before it replaces a plan that another tab saved, and replaces no other" {
  set_time_limit(240s)
  older = open_console()
  click_aisles(older, "c")
  play_until(older, "10:31")
  newer = open_console()
  newer.click("Start over")
  click_aisles(newer, "c b d f h")
  choose(newer, :easter)
  click_aisles(newer, "b d")
  newer.close()

  aisles = ["B northbound", "D northbound", "F southbound", "H southbound"]
  four_steps = aisles.map(it => "Make Aisle {it}")
  only_c: List<Text> = ["Make Aisle C southbound"]
  for (answer, easter) in [("Cancel", four_steps[..2]), ("Replace", only_c[..])] {
    copy_to(older, "Easter")
    expect older.has_text(css("dialog.confirm"), "Easter has 2 steps already.")
    older.click(answer)
    expect saved_orders(:easter) == easter and saved_orders(:ordinary) == four_steps
  }
}

// A morning, as a tab shows it. The chart's line for the present gives the exact tick.
data Seen { sunday: Sunday, orders: List<Text>, clock: Text? }

fn look(tab: BrowserTab) -> Seen {
  Seen {
    sunday: if tab.is_visible("Easter") { :easter } else { :ordinary },
    orders: listed_orders(tab),
    clock: tab.attribute(css(".line-chart .now"), "d"),
  }
}

// The model is each Sunday's orders, as saved and in each tab.
test "whatever two tabs do, a new one gets the plan that was last changed, at a time it reached" {
  set_time_limit(240s)
  var rng = random.new(each(0..3))
  var last_changed = Map.of([Sunday.ordinary, Sunday.easter], sunday => (sunday, List<Text>()))
  var (tabs, in_tab) = ([open_console(), open_console()], [copy last_changed, copy last_changed])
  var reached = List<Seen>()
  half_past = look(tabs[0]).clock
  for _ in 0..25 {
    i = rng.below(2)
    (tab, before) = (tabs[i], look(tabs[i]))
    other: Sunday = if before.sunday == :easter { :ordinary } else { :easter }
    var changed: (Sunday, List<Text>)? = none
    match rng.below(12) {
      0..=2 => {
        tab.click("Lanes")
        tab.click("Reverse Aisle {["B", "D", "F"][rng.below(3)]}")
        changed = (before.sunday, listed_orders(tab))
      }
      3 => {
        tab.click("Clear plan")
        tab.click("Clear")
        changed = (before.sunday, [])
      }
      4 if not before.orders.is_empty() => {
        copy_to(tab, other.title)
        is_asked = tab.count(css("dialog.confirm")) == 1
        expect is_asked == not (in_tab[i][other].is_empty() and last_changed[other].is_empty())
        is_sure = not is_asked or rng.chance(0.7)
        if is_asked {
          tab.click(if is_sure { "Replace" } else { "Cancel" })
        }

        if is_sure { changed = (other, before.orders) }
      }
      5 => tab.click("Start over")
      6 => choose(tab, other)
      7..=8 => {
        tab.reload()
        expect look(tab) == before
      }
      else => {
        tab.press("p")
        wait(1s)
        tab.press("p")
      }
    }

    if changed is some((sunday, orders)) {
      (last_changed[sunday], in_tab[i][sunday]) = (orders, orders)
    }

    after = look(tab)
    expect after.orders == in_tab[i][after.sunday]
    reached.push(after)

    newest = open_console()
    opened = look(newest)
    newest.close()
    expect opened.orders == last_changed[opened.sunday]
    expect opened.clock == half_past or reached.has(opened)
  }

  for sunday, orders in last_changed { expect saved_orders(sunday) == orders }
}
