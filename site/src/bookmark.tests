import test_tabs { BrowserTab, css, role }
import ./playing { choose, click_aisles, copy_to, figures, listed_steps, open_console, play_until }

with test_tabs

// The time, the number of steps and the forecast.
fn summary(tab: BrowserTab) -> Text {
  "{tab.texts(role(:timer)).join("")}, {listed_steps(tab).size}, {figures(tab)}"
}

fn in_a_new_tab() -> Text {
  tab = open_console()
  seen = summary(tab)
  tab.close()
  seen
}

test "an old tab that's reloaded, played or started over leaves a newer plan alone" {
  set_time_limit(240s)
  older = open_console()
  play_until(older, "10:31")
  newer = open_console()
  newer.click("Start over")
  click_aisles(newer, "b d f h")
  newer.close()

  four_steps = "10:30, 4, 1 min 38 s / 0 / 1 min 26 s"
  older.reload()
  expect summary(older) == "10:31, 0, 10 min 8 s / 0 / 2 min 12 s"
  expect in_a_new_tab() == four_steps
  play_until(older, "11:00")
  expect in_a_new_tab() == four_steps
  older.click("Try again")
  expect in_a_new_tab() == four_steps
  click_aisles(older, "c")
  expect in_a_new_tab() == "10:30, 1, 14 min 6 s / 0 / 2 min 20 s"
}

fn saved_orders(sunday: Sunday) -> List<Text> {
  tab = open_console()
  choose(tab, sunday)
  tab.click("Plan")
  orders = tab.texts(css(".steps .order"))
  tab.close()
  orders
}

test "copying asks before it replaces a plan that another tab saved, and replaces no other" {
  set_time_limit(240s)
  older = open_console()
  click_aisles(older, "c")
  play_until(older, "10:31")
  newer = open_console()
  newer.click("Start over")
  click_aisles(newer, "c b d f h")
  choose(newer, :easter)
  click_aisles(newer, "b d")
  newer.close()

  aisles = ["B northbound", "D northbound", "F southbound", "H southbound"]
  four_steps = aisles.map(it => "Make Aisle {it}")
  only_c: List<Text> = ["Make Aisle C southbound"]
  for (answer, easter) in [("Cancel", four_steps[..2]), ("Replace", only_c[..])] {
    copy_to(older, "Easter")
    expect older.has_text(css("dialog.confirm"), "Easter has 2 steps already.")
    older.click(answer)
    expect saved_orders(:easter) == easter and saved_orders(:ordinary) == four_steps
  }
}
