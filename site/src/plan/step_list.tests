import test_tabs { BrowserTab, css, role }
import ../playing { choose, figures, listed_steps, open_console, open_plan, play_until }
import ../rules/grounds { Lane }
import ../sim/plans { outward_plan, step_at, turn }

with test_tabs

fn retime(tab: BrowserTab, step: Str, time: Str) {
  tab.click("Retime {step}")
  tab.type("Time", time)
  tab.click("Retime")
}

test "orders by hand that are obeyed become steps, and those that are refused don't" {
  tab = open_console()
  expect listed_steps(tab).is_empty() and tab.has_text(css(".plan"), "There are no steps yet.")
  tab.click(css(".lane[data-lane=north_ab]"))
  tab.click(css(".lane[data-lane=aisle_b]"))
  tab.click("Start")
  test_tabs.wait(1500ms)
  tab.click("Pause")
  tab.click(css(".lane[data-lane=aisle_b]"))
  expect listed_steps(tab) == [
    "10:30 Make Aisle B northbound | The lane turned at 10:30:00.",
    "10:30:14 Make Aisle B southbound | The lane turned at 10:30:14.",
  ]
}

test "retimed steps go last at their new time, and the forecast follows" {
  tab = open_plan(outward_plan())
  tab.click("Plan")
  for step in ["B northbound", "D northbound", "F southbound", "H southbound"] {
    retime(tab, "10:40, Make Aisle {step}", "10:45")
  }

  expect figures(tab) == "2 min 12 s / 0 / 1 min 20 s"
  expect listed_steps(tab)[2..] == [
    "10:30 Post a volunteer at South gate | Done.",
    "10:45 Make Aisle B northbound | The lane will turn at 10:45:06.",
    "10:45 Make Aisle D northbound | The lane will turn at 10:45:12.",
    "10:45 Make Aisle F southbound | The lane will turn at 10:45:24.",
    "10:45 Make Aisle H southbound | The lane will turn at 10:45:28.",
  ]
}

test "a step that was going to be skipped is carried out once the one before it is deleted" {
  tab = open_plan([step_at(32, turn(:aisle_b)), step_at(40, turn(:aisle_b))])
  expect listed_steps(tab)[1]
    == "10:40 Make Aisle B northbound | Will be skipped. The lane already runs that way."
  expect figures(tab) == "11 min 28 s / 0 / 2 min 18 s"
  tab.click("Delete 10:32, Make Aisle B northbound")
  expect listed_steps(tab) == ["10:40 Make Aisle B northbound | The lane will turn at 10:40:00."]
  expect figures(tab) == "10 min 32 s / 0 / 2 min 14 s"
}

test "the map follows a change to the 10:30 steps, and one that's then refused gets a notice" {
  cones = step_at(30, :move_cone(none, Lane.aisle_b.gaps().first()))
  tab = open_plan([cones, step_at(30, turn(:aisle_b))])
  tab.click("Plan")
  expect tab.count(css(".cones")) == 1 and tab.count(css(".lane.reversed")) == 0
  retime(tab, "10:30, Put out cones on Aisle B (north end)", "10:30")
  expect tab.count(css(".cones")) == 0 and tab.count(css(".lane.reversed")) == 1
  expect tab.has_text(css(".toast"), "Skipped: 10:30, Put out cones on Aisle B (north end).")
  tab.click("Delete 10:30, Make Aisle B northbound")
  expect tab.count(css(".cones")) == 1 and tab.count(css(".lane.reversed")) == 0
}

test "past steps stay as they are through a reload, and are to come again after Start over" {
  set_time_limit(240s)
  tab = open_plan([step_at(45, turn(:aisle_c))])
  expect listed_steps(tab) == ["10:45 Make Aisle C southbound | The lane will turn at 10:46:44."]
  expect figures(tab) == "10 min / 0 / 2 min 4 s" and tab.count(css(".steps button")) == 2
  play_until(tab, "10:46")
  tab.click(css(".post[data-post='Main gate']"))
  (steps, promised) = (listed_steps(tab), figures(tab))
  expect steps.size == 2 and tab.count(css(".steps button")) == 0

  tab.reload()
  expect tab.texts(role(:timer)) == ["10:46"] and listed_steps(tab) == steps
  tab.click("Resume")
  tab.click("Start over")
  test_tabs.wait(10s)
  expect tab.texts(role(:timer)) == ["10:30"] and tab.is_visible("Start")
  expect tab.count(css(".steps button")) == 4 and tab.count(css(".post")) == 11

  tab.click("Sections")
  play_until(tab, "11:00")
  expect tab.texts(css(".report .goals strong")).join(" / ") == promised
  tab.click("Try again")
  expect listed_steps(tab).size == 2
}

test "a morning that was saved before there were plans opens as left, with its orders as steps" {
  tab = open_console()
  tab.store(:local, "plans", none)
  tab.store(:session, "tab-plans", none)
  saved = `{"sunday":"ordinary","entries":[{"at":300,"order":{"reverse":"aisle_b"}}],"now":360}`
  if each(true, false) {
    tab.store(:session, "tab-morning", saved)
    tab.store(:local, "morning", `{"sunday":"rainy","entries":[],"now":9}`)
  } else {
    tab.store(:local, "morning", saved)
  }

  for _ in 0..2 {
    tab.reload()
    expect tab.texts(role(:timer)) == ["10:42"] and tab.is_visible("Resume")
    expect listed_steps(tab) == ["10:40 Make Aisle B northbound | The lane turned at 10:40:00."]
    expect figures(tab) == "10 min 32 s / 0 / 2 min 14 s" and tab.count(css(".steps button")) == 0
  }

  // The old morning isn't taken up a second time.
  tab.click("Start over")
  tab.reload()
  expect tab.texts(role(:timer)) == ["10:30"]
}

fn copy_to(tab: BrowserTab, title: Str) {
  tab.click("Plan")
  tab.click("Copy to…")
  tab.click(role(:menuitem, title))
}

test "a plan is copied to another Sunday, and from then on each keeps its own" {
  tab = open_plan(outward_plan())
  copy_to(tab, "Easter")
  expect tab.count(css("dialog.confirm")) == 0
  choose(tab, :easter)
  expect figures(tab) == "30 s / 0 / 1 min 14 s"
  expect listed_steps(tab)[5] == "10:40 Make Aisle F southbound | The lane will turn at 10:40:32."
  tab.click("Delete 10:40, Make Aisle B northbound")
  tab.reload()
  expect listed_steps(tab).size == 6
  choose(tab, :ordinary)
  expect listed_steps(tab).size == 7
  choose(tab, :rainy)
  expect listed_steps(tab).is_empty()
}

test "copying over a plan asks first" {
  tab = open_plan(outward_plan())
  choose(tab, :easter)
  tab.click(css(".lane[data-lane=aisle_b]"))
  copy_to(tab, "An ordinary Sunday")
  expect tab.has_text(css("dialog.confirm"), "An ordinary Sunday has 7 steps already.")
  is_sure = each(true, false)
  tab.click(if is_sure { "Replace" } else { "Cancel" })
  tab.close()

  next = open_console()
  choose(next, :ordinary)
  expect listed_steps(next).size == if is_sure { 1 } else { 7 }
}

test "Clear plan asks first, and then goes back to 10:30 with no steps on that Sunday" {
  tab = open_plan(outward_plan())
  copy_to(tab, "Easter")
  play_until(tab, "10:31")
  tab.click("Resume")
  tab.click("Clear plan")
  test_tabs.wait(10s)
  tab.click("Cancel")
  expect listed_steps(tab).size == 7 and tab.texts(role(:timer)) == ["10:31"]

  tab.click("Clear plan")
  tab.click("Clear")
  expect listed_steps(tab).is_empty() and tab.count(css(".post")) == 11 and tab.is_visible("Start")
  tab.reload()
  expect listed_steps(tab).is_empty() and figures(tab) == "10 min 8 s / 0 / 2 min 12 s"
  choose(tab, :easter)
  expect listed_steps(tab).size == 7
}
