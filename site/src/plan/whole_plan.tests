import test_tabs { css, role }
import ../playing {
  choose, click_aisles, copy_to, figures, listed_steps, open_console, open_plan, play_until,
}
import ../sim/plans { outward_plan }

with test_tabs

test "a plan is copied to another Sunday, and from then on each keeps its own" {
  tab = open_plan(outward_plan())
  copy_to(tab, "Easter")
  expect tab.count(css("dialog.confirm")) == 0
  choose(tab, :easter)
  expect figures(tab) == "30 s / 0 / 1 min 14 s"
  expect listed_steps(tab)[5] == "10:40 Make Aisle F southbound | The lane will turn at 10:40:32."
  tab.click("Delete 10:40, Make Aisle B northbound")
  tab.reload()
  expect listed_steps(tab).size == 6
  choose(tab, :ordinary)
  expect listed_steps(tab).size == 7
  choose(tab, :rainy)
  expect listed_steps(tab).is_empty()
}

test "copying over a plan asks first" {
  tab = open_plan(outward_plan())
  choose(tab, :easter)
  click_aisles(tab, "b")
  copy_to(tab, "An ordinary Sunday")
  expect tab.has_text(css("dialog.confirm"), "An ordinary Sunday has 7 steps already.")
  is_sure = each(true, false)
  tab.click(if is_sure { "Replace" } else { "Cancel" })
  tab.close()

  next = open_console()
  choose(next, :ordinary)
  expect listed_steps(next).size == if is_sure { 1 } else { 7 }
}

test "Clear plan asks first, and then goes back to 10:30 with no steps on that Sunday" {
  tab = open_plan(outward_plan())
  copy_to(tab, "Easter")
  play_until(tab, "10:31")
  tab.click("Resume")
  tab.click("Clear plan")
  test_tabs.wait(10s)
  tab.click("Cancel")
  expect listed_steps(tab).size == 7 and tab.texts(role(:timer)) == ["10:31"]

  tab.click("Clear plan")
  tab.click("Clear")
  expect listed_steps(tab).is_empty() and tab.count(css(".post")) == 11 and tab.is_visible("Start")
  tab.reload()
  expect listed_steps(tab).is_empty() and figures(tab) == "10 min 8 s / 0 / 2 min 12 s"
  choose(tab, :easter)
  expect listed_steps(tab).size == 7
}
