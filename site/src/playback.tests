import test_tabs { css, role, wait }
import ./playing { figures, listed_steps, open_console, open_plan }
import ./sim/plans { outward_plan }

with test_tabs

test "the clock runs at the chosen speed, and only while it's started" {
  tab = open_console()
  wait(10s)
  expect tab.texts(role(:timer)) == ["10:30"]
  tab.click("Start")
  wait(13s)
  expect tab.texts(role(:timer)) == ["10:32"]
  tab.click("30×")
  wait(6s)
  tab.click("Pause")
  wait(10s)
  expect tab.texts(role(:timer)) == ["10:35"] and tab.is_visible("Resume")
}

test "a plan plays to the figures that were forecast, at any speed" {
  set_time_limit(240s)
  (button, frame_rate) = each(("10×", 4), ("30×", 4), ("30×", 1))
  tab = open_plan(outward_plan())
  expect figures(tab) == "18 s / 0 / 1 min 2 s" and tab.count(css(".lane.reversed")) == 0
  tab.set_frame_rate(frame_rate)
  tab.click(button)
  tab.click("Start")
  wait(245s)
  expect tab.texts(css(".report .goals strong")) == ["18 s", "0", "1 min 2 s"]
  expect tab.count(css(".lane.reversed")) == 4 and tab.texts(css(".census li")).has("140 seated")
  expect tab.texts(css(".road-warning[data-state=clear]")) == ["County Road was blocked for 18 s."]
  tab.click("Try again")
  expect listed_steps(tab).size == 7 and figures(tab) == "18 s / 0 / 1 min 2 s"
}
