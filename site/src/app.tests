import test_tabs { css, open_tab, role, wait }

with test_tabs

test "the lot starts with the first service's cars and the staff's" {
  tab = open_tab("/")
  expect tab.count(css(".parked .service-first")) == 150
  expect tab.count(css(".parked .service-both")) == 22
  expect tab.count(css(".parked .service-second")) == 0
}

test "the clock runs at the chosen speed, and only while it's started" {
  tab = open_tab("/")
  tab.set_frame_rate(5)
  wait(10s)
  expect tab.texts(role(:timer)) == ["10:30"]
  tab.click("Start")
  wait(13s)
  expect tab.texts(role(:timer)) == ["10:32"]
  tab.click("30×")
  wait(6s)
  tab.click("Pause")
  wait(10s)
  expect tab.texts(role(:timer)) == ["10:35"] and tab.is_visible("Resume")
}
