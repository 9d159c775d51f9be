import test_tabs { css }
import ./playing { longer, open_console, play_until, sooner }

with test_tabs

test "the sermon runs from none to ten minutes over" {
  tab = open_console()
  expect tab.is_disabled(sooner)
  for _ in 0..10 { tab.click(longer) }
  expect tab.texts(css(".sermon > span")) == ["Sermon ends 10:45"]
  expect tab.is_disabled(longer)
  tab.click(sooner)
  expect tab.texts(css(".sermon > span")) == ["Sermon ends 10:44"]
}

test "a long sermon keeps everybody in church, and can't be changed once it has ended" {
  set_time_limit(120s)
  tab = open_console()
  for _ in 0..2 { tab.click(longer) }
  play_until(tab, "10:36")
  expect tab.texts(css(".census li"))[0] == "150 in church"
  expect tab.is_disabled(sooner)
  play_until(tab, "10:37")
  expect tab.texts(css(".census li"))[0] == "0 in church"
  expect tab.texts(css(".sermon > span")) == ["Sermon ended 10:37"]
  expect tab.is_disabled(longer)
}
