import test_tabs { role, wait }
import ./playing { open_console }

with test_tabs

test "the keys start the clock, change its speed and open the help, which pauses it" {
  tab = open_console()
  expect tab.is_visible("Then press Start.")
  tab.press("3")
  tab.press("p")
  wait(5s)
  expect tab.texts(role(:timer)) == ["10:32"] and not tab.is_visible("Then press Start.")
  tab.press("?")
  wait(5s)
  tab.click("Got it")
  expect tab.texts(role(:timer)) == ["10:32"] and tab.is_visible("Resume")
}

test "the keys 1 and 2 choose the slow speed and the usual one" {
  tab = open_console()
  tab.press("1")
  tab.press("p")
  wait(31s)
  expect tab.texts(role(:timer)) == ["10:32"]
  tab.press("2")
  wait(12s)
  expect tab.texts(role(:timer)) == ["10:34"]
}
