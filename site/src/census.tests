import test_tabs { BrowserTab, css }
import ./playing { open_console, play_until }

with test_tabs

fn census(tab: BrowserTab, service: Str) -> List<Int> {
  tab.texts(css(".census .service-{service} strong"))
    .map(text => text.to_int() else panic("not a number"))
}

test "the census counts every family once, and agrees with the map" {
  set_time_limit(120s)
  tab = open_console()
  play_until(tab, "10:44")
  (first, second) = (census(tab, "first"), census(tab, "second"))
  expect first.sum() == 150 and second.sum() == 140
  expect tab.texts(css(".road-count")) == ["{second[1]} waiting"]
  expect tab.count(css(".car text")) == second[2]

  // A car that's pulling in counts as walking in, but isn't drawn among the parked ones yet.
  expect second[3] + second[4] - tab.count(css(".parked .service-second")) is 0..=3
  expect first[1] + first[2] > 0 and tab.count(css(".people.service-first")) >= first[1] + first[2]
}
