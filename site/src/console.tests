import test_tabs { BrowserTab, css, wait }
import ./playing { add_step, longer, open_plan, play_until }
import ./sim/plans { step_at, turn }

with test_tabs

test "a refused step is skipped with one notice, and later steps go on" {
  tab = open_plan([step_at(31, turn(:north_ab)), step_at(31, turn(:aisle_b))])
  expect tab.count(css(".toast")) == 0
  play_until(tab, "10:31")
  notice = "Skipped: 10:31, Make North lane A–B westbound. "
    + "Reversing North lane A–B would cut 24 cars off from every exit."
  expect tab.is_visible(notice) and tab.count(css(".toast[data-kind=warning]")) == 1
  expect tab.attribute(css(".lane.reversed"), "data-lane") == "aisle_b"
  play_until(tab, "10:35")
  expect not tab.is_visible(notice)
}

const not_emptying: Text = "The lane isn't emptying."
const nobody_there: Text = "Nobody is posted there."

// Which of those reasons the notices give. This then waits for them to fade.
fn take_skips(tab: BrowserTab) -> List<Text> {
  shown = [not_emptying, nobody_there].filter(it => tab.count(css(".toast"), showing: it) > 0)
  tab.hover(css("h1"))
  wait(30s)
  shown
}

test "a skipped 10:30 step gets another notice at Start over, or an edit to a step above it" {
  tab = open_plan([step_at(30, :call_off(:aisle_c)), step_at(30, turn(:aisle_b))])
  expect take_skips(tab) == []
  add_step(tab, "10:30", "Release a volunteer", [("Place", "North gate")])
  expect take_skips(tab) == [nobody_there]
  tab.click("Start over")
  expect take_skips(tab) == [not_emptying, nobody_there]
  for _ in 0..2 { tab.click(longer) }
  expect take_skips(tab) == []
  tab.click("Retime 10:30, Make Aisle B northbound")
  tab.click("Retime")
  expect take_skips(tab) == [nobody_there]
  tab.click("Delete 10:30, Make Aisle B northbound")
  expect take_skips(tab) == []
  tab.click("Delete 10:30, Call off reversing Aisle C")
  expect take_skips(tab) == [nobody_there]
}
