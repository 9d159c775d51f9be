// The forms that this page and earlier ones have saved, and storage that fails.
import json
import test_tabs { BrowserTab, css, role }
import ../playing {
  choose, click_aisles, figures, listed_orders, listed_steps, open_console, open_plan, play_until,
}
import ../sim/plans { step_at, turn }
import ./reopening { in_a_new_tab, saved_orders, summary }

with test_tabs

test "a plan and a bookmark that were saved in their own slots open at the bookmark" {
  steps = `[{"at":0,"order":{"reverse":["aisle_h","against_paint"]}}]`
  earlier = open_console()
  earlier.store(:local, "plans", `{"sunday":"ordinary","now":0,"plans":{"easter":` + steps + `}}`)
  earlier.store(:local, "place", `{"sunday":"easter","now":360,"steps":` + steps + `}`)
  earlier.close()

  tab = open_console()
  expect tab.is_visible("Easter") and tab.is_visible("Resume")
  expect summary(tab) == "10:42, 1, 14 min 54 s / 5 / 2 min 42 s"
  expect listed_orders(tab) == ["Make Aisle H southbound"]
}

test "a plan that was saved out of order comes back at the time that was reached with it" {
  tab = open_plan([step_at(45, turn(:aisle_d)), step_at(40, turn(:aisle_b))])
  play_until(tab, "10:31")
  left = summary(tab)
  tab.reload()
  expect left.starts_with("10:31, 2,") and summary(tab) == left and in_a_new_tab() == left
}

test "what earlier pages saved opens at its time, and outlasts a change to another Sunday" {
  (key, text) = each(
    (
      "morning",
      `{"sunday":"ordinary","now":360,"entries":[{"at":300,"order":{"reverse":"aisle_b"}}]}`,
    ),
    (
      "plans",
      `{"now":360,"plans":{"ordinary":` + json.encode([step_at(40, turn(:aisle_b))]) + `}}`,
    ),
  )
  tab = open_console()
  tab.store(:local, key, text)
  tab.close()
  expect in_a_new_tab() == "10:42, 1, 10 min 32 s / 0 / 2 min 14 s"
  next = open_console()
  choose(next, :easter)
  click_aisles(next, "d")
  expect saved_orders(:ordinary) == ["Make Aisle B northbound"]
}

test "a morning that was saved before there were plans opens as left, with its orders as steps" {
  tab = open_console()
  tab.store(:local, "plans", none)
  tab.store(:session, "tab-plans", none)
  saved = `{"sunday":"ordinary","entries":[{"at":300,"order":{"reverse":"aisle_b"}}],"now":360}`
  if each(true, false) {
    tab.store(:session, "tab-morning", saved)
    tab.store(:local, "morning", `{"sunday":"rainy","entries":[],"now":9}`)
  } else {
    tab.store(:local, "morning", saved)
  }

  for _ in 0..2 {
    tab.reload()
    expect tab.texts(role(:timer)) == ["10:42"] and tab.is_visible("Resume")
    expect listed_steps(tab) == ["10:40 Make Aisle B northbound | The lane turned at 10:40:00."]
    expect figures(tab) == "10 min 32 s / 0 / 2 min 14 s" and tab.count(css(".steps button")) == 0
  }

  // The old morning isn't taken up a second time.
  tab.click("Start over")
  tab.reload()
  expect tab.texts(role(:timer)) == ["10:30"]
}

// This is how the page saved a morning before it had plans.
fn open_with_saved(text: Str) -> BrowserTab {
  earlier = open_console()
  earlier.store(:local, "plans", none)
  earlier.store(:local, "morning", text)
  earlier.close()
  open_console()
}

test "a saved order that's refused is left out, and Try again keeps the rest" {
  tab = open_with_saved(
    `{"sunday":"rainy","now":999999999999,"entries":[{"at":0,"order":{"reverse":"north_ab"}},`
      + `{"at":0,"order":{"reverse":"aisle_b"}},{"at":1,"order":{"reverse":"aisle_h"}}]}`
  )
  expect tab.texts(role(:timer)) == ["11:00"] and tab.count(css(".lane.reversed")) == 2
  tab.click("Results")
  tab.click("Try again")
  expect tab.attribute(css(".lane.reversed"), "data-lane") == "aisle_b"
  expect tab.is_visible("A rainy Sunday") and tab.is_visible("Start")
}

test "a saved morning that can't be read gives a fresh one" {
  tab = open_with_saved(
    each(
      "",
      `{"sunday":"advent"}`,
      `{"sunday":"rainy","entries":[{"at":0,"order":{"move_cone":[null,118]}}]}`,
    )
  )
  expect tab.is_visible("An ordinary Sunday") and tab.is_visible("Start")
}

test "if the morning can't be saved, the page says so once, and plays on" {
  tab = open_console()
  tab.set_storage_full(true)
  play_until(tab, "10:31")
  expect tab.count(css(".toast")) == 1
  expect tab.is_visible("This morning couldn't be saved on this device.")
}

test "a plan that can't be saved still lasts while the page is open" {
  tab = open_console()
  tab.set_storage_full(true)
  click_aisles(tab, "b")
  choose(tab, :easter)
  expect tab.count(css(".lane.reversed")) == 0
  choose(tab, :ordinary)
  expect tab.count(css(".lane.reversed")) == 1
}

test "a change that couldn't be saved is saved once there's room" {
  tab = open_console()
  tab.set_storage_full(true)
  click_aisles(tab, "c")
  tab.set_storage_full(false)
  play_until(tab, "10:31")
  expect in_a_new_tab() == "10:31, 1, 14 min 6 s / 0 / 2 min 20 s"
}
