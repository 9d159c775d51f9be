import random
import test_tabs { BrowserTab, css, role }
import ../playing {
  click_aisles, click_posts, figures, listed_steps, open_console, open_plan, open_touch_screen,
  play_until, save_plan,
}
import ../rules/grounds { Lane }
import ../sim/plans { outward_plan, step_at, turn }

with test_tabs

fn retime(tab: BrowserTab, step: Str, time: Str) {
  tab.click("Retime {step}")
  tab.type("Time", time)
  tab.click("Retime")
}

test "orders by hand that are obeyed become steps, and those that are refused don't" {
  tab = open_console()
  expect listed_steps(tab).is_empty() and tab.has_text(css(".plan"), "There are no steps yet.")
  tab.click(css(".lane[data-lane=north_ab]"))
  click_aisles(tab, "b")
  tab.click("Start")
  test_tabs.wait(1500ms)
  tab.click("Pause")
  click_aisles(tab, "b")
  expect listed_steps(tab) == [
    "10:30 Make Aisle B northbound | The lane turned at 10:30:00.",
    "10:30:14 Make Aisle B southbound | The lane turned at 10:30:14.",
  ]
}

test "retimed steps go last at their new time, and the forecast follows" {
  tab = open_plan(outward_plan())
  tab.click("Plan")
  for step in ["B northbound", "D northbound", "F southbound", "H southbound"] {
    retime(tab, "10:40, Make Aisle {step}", "10:45")
  }

  expect figures(tab) == "2 min 12 s / 0 / 1 min 20 s"
  expect listed_steps(tab)[2..] == [
    "10:30 Post a volunteer at South gate | Done.",
    "10:45 Make Aisle B northbound | The lane will turn at 10:45:06.",
    "10:45 Make Aisle D northbound | The lane will turn at 10:45:12.",
    "10:45 Make Aisle F southbound | The lane will turn at 10:45:24.",
    "10:45 Make Aisle H southbound | The lane will turn at 10:45:28.",
  ]
}

test "a step that was going to be skipped is carried out once the one before it is deleted" {
  tab = open_plan([step_at(32, turn(:aisle_b)), step_at(40, turn(:aisle_b))])
  expect listed_steps(tab)[1]
    == "10:40 Make Aisle B northbound | Will be skipped. The lane already runs that way."
  expect figures(tab) == "11 min 28 s / 0 / 2 min 18 s"
  tab.click("Delete 10:32, Make Aisle B northbound")
  expect listed_steps(tab) == ["10:40 Make Aisle B northbound | The lane will turn at 10:40:00."]
  expect figures(tab) == "10 min 32 s / 0 / 2 min 14 s"
}

test "the map follows a change to the 10:30 steps, and one that's then refused gets a notice" {
  cones = step_at(30, :move_cone(none, Lane.aisle_b.gaps().first()))
  tab = open_plan([cones, step_at(30, turn(:aisle_b))])
  tab.click("Plan")
  expect tab.count(css(".cones")) == 1 and tab.count(css(".lane.reversed")) == 0
  retime(tab, "10:30, Put out cones on Aisle B (north end)", "10:30")
  expect tab.count(css(".cones")) == 0 and tab.count(css(".lane.reversed")) == 1
  expect tab.has_text(css(".toast"), "Skipped: 10:30, Put out cones on Aisle B (north end).")
  tab.click("Delete 10:30, Make Aisle B northbound")
  expect tab.count(css(".cones")) == 1 and tab.count(css(".lane.reversed")) == 0
}

test "a double click on Delete deletes one step, and a click a second later deletes the next" {
  tab = open_console()
  click_aisles(tab, "b d f h")
  tab.click("Plan")
  tab.double_click("Delete 10:30, Make Aisle B northbound")
  orders = ["D northbound", "F southbound", "H southbound"].map(it => "Make Aisle {it}")
  expect tab.texts(css(".steps .order")) == orders and figures(tab) == "1 min 38 s / 0 / 1 min 38 s"
  test_tabs.wait(1s)
  tab.pointer_down()
  tab.pointer_up()
  expect tab.texts(css(".steps .order")) == orders[1..]
  expect figures(tab) == "1 min 38 s / 0 / 1 min 56 s"
}

type Press = click | double_click | tap | double_tap | enter

// A finger comes down where the button was, even if the list or the page has since moved.
fn press(tab: BrowserTab, button: Str, how: Press, edit rng: random.Rng) {
  match how {
    :click => tab.click(button)
    :double_click => tab.double_click(button)
    :enter => tab.press_in(button, "enter")
    :tap => tab.tap(button)
    :double_tap => {
      tab.focus(button)
      box = tab.bounding_box(button)
      for _ in 0..2 {
        scrolled = -tab.bounding_box(css("html")).y
        x = box.x + box.width * (0.25 + 0.5 * rng.float())
        y = box.y + box.height * (0.25 + 0.5 * rng.float())
        tab.finger_down(css("html"), x, y + scrolled)
        tab.finger_up()
        test_tabs.wait(Duration.from_ms(rng.below(400)))
      }
    }
  }
}

test "however Delete is pressed, on whichever row, just that step goes" {
  set_time_limit(120s)
  (width, height) = each((1280, 800), (390, 844))
  var rng = random.new(width)
  save_plan(List.filled_by(16, i => step_at(31 + i, turn(:aisle_b))))
  tab = open_touch_screen(width, height)
  tab.click("Plan")
  var times = tab.texts(css(".steps time"))
  for round in 0..3 {
    for how in Press.all {
      // The first and the last rows have neighbors that move in from opposite sides.
      index = [0, times.size - 1, rng.below(times.size)][round]
      press(tab, "Delete {times.remove(index)}, Make Aisle B northbound", how, edit rng)
      expect tab.texts(css(".steps time")) == times
      test_tabs.wait(600ms)
    }
  }
}

test "separate presses of Delete each delete a step, however quick they are" {
  save_plan(List.filled_by(7, i => step_at(31 + i, turn(:aisle_b))))
  tab = open_touch_screen(390, 1400)
  tab.tap("Plan")
  for time in ["10:32", "10:31"] { tab.tap("Delete {time}, Make Aisle B northbound") }
  expect tab.texts(css(".steps time")) == ["10:33", "10:34", "10:35", "10:36", "10:37"]
  for _ in 0..2 { tab.press("enter") }
  expect tab.texts(css(".steps time")) == ["10:35", "10:36", "10:37"]
  for _ in 0..2 { tab.click(css(".steps li:first-child .delete")) }
  expect tab.texts(css(".steps time")) == ["10:37"]
}

test "past steps stay as they are through a reload, and are to come again after Start over" {
  set_time_limit(240s)
  tab = open_plan([step_at(45, turn(:aisle_c))])
  expect listed_steps(tab) == ["10:45 Make Aisle C southbound | The lane will turn at 10:46:44."]
  expect figures(tab) == "10 min / 0 / 2 min 4 s" and tab.count(css(".steps button")) == 2
  play_until(tab, "10:46")
  click_posts(tab, ["Main gate"])
  (steps, promised) = (listed_steps(tab), figures(tab))
  expect steps.size == 2 and tab.count(css(".steps button")) == 0

  tab.reload()
  expect tab.texts(role(:timer)) == ["10:46"] and listed_steps(tab) == steps
  tab.click("Resume")
  tab.click("Start over")
  test_tabs.wait(10s)
  expect tab.texts(role(:timer)) == ["10:30"] and tab.is_visible("Start")
  expect tab.count(css(".steps button")) == 4 and tab.count(css(".post")) == 11

  tab.click("Sections")
  play_until(tab, "11:00")
  expect tab.texts(css(".report .goals strong")).join(" / ") == promised
  tab.click("Try again")
  expect listed_steps(tab).size == 2
}
