// What the page's tests share.
import test_tabs { BrowserTab, becomes_true, open_tab, role }

pub fn open_console() -> BrowserTab {
  tab = open_tab("/")
  tab.set_frame_rate(4)
  tab
}

// Runs the clock until it shows this time, and pauses it there.
pub fn play_until(tab: BrowserTab, time: Str) {
  tab.click("30×")
  tab.click(if tab.is_visible("Start") { "Start" } else { "Resume" })
  expect becomes_true(70s, () => tab.texts(role(:timer)) == [time])
  if tab.is_visible("Pause") { tab.click("Pause") }
}
