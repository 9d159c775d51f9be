// What a tab finds when it's opened, for the tests of saving.
import test_tabs { BrowserTab, role }
import ../playing { choose, figures, listed_orders, listed_steps, open_console }
import ../sim/sundays { Sunday }

// The time, the number of steps and the forecast.
pub fn summary(tab: BrowserTab) -> Text {
  "{tab.texts(role(:timer)).join("")}, {listed_steps(tab).size}, {figures(tab)}"
}

pub fn in_a_new_tab() -> Text {
  tab = open_console()
  seen = summary(tab)
  tab.close()
  seen
}

pub fn saved_orders(sunday: Sunday) -> List<Text> {
  tab = open_console()
  choose(tab, sunday)
  orders = listed_orders(tab)
  tab.close()
  orders
}
