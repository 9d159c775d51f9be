import test_tabs { BrowserTab, css }
import ../playing { open_console, play_until }

with test_tabs

fn column(tab: BrowserTab, number: Int) -> List<Int> {
  tab.texts(css(".sections tbody tr > :nth-child({number})"))
    .map(text => text.to_int() else panic("not a number"))
}

test "the table adds up, and agrees with the cars and the signs on the map" {
  set_time_limit(120s)
  tab = open_console()
  play_until(tab, "10:42")
  (free, leaving, sent, room) = (column(tab, 2), column(tab, 3), column(tab, 4), column(tab, 5))
  expect leaving.sum() > 0 and sent.sum() > 0
  expect room == List.filled_by(8, i => free[i] + leaving[i] - sent[i])
  expect tab.texts(css(".section-sign text:not(.letter)"))
    == room.map(n => if n > 0 { "room for {n}" } else { "full" })

  letters: List<Text> = ["A", "B", "C", "D", "E", "F", "G", "H"]
  roomiest = tab.texts(css(".gate-sign"))[0].strip_prefix("Park in ") else panic("no directions")
  expect room[letters.find(roomiest) else panic("no such section")] == room.max()
  for i, letter in letters {
    expect tab.texts(css(".car text")).count(text => text == letter) == sent[i]
  }
}

test "before anybody moves, the free spaces are those without a car" {
  tab = open_console()
  expect column(tab, 2).sum() == 192 - 172 and column(tab, 3).sum() + column(tab, 4).sum() == 0
  expect tab.has_text(css(".accessible-count"), ": 0 of 12 free.")
}

test "the signs at the gates follow the cones and the reversals" {
  tab = open_console()
  expect tab.texts(css(".gate-sign")) == ["Park in H", "Exit", "Exit"]
  tab.click("Lanes")
  tab.click("Cones on Aisle H")
  tab.click("Cones on North drive")
  expect tab.texts(css(".gate-sign")) == ["Park in D", "Closed", "Exit"]
  expect tab.texts(css(".section-sign"))[7] == "Hclosed"
  tab.click("Sections")
  expect tab.texts(css(".sections tbody tr > :first-child"))[6..] == ["G", "H (closed)"]
  tab.click("Lanes")
  tab.click("Reverse Main drive")
  expect tab.texts(css(".gate-sign")) == ["Exit", "Closed", "Exit"]
}
