import test_tabs { css, open_tab, role }
import ./helpers { chart, is_solved, line_of, point }

with test_tabs

test "the first week can be solved with keys alone" {
  tab = open_tab("/")
  tab.focus(chart())
  tab.press("left")
  tab.press("o")
  for _ in 0..6 { tab.press("right") }
  tab.press("down")
  expect tab.texts(css("#cursor-reading")) == ["Otto is at the station on Tuesday dusk."]
  tab.press("a")
  for _ in 0..7 { tab.press("right") }
  tab.press("up")
  for _ in 0..10 { tab.press("right") }
  for _ in 0..3 { tab.press("down") }
  expect line_of(tab, "ada") == "4433 2222 2222 2122 2222 2345 4322"
  tab.press_in("Ada gives the bouquet, Saturday midnight", "enter")
  expect is_solved(tab)
  tab.press("ctrl+z")
  expect not is_solved(tab)
}

test "the arrows stop at the edge of town" {
  tab = open_tab("/")
  for _ in 0..4 { tab.press_in(chart(), "down") }
  expect line_of(tab, "ada") == "6543 2222 2222 2222 2222 2222 2222"
}

test "Escape drops a stroke, and letting go afterward draws nothing" {
  tab = open_tab("/")
  point(tab, 10, 0)
  tab.pointer_down()
  expect tab.count(css(".reach")) == 1
  tab.press("escape")
  point(tab, 12, 0)
  tab.pointer_up()
  expect line_of(tab, "ada") == "4433 2222 2222 2222 2222 2222 2222" and tab.is_disabled("Undo")
}

test "the help opens and closes" {
  tab = open_tab("/")
  tab.click("How to play")
  expect tab.has_text(role(:dialog), "Neither can give what they haven't got yet.")
  tab.click("Back to the week")
  expect tab.count(role(:dialog)) == 0
}

test "the key ? opens the help from the chart" {
  tab = open_tab("/")
  tab.press_in(chart(), "?")
  expect tab.name_of(role(:dialog)) == "How to play"
}
