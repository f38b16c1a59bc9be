// "Start over" and "Draw a solution for me" replace a plan without asking, so they rely on Undo.
import test_tabs { open_tab }
import ./helpers { chart, line_of }

with test_tabs

const pulled_once = "5433 2222 2222 2222 2222 2222 2222"

test "a plan that was replaced can be got back after a look at the next week" {
  tab = open_tab("/")
  tab.press_in(chart(), "down")
  for label in ["Hint", "Draw a solution for me", "Next week", "Week 1, solved"] {
    tab.click(label)
  }

  tab.press("ctrl+z")
  expect line_of(tab, "ada") == pulled_once
}

test "a plan that was replaced can be got back after another tab opens a week" {
  (tab, other) = (open_tab("/"), open_tab("/"))
  tab.press_in(chart(), "down")
  tab.click("Start over")
  other.click("Week 2")
  tab.press_in(chart(), "ctrl+z")
  expect line_of(tab, "ada") == pulled_once
}
