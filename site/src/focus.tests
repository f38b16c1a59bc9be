// The focus decides what the next key does, and the browser scrolls to wherever it goes.
import test_tabs { open_tab }
import ./helpers { chart, draw_first_week, line_of, point }

with test_tabs

test "switching a handover off and on again doesn't draw the hint's solution" {
  tab = open_tab("/")
  tab.click("Hint")
  draw_first_week(tab)
  drawn = line_of(tab, "ada")
  tab.focus("Ada gives the bouquet, Friday dusk")
  for _ in 0..3 { tab.press("enter") }
  expect line_of(tab, "ada") == drawn and tab.is_visible("Watch it")
}

test "pressing Enter twice on Hint doesn't draw the solution" {
  tab = open_tab("/")
  tab.press_in("Hint", "enter")
  tab.press("enter")
  expect tab.is_visible("Draw a solution for me") and tab.is_disabled("Undo")
}

test "the chart stays under the pen when a stroke spoils a solved week" {
  tab = open_tab("/")
  tab.resize(900, 600)
  for label in ["Hint", "Draw a solution for me"] { tab.click(label) }
  point(tab, 13, 1)
  before = tab.bounding_box(chart())
  tab.pointer_down()
  point(tab, 13, 0)
  expect tab.is_visible("Draw a solution for me") and tab.bounding_box(chart()) == before
}
