// The focus decides what the next key does, and the browser scrolls to wherever it goes.
import test_tabs { BrowserTab, css, open_tab }
import ./helpers { chart, draw_first_week, draw_solution, line_of, point }

with test_tabs

test "switching a handover off and on again doesn't draw the hint's solution" {
  tab = open_tab("/")
  tab.click("Hint")
  draw_first_week(tab)
  drawn = line_of(tab, "ada")
  tab.focus("Ada gives the bouquet, Friday dusk")
  for _ in 0..3 { tab.press("enter") }
  expect line_of(tab, "ada") == drawn and tab.is_visible("Watch it")
}

test "pressing Enter twice on Hint doesn't draw the solution" {
  tab = open_tab("/")
  tab.press_in("Hint", "enter")
  expect tab.is_focused(css(".hint p"))
  tab.press("enter")
  expect tab.is_visible("Draw a solution for me") and tab.is_disabled("Undo")
}

test "the chart stays under the pen when a stroke spoils a solved week" {
  tab = open_tab("/")
  tab.resize(900, 600)
  draw_solution(tab)
  point(tab, 13, 1)
  before = tab.bounding_box(chart())
  tab.pointer_down()
  point(tab, 13, 0)
  expect tab.is_visible("Draw a solution for me") and tab.bounding_box(chart()) == before
}

// These steps solve the first week and spoil it, in each way that the keyboard can.
table Step | target: Str                          | key: Str {
  toggle   | "Ada gives the bouquet, Friday noon" | "enter"
  pull_up  | "Chart of the week"                  | "up"
  undo     | "Chart of the week"                  | "ctrl+z"
  redo     | "Draw Otto"                          | "ctrl+shift+z"
  reset    | "Start over"                         | "enter"
  hint     | "Hint"                               | "enter"
  solve    | "Draw a solution for me"             | "enter"
}

type Steps = List<Step> where it.size <= 10

fn can_use(tab: BrowserTab, target: Str) -> Bool {
  tab.is_visible(target) and tab.is_enabled(target)
}

test "the focus stays on the control that was used, and never jumps to a button" (steps: Steps) {
  set_time_limit(2m)
  tab = open_tab("/")
  for step in [Step.hint, :solve] + steps {
    if not can_use(tab, step.target) { continue }
    tab.press_in(step.target, step.key)
    if can_use(tab, step.target) {
      expect tab.is_focused(step.target)
    } else {
      expect tab.count(css("button:focus:enabled")) == 0
    }
  }
}
