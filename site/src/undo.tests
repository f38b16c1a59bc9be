// "Start over" and "Draw a solution for me" replace a plan without asking, so they rely on Undo.
import test_tabs { BrowserTab, css, open_tab }
import ./helpers { chart, draw_solution, line_of, open_plan }
import ./rules/week { sketch }

with test_tabs

const pulled_once = "5433 2222 2222 2222 2222 2222 2222"

test "a plan that was replaced can be got back after a look at the next week" {
  tab = open_tab("/")
  tab.press_in(chart(), "down")
  draw_solution(tab)
  for label in ["Next week", "Week 1, solved"] { tab.click(label) }
  tab.press("ctrl+z")
  expect line_of(tab, "ada") == pulled_once
}

test "a plan that was replaced can be got back after another tab opens a week" {
  (tab, other) = (open_tab("/"), open_tab("/"))
  tab.press_in(chart(), "down")
  tab.click("Start over")
  other.click("Week 2")
  tab.press_in(chart(), "ctrl+z")
  expect line_of(tab, "ada") == pulled_once
}

test "Undo ends at a reload" {
  tab = open_tab("/")
  tab.press_in(chart(), "down")
  expect tab.is_enabled("Undo")
  tab.reload()
  expect line_of(tab, "ada") == pulled_once and tab.is_disabled("Undo")
}

test "an arrow key that breaks a meeting drops its handovers, and Undo brings them back" {
  tab = open_plan(
    1,
    sketch("3222 2222 2222 2222 2222 2222 2222", "3444 4444 4444 4444 4444 4444 4444", [
      (0, :ada, :bouquet),
    ]),
  )
  for key in ["up", "down"] { tab.press_in(chart(), key) }
  expect tab.texts(css(".meeting h3")) == ["Monday dawn"] and tab.count(css(".outcome")) == 0
  for _ in 0..2 { tab.press("ctrl+z") }
  expect tab.attribute("Ada gives the bouquet, Monday dawn", "aria-pressed") == "true"
}

type Move = first_week | second_week | pull_up | pull_down | start_over | undo | redo
data Step { in_other_tab: Bool, move: Move }
type Steps = List<Step> where it.size <= 8

fn make(tab: BrowserTab, move: Move) {
  match move {
    :first_week => tab.click("Week 1")
    :second_week => tab.click("Week 2")
    :pull_up => tab.press_in(chart(), "up")
    :pull_down => tab.press_in(chart(), "down")
    :start_over => if tab.is_enabled("Start over") { tab.click("Start over") }
    :undo => tab.press_in(chart(), "ctrl+z")
    :redo => tab.press_in(chart(), "ctrl+shift+z")
  }
}

test "Undo brings a plan back, unless that would overwrite another tab's work" (steps: Steps) {
  set_time_limit(3m)
  (tab, other) = (open_tab("/"), open_tab("/"))
  for move in [Move.pull_down, :start_over, :second_week] { make(tab, move) }
  left = line_of(other, "ada")

  // This tab does anything but change the first week, and the other does anything at all.
  for step in steps {
    if step.in_other_tab {
      make(other, step.move)
    } else if step.move != :first_week {
      make(tab, step.move)
    }
  }

  make(tab, :first_week)
  found = line_of(tab, "ada")
  expect tab.is_enabled("Undo") == (found == left)
  make(tab, :undo)
  expect line_of(tab, "ada") == if found == left { pulled_once } else { found }
}
