// Any endless week or week apart up to the furthest that's been drawn on can be opened by its
// number.
import json
import test_tabs { BrowserTab, css }
import ./helpers {
  Screen, chart, draw, draw_solution, is_solved, line_of, open_page, save_text, week_shown,
}
import ./rules/numbers { WeekNumber, week_numbered }

with test_tabs

const field = "Go to week"

fn solutions(weeks: [WeekNumber]) -> List<(Int, Text)> {
  weeks.map(week => (Int(week), json.encode(week_numbered(week).solution)))
}

// Opens week 1 in a browser that has solved these weeks, and presses ∞.
fn open_endless(played: [WeekNumber]) -> BrowserTab {
  tab = open_page(save_text("1", solutions(played)))
  tab.click("Endless weeks")
  tab
}

fn ask_for(tab: BrowserTab, week: Str) {
  tab.type(field, week)
  tab.press_in(field, "enter")
}

fn refusal(tab: BrowserTab) -> Text { tab.texts(css("#week-refusal")).join("") }

test "an earlier made-up week opens in one step, and every plan stays as it was left" {
  tab = open_endless([9, 40])
  expect week_shown(tab) == "Week 40"
  tab.press_in(chart(), "down")
  left = line_of(tab, "ada")
  ask_for(tab, "9")
  expect week_shown(tab) == "Week 9" and is_solved(tab)
  tab.reload()
  expect week_shown(tab) == "Week 9" and is_solved(tab)
  ask_for(tab, "20")
  expect week_shown(tab) == "Week 20" and tab.is_disabled("Start over")
  ask_for(tab, "40")
  expect week_shown(tab) == "Week 40" and line_of(tab, "ada") == left
}

test "anything else is refused with the range, and the open week stays" {
  tab = open_endless([9, 40])
  ask_for(tab, each("7", "41", "9.5", "nine", ""))
  expect week_shown(tab) == "Week 40" and refusal(tab) == "Choose a week from 8 to 40."
}

type Played = List<WeekNumber> where it.size <= 3

test "whatever has been played, just the weeks from 8 to the furthest open, and no plan changes" (
  drawn: Played,
  other: Int,
) {
  set_time_limit(3m)
  played = Set.of(drawn).map(week => week)
  furthest = max(8, played.filter(week => week <= 9999).max() else 8)
  tab = open_endless(played)
  var expected = furthest
  for wanted in [7, 8, other, furthest + 1] + played.map(week => Int(week)) + [furthest] {
    ask_for(tab, "{wanted}")
    is_allowed = 8 <= wanted <= furthest
    if is_allowed { expected = wanted }
    expect week_shown(tab) == "Week {expected}"
    expect is_solved(tab) == played.any(week => week == expected)
    range = if furthest == 8 {
      "Only week 8 can be chosen so far."
    } else {
      "Choose a week from 8 to {furthest}."
    }

    expect refusal(tab) == if is_allowed { "" } else { range }
  }

  expect tab.stored(:local, "progress") == save_text("{furthest}", solutions(played))
}

test "the field is there only in a made-up week, and keeps the focus for another number" {
  tab = open_endless([9, 40])
  ask_for(tab, " 9 ")
  expect week_shown(tab) == "Week 9" and tab.is_focused(field) and tab.value(field) == ""
  ask_for(tab, "41")
  tab.click("Next week")
  expect week_shown(tab) == "Week 10" and refusal(tab) == ""
  tab.click("Week 7")
  expect not tab.is_visible(field)
}

test "a week that has only been looked at isn't the furthest" {
  tab = open_endless([9])
  tab.click("Next week")
  ask_for(tab, "8")
  ask_for(tab, "10")
  expect week_shown(tab) == "Week 8" and refusal(tab) == "Choose a week from 8 to 9."
}

test "on a phone, a week is opened by tapping Go" {
  small_phone = Screen { width: 320, height: 700, has_touch: true }
  tab = open_page(save_text("9999", solutions([9999])), small_phone)
  tab.tap("Go")
  expect refusal(tab) == "Choose a week from 8 to 9999."
  expect not tab.overflows_horizontally(css("html"))
  tab.type(field, "39")
  tab.tap("Go")
  expect week_shown(tab) == "Week 39"
}

test "drawing takes the keys back from the field" {
  tab = open_endless([9, 40])
  ask_for(tab, "20")
  draw(tab, [(10, 2), (10, 0)])
  expect tab.is_enabled("Undo")
  tab.press("ctrl+z")
  expect tab.is_disabled("Undo")
}

test "the weeks apart have their own button, range and plans, beside a save from before them" {
  set_time_limit(2m)
  week_40 = `{"lines":` + json.encode(week_numbered(40).solution.lines) + `,"promises":[]}`
  tab = open_page(save_text("1", solutions([1]) + [(40, week_40)]))
  tab.click("Weeks apart")
  expect week_shown(tab) == "Apart 1"
  expect tab.name_of(css("nav [aria-current=true]")) == "Weeks apart"
  draw_solution(tab)
  tab.click("Next week")
  tab.press_in(chart(), "down")
  tab.reload()
  expect week_shown(tab) == "Apart 2"
    and line_of(tab, "ada") == "2111 1111 1111 1111 1111 1111 1111"
  ask_for(tab, "1")
  expect week_shown(tab) == "Apart 1" and is_solved(tab)
  for typed in ["3", "0", "40", "10001", "-9960", "9223372036854775807"] {
    ask_for(tab, typed)
    expect week_shown(tab) == "Apart 1" and refusal(tab) == "Choose a week from 1 to 2."
  }

  tab.click("Weeks apart")
  expect week_shown(tab) == "Apart 2"
  tab.click("Endless weeks")
  expect week_shown(tab) == "Week 40"
  tab.click("Week 1, solved")
  expect is_solved(tab) and tab.count(css(".visit")) == 0
  tab.click("Week 2")
  expect tab.is_disabled("Start over") and tab.count(css(".visit")) == 0

  // Ada's line in Apart 2 is made too fast.
  saved = tab.stored(:local, "progress") else panic("it's saved")
  tab.close()
  again = open_page(saved.replace("[2,1,1,1,1,1,1,1,1,", "[6,1,1,1,1,1,1,1,1,"))
  expect again.has_text(
    css(".toast"),
    "Your plan for Apart 2 couldn't be read, so it starts afresh.",
  )
  again.click("Weeks apart")
  expect week_shown(again) == "Apart 1" and is_solved(again)
  again.click("Endless weeks")
  expect week_shown(again) == "Week 40" and again.is_visible("Week 1, solved")
}
