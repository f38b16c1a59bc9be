// A save that's been damaged costs only the plans that can't be read.
import json
import test_tabs { BrowserTab, css, open_tab, wait }
import ./helpers {
  chart, draw, draw_solution, is_solved, line_of, open_page, save_text, week_shown,
}
import ./rules/chapters { chapters }

with test_tabs

fn solution(week: Int) -> Text { json.encode(chapters[week - 1].solution) }

fn notices(tab: BrowserTab) -> List<Text> {
  tab.texts(css(".toast")).map(text => text.replace(" OK ×", ""))
}

fn hearts(tab: BrowserTab) -> List<Text> { tab.texts(css("nav .solved")) }

// In week 2, Ada's line begins 2623, which is too fast.
fn with_week_two_damaged() -> Text {
  too_fast = solution(2).replace("[2,2,2,3,", "[2,6,2,3,")
  save_text("1", [(1, solution(1)), (2, too_fast), (3, solution(3))])
}

const week_two_lost = "Your plan for week 2 couldn't be read, so it starts afresh."
const all_lost = "Nothing could be read of your saved plans, so every week starts afresh."

test "one damaged plan costs only its own week" {
  tab = open_page(with_week_two_damaged())
  expect hearts(tab) == ["1", "3"] and is_solved(tab)
  expect notices(tab) == [week_two_lost]
  tab.click("Week 2")
  expect tab.is_disabled("Start over")
  draw(tab, [(8, 0)])
  wait(1h)
  expect notices(tab) == [week_two_lost]
  tab.reload()
  expect hearts(tab) == ["1", "3"] and notices(tab).is_empty()
  expect line_of(tab, "ada") == "2222 2111 0111 1111 2222 2222 2222"
  expect tab.stored(:local, "progress.unread") == with_week_two_damaged()
}

test "if the last-opened week can't be read, week 1 opens with its plan" {
  tab = open_page(save_text(`"soon"`, [(1, solution(1))]))
  expect week_shown(tab) == "Week 1"
  expect hearts(tab) == ["1"] and notices(tab).is_empty()
}

test "if nothing can be read, the notice says so" {
  tab = open_page(save_text("1", [(1, solution(1))]).first_bytes(10))
  expect week_shown(tab) == "Week 1" and tab.is_disabled("Start over")
  expect notices(tab) == [all_lost]
}

test "with no save at all, there's no notice" { expect notices(open_tab("/")).is_empty() }

// The last three leave a text that isn't JSON at all.
type Harm = too_fast | off_the_map | short_line | odd_giver | null | number | letter | quote | brace

table harmed(plan: Str, harm: Harm) -> Text {
  _ | :too_fast    => plan.replace(`"stops":[`, `"stops":[0,6,`)
  _ | :off_the_map => plan.replace("2,2", "2,7")
  _ | :short_line  => plan.replace("2,2", "2")
  _ | :odd_giver   => plan.replace(`"giver":"`, `"giver":"not `)
  _ | :null        => "null"
  _ | :number      => "42"
  _ | :letter      => plan.replace("2,2", "2,x")
  _ | :quote       => plan.replace(`"lines"`, `"lines`)
  _ | :brace       => plan.replace("]}}", "]}")
}

// A tab that was frozen doesn't hear of a write, and only finds it when it next saves.
type Arrival = before_opening | heard | unheard
type NextSave = open_a_week | draw_a_line | dismiss

fn weeks_named(tab: BrowserTab) -> List<Text> {
  words = notices(tab).join(" ").replace(",", " ")
  words.words().list().filter(word => word.to_int() is not none).map(word => "{word}")
}

test "whatever is damaged, and whenever, the other plans outlast the next save" (
  harms: [Harm?; 3],
  is_last_opened_lost: Bool,
  arrival: Arrival,
  next_save: NextSave,
) {
  set_time_limit(3m)
  var plans = List<(Int, Text)>(), kept = List<Text>(), lost = List<Text>()
  for index, damage in harms {
    week = index + 1
    plans.push((week, damage.map(harm => harmed(solution(week), harm)) else solution(week)))
    if damage is none { kept.push("{week}") } else { lost.push("{week}") }
  }

  text = save_text(if is_last_opened_lost { "0" } else { "5" }, plans)
  tab = if arrival == :before_opening { open_page(text) } else { open_page(save_text("5", [])) }
  if arrival != :before_opening {
    tab.store(:local, "progress", text, is_heard: arrival == :heard)
  }

  if arrival != :unheard { expect hearts(tab) == kept and weeks_named(tab) == lost }
  opens_first_week = is_last_opened_lost and arrival == :before_opening
  expect week_shown(tab) == if opens_first_week { "Week 1" } else { "Week 5" }

  if next_save == :dismiss and tab.is_visible("OK") {
    tab.click("OK")
    expect notices(tab).is_empty()
  } else {
    if next_save == :draw_a_line and not opens_first_week {
      tab.press_in(chart(), "down")
    } else {
      tab.click("Week 4")
    }

    expect weeks_named(tab) == lost
  }

  tab.reload()
  expect hearts(tab) == kept and notices(tab).is_empty()
  is_damaged = is_last_opened_lost or not lost.is_empty()
  expect tab.stored(:local, "progress.unread") == if is_damaged { text } else { none }
}

test "a notice comes back after a reload, unless it was dismissed" {
  tab = open_page(each(with_week_two_damaged(), "junk"))
  tab.reload()
  expect notices(tab).size == 1
  tab.click(each("OK", "Dismiss"))
  tab.reload()
  expect notices(tab).is_empty()
}

test "a tab that was open before the damage puts the lost plan back" {
  tab = open_page(save_text("1", [(2, solution(2))]))
  tab.store(:local, "progress", with_week_two_damaged(), is_heard: each(true, false))
  tab.click("Week 4")
  expect notices(tab).is_empty()
  tab.reload()
  expect hearts(tab) == ["1", "2", "3"]
}

test "two tabs that both found the damage keep each other's work" {
  (first, second) = (open_page(with_week_two_damaged()), open_tab("/"))
  first.click("Week 4")
  draw_solution(first)
  expect notices(second) == [week_two_lost]
  for label in ["OK", "Week 5"] { second.click(label) }
  draw_solution(second)
  first.click("OK")
  first.reload()
  expect hearts(first) == ["1", "3", "4", "5"]
}

test "while the storage is full, the damaged text stays, and the game goes on from what was kept" {
  tab = open_page(with_week_two_damaged())
  tab.set_storage_full(true)
  for label in ["OK", "Start over", "Week 2"] { tab.click(label) }
  draw_solution(tab)
  expect hearts(tab) == ["2", "3"] and notices(tab).is_empty()
  expect tab.stored(:local, "progress") == with_week_two_damaged()
  tab.set_storage_full(false)
  tab.click("Week 4")
  tab.reload()
  expect hearts(tab) == ["2", "3"]
  expect tab.stored(:local, "progress.unread") == with_week_two_damaged()
}
