// A save that's been damaged costs only the plans that can't be read.
import json
import test_tabs { BrowserTab, css, open_tab, wait }
import ./helpers { draw, line_of, open_saved, save_text }
import ./rules/chapters { chapters }

with test_tabs

fn solution(week: Int) -> Text { json.encode(chapters[week - 1].solution) }

fn notices(tab: BrowserTab) -> List<Text> {
  tab.texts(css(".toast")).map(text => text.replace(" OK ×", ""))
}

fn hearts(tab: BrowserTab) -> List<Text> { tab.texts(css("nav .solved")) }

// In week 2, Ada's line begins 2623, which is too fast.
fn with_week_two_damaged() -> Text {
  too_fast = solution(2).replace("[2,2,2,3,", "[2,6,2,3,")
  save_text("1", [(1, solution(1)), (2, too_fast), (3, solution(3))])
}

const week_two_lost = "Your plan for week 2 couldn't be read, so it starts afresh."
const all_lost = "Nothing could be read of your saved plans, so every week starts afresh."

test "one damaged plan costs only its own week" {
  tab = open_saved(with_week_two_damaged())
  expect hearts(tab) == ["1", "3"] and tab.is_visible("It all makes sense, both ways.")
  expect notices(tab) == [week_two_lost]
  tab.click("Week 2")
  expect tab.is_disabled("Start over")
  draw(tab, [(8, 0)])
  wait(1h)
  expect notices(tab) == [week_two_lost]
  tab.reload()
  expect hearts(tab) == ["1", "3"] and notices(tab).is_empty()
  expect line_of(tab, "ada") == "2222 2111 0111 1111 2222 2222 2222"
  expect tab.stored(:local, "progress.unread") == with_week_two_damaged()
}

test "if the last-opened week can't be read, week 1 opens with its plan" {
  tab = open_saved(save_text(`"soon"`, [(1, solution(1))]))
  expect tab.texts(css(".premise small")) == ["Week 1"]
  expect hearts(tab) == ["1"] and notices(tab).is_empty()
}

test "if nothing can be read, the notice says so" {
  tab = open_saved(save_text("1", [(1, solution(1))]).first_bytes(10))
  expect tab.texts(css(".premise small")) == ["Week 1"] and tab.is_disabled("Start over")
  expect notices(tab) == [all_lost]
}

test "with no save at all, there's no notice" { expect notices(open_tab("/")).is_empty() }
