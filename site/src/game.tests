import test_tabs { css, open_tab }
import ./helpers {
  advice_shown, draw, draw_solution, is_solved, line_of, open_fresh, open_page, week_shown,
}

with test_tabs

test "each week keeps its own plan, through a reload" {
  tab = open_tab("/")
  draw_solution(tab)
  tab.click("Next week")
  expect tab.texts(css(".premise h2")) == ["Week 2 Saturday's newspaper"]
  expect tab.is_disabled("Undo") and tab.is_visible("Hint")
  draw(tab, [(8, 0)])
  tab.reload()
  expect line_of(tab, "ada") == "2222 2111 0111 1111 2222 2222 2222"
  expect tab.texts(css("li.errand.done"))
    == ["Ada has to put out the lamp at the lighthouse, Wednesday dawn"]
  expect tab.texts(css("nav .solved")) == ["1"]
  tab.click("Week 1, solved")
  expect is_solved(tab)
}

test "every written week can be played through" {
  tab = open_tab("/")
  for number in 1..=7 {
    tab.click("Week {number}")
    draw_solution(tab)
  }

  expect tab.count(css("nav .solved")) == 7
  expect advice_shown(tab) == ["A paradox, and right on time.", "Delivered, 9 days old."]
}

test "Undo can't overwrite what another tab has drawn" {
  set_time_limit(2m)
  first = open_tab("/")
  second = open_tab("/")
  draw(first, [(13, 1)])
  draw(second, [(6, 5)])
  expect first.count(css(".marker.origin.done")) == 1 and first.is_disabled("Undo")
  expect line_of(first, "otto") == "2223 4454 4444 4444 4455 5555 5555"
  second.click("Week 2")
  expect first.texts(css(".premise h2")) == ["Week 1 Flowers for last Tuesday"]
}

test "a saved line is loaded only if it can be walked" {
  (last_stop, expected) =
    each((1, "0000 0000 0000 0000 0000 0000 0001"), (6, "4433 2222 2222 2222 2222 2222 2222"))
  route = `{"stops":[` + "0,".repeat(27) + "{last_stop}]}"
  tab = open_page(`{"plans":[[1,{"lines":{"ada":` + route + `,"otto":` + route + "}}]]}")
  expect line_of(tab, "ada") == expected
}

test "the game goes on when nothing can be saved" {
  tab = open_tab("/")
  tab.set_storage_full(true)
  draw(tab, [(13, 1)])
  draw(tab, [(6, 5)])
  expect tab.count(css(".marker.origin.done")) == 1
  expect line_of(tab, "otto") == "2223 4454 4444 4444 4455 5555 5555"
}

test "the endless weeks go on from the furthest that was played" {
  tab = open_tab("/")
  tab.click("Endless weeks")
  expect week_shown(tab) == "Week 8"
  draw_solution(tab)
  tab.click("Next week")
  draw(tab, [(0, 0)])
  tab.click("Week 2")
  tab.click("Endless weeks")
  expect week_shown(tab) == "Week 9"
}

// This is the text that the first release saved. People have ones like it, so it has to keep
// working.
const saved_week_six = `{"last_opened":6,"plans":[[6,{"lines":{`
  + `"ada":{"stops":[3,3,4,4,5,5,4,4,4,4,3,3,3,3,3,3,2,1,0,0,1,1,2,2,2,2,3,3]},`
  + `"otto":{"stops":[5,5,4,3,2,1,0,0,0,0,0,0,1,1,2,3,4,5,6,6,6,5,5,5,4,4,3,4]}},"promises":[`
  + `{"keepsake":"key","giver":"otto","instant":4},`
  + `{"keepsake":"letter","giver":"ada","instant":52},`
  + `{"keepsake":"fish","giver":"otto","instant":30},`
  + `{"keepsake":"fish","giver":"ada","instant":52}]}]]}`

test "a plan that the first release saved still solves its week" {
  tab = open_page(saved_week_six)
  expect tab.texts(css(".premise h2")) == ["Week 6 A busy week"]
  expect advice_shown(tab) == [
    "Delivered, 1 day 12 hours old.",
    "Delivered, 4 days old.",
    "Delivered, 3 days 18 hours old.",
  ]
  expect is_solved(tab)
}

// The rules' tests run as native code, and the page makes its weeks in JavaScript.
test "the page makes up the same last week as the rules do, and offers none after it" {
  tab = open_fresh(9999)
  expect tab.texts(css(".step")) == [
    "Otto gets it at the café, Thursday dusk",
    "Ada needs it at the café, Saturday dawn",
    "Ada gets it at the chapel, Thursday midnight",
    "Otto needs it at the station, Tuesday dawn",
    "Ada gets it at the library, Thursday dusk",
    "Otto needs it at the café, Tuesday midnight",
    "At least 6 days old",
    "Ada has to wind a clock at the market, Monday dawn",
    "Otto has to look for a lost glove at the café, Monday dawn",
  ]
  draw_solution(tab)
  expect tab.is_visible("Watch it") and not tab.is_visible("Next week")
}
