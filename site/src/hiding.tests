// The weeks apart, played on the page.
import test_tabs { BrowserTab, css }
import ./helpers {
  advice_shown, card_dates, chart, diary_dates, diary_words, draw, draw_solution, is_solved,
  line_of, open_fresh, open_plan, outcomes, with_flags,
}
import ./rules/numbers { week_numbered }
import ./rules/phrases { where_and_when }
import ./rules/week { sketch }

with test_tabs

fn play(apart: Int, ada: Str, otto: Str, choices: [Str]) -> BrowserTab {
  tab = open_plan(10_000 + apart, sketch(ada, otto))
  for label in choices { tab.click(label) }
  tab
}

const ada_calls = "1111 1111 1232 1111 1111 1111 1111"
const otto_calls = "5555 6555 5555 5554 3455 5555 5555"

fn send_the_letter() -> BrowserTab {
  play(1, ada_calls, otto_calls, [
    "Ada leaves the letter, Wednesday dusk",
    "Otto takes the letter, Friday dawn",
  ])
}

test "a letter is left and taken, and they never meet" {
  tab = send_the_letter()
  expect card_dates(tab) == ["Wednesday dusk", "Friday dawn"]
  expect outcomes(tab) == ["It lies hidden, toward Sunday.", "Otto takes it back in time."]
  expect advice_shown(tab) == ["Delivered, 4 days 18 hours old."] and is_solved(tab)
  expect tab.texts(css(".limit.done")) == ["They must never meet"]
  expect diary_words(tab, "ada")[1..] == [
    "Wrote the letter at the library.",
    "Left the letter hidden at the market.",
    "Ended my week at the chapel. I keep feeling that I missed someone.",
  ]
  expect diary_words(tab, "otto")[1..] == [
    "Took the letter from its hiding place at the market.",
    "Brought the letter to the pier, to read by the sea.",
    "Ended my week at the station. I keep feeling that I missed someone.",
  ]
  expect tab.count(css(".heart, .count, .counts, .when svg")) == 0
  tab.click("Otto takes the letter, Friday dawn")
  expect outcomes(tab).size == 1 and not is_solved(tab)
  tab.press("ctrl+z")
  tab.reload()
  expect is_solved(tab)
}

test "the chart, the town, the legend and the help show the hiding place" {
  tab = send_the_letter()
  expect tab.attribute(css("#chart .shelf"), "points") == "148,234 931,234"
  expect tab.attribute(css(".thread"), "points") is some(it) and it.contains(" 525,225 ")
  for (instant, lying) in [(19, 0), (33, 0), (26, 1)] {
    tab.type("Time of the week", "{instant}")
    expect tab.count(css(".hoard .lying")) == lying
  }

  expect tab.attribute(css(".hoard"), "transform") == "translate(490,44)"
  expect tab.name_of(css("#street"))
    == "On Thursday noon, Ada is at the chapel and Otto is at the station. The letter lies hidden at the market."

  // Otto has its older self, which he took on Friday and is carrying back to Tuesday.
  expect tab.count(css(".figure.ada .carried")) == 0
    and tab.count(css(".figure.otto .carried")) == 1
  expect tab.is_visible("The hiding place") and tab.is_visible("A gift lying there")
  tab.click("Week 1")
  expect tab.count(css(".shelf, .hoard, .limit, .visit")) == 0
  tab.click("How to play")
  expect tab.has_text(css("dialog"), "A stay at the hiding place is a visit")
}

test "a taking goes along with its visit, by the pen or by the keys" {
  tab = send_the_letter()
  if each(true, false) {
    draw(tab, [(17, 4), (17, 3)])
  } else {
    tab.press_in(chart(), "o")
    for _ in 0..17 { tab.press("right") }
    tab.press("up")
  }

  expect line_of(tab, "otto") == "5555 6555 5555 5554 3345 5555 5555"
  expect card_dates(tab) == ["Wednesday dusk", "Friday morning"]
  expect advice_shown(tab) == ["Delivered, 5 days old."]
}

test "a letter isn't there before it's left, and then lies there for good" {
  tab = play(1, ada_calls, "5555 6543 4555 5555 5555 5555 5555", [
    "Ada leaves the letter, Wednesday dusk",
    "Otto takes the letter, Tuesday midnight",
  ])
  expect outcomes(tab) == ["Otto can't: it isn't there then.", "It lies hidden, toward Sunday."]
  expect diary_words(tab, "otto")[1]
    == "I meant to take the letter from the market, but it wasn't there."
  expect advice_shown(tab)
    == ["It has lain at the market since Wednesday dusk, and nobody comes for it."]
  expect not tab.has_text(css(".book"), "still carrying")
  expect tab.count(css(".paradox, mark")) == 0 and not is_solved(tab)
}

test "a letter that's left before it's written is explained" {
  tab = play(1, "1111 1112 3211 1111 1111 1111 1111", otto_calls, [
    "Ada leaves the letter, Wednesday dawn",
    "Otto takes the letter, Friday dawn",
  ])
  expect outcomes(tab)
    == ["Ada can't: she only gets it on Wednesday noon.", "Otto can't: it isn't there then."]
  expect diary_words(tab, "ada")[1]
    == "I meant to leave the letter at the market, but I didn't have it."
  expect advice_shown(tab) == ["Ada only gets it on Wednesday noon. Move the visit toward Sunday."]
}

test "a key that's found in Otto's second half of a long visit can't be left at its middle" {
  tab = play(5, "1111 1111 1111 1111 1111 1111 0111", "5555 5555 5555 4333 4555 5555 5555", [
    "Otto leaves the key, Thursday dusk",
  ])
  expect card_dates(tab) == ["Thursday dusk"]
  expect tab.texts(css(".visitor, .whereabouts"))
    == ["Otto's visit", "at the market, halfway through 12 hours there"]
  expect outcomes(tab) == ["Otto can't: he only gets it on Thursday noon."]
  key = tab.texts(css(".goal h3")).find_where(it => it.starts_with("Key")) else panic("it's a gift")
  expect advice_shown(tab)[key]
    == "Things are left halfway through a visit, on Thursday dusk, but Otto only gets it on Thursday noon. Move the visit toward Monday."
  tab.click("Hint")
  expect tab.texts(css("#hint")) == [
    "One way has Ada call at the market on Tuesday dawn and Friday dusk, and Otto on Monday noon and Thursday noon.",
  ]
}

test "a meeting too many spoils the week, though its handover happens" {
  tab = play(1, ada_calls, "5555 6555 5434 5555 5555 5555 5555", [
    "Ada gives the letter, Wednesday dusk",
  ])
  expect card_dates(tab) == ["Wednesday dusk"]
    and advice_shown(tab) == ["Delivered, 1 day 18 hours old."]
  expect tab.texts(css(".limit:not(.done)")) == ["They must never meet, but have 1 meeting"]
  expect not is_solved(tab)
}

fn send_the_umbrella() -> BrowserTab {
  play(2, "1111 1111 1111 2321 0111 1111 1111", "5434 5565 5554 3455 5555 5554 3455", [
    "Otto leaves the umbrella, Monday dusk",
    "Otto takes the umbrella, Sunday dawn",
    "Otto leaves the cake, Thursday dawn",
    "Ada takes the cake, Thursday noon",
  ])
}

test "Otto leaves an umbrella for himself, unless Ada takes it first" {
  tab = send_the_umbrella()
  expect advice_shown(tab) == ["Delivered, 7 days 6 hours old.", "Delivered, 1 day 6 hours old."]
  expect diary_words(tab, "otto").filter(text => text.contains("umbrella")) == [
    "Took the umbrella from its hiding place at the market.",
    "Brought the umbrella to the station, for a wet platform.",
    "Found the umbrella at the pier.",
    "Left the umbrella hidden at the market.",
  ]
  expect tab.count(css(".paradox, mark")) == 0 and is_solved(tab)
  tab.click("Ada takes the umbrella, Thursday noon")
  expect diary_words(tab, "ada")[1].starts_with("Took the umbrella")
  expect outcomes(tab).last() == "Otto can't: it isn't there then." and not is_solved(tab)
}

test "a circle that's Otto's alone is flagged on his cards and in his diary" {
  tab = send_the_umbrella()
  for day in ["Monday dusk", "Thursday dawn"] { tab.click("Otto leaves the umbrella, {day}") }
  expect tab.texts(css(".visit:has(.paradox) h3")) == ["Thursday dawn", "Sunday dawn"]
  expect diary_words(tab, "otto", with_flags) == [
    "Took the umbrella from its hiding place at the market, though nobody ever found that one. Paradox",
    "Left the umbrella hidden at the market, so that it would be there to take. Left the cake hidden at the market. Paradox",
  ]
  expect tab.count(css(".diary.ada mark")) == 0
  expect tab.has_text(css(".diary.otto"), "still carrying the umbrella.")
  expect advice_shown(tab)[0]
    == "Paradox: it's only left because it was taken, and nobody ever found that one."
  expect advice_shown(tab)[1] == "Delivered, 1 day 6 hours old." and not is_solved(tab)
}

test "a cheese goes by a meeting and two visits, which are one paradox if it's never bought" {
  tab = play(3, "5555 4322 3333 3333 3333 2111 1111", "3334 3210 0000 0000 0123 4565 5555", [
    "Otto leaves the cheese, Monday midnight",
    "Otto leaves the key, Monday midnight",
    "Ada takes the cheese, Tuesday dawn",
    "Ada takes the key, Tuesday dawn",
    "Ada gives the cheese, Friday midnight",
  ])
  expect advice_shown(tab) == ["Delivered, 12 days 6 hours old.", "Delivered, 5 days 12 hours old."]
  expect tab.texts(css(".limit.done")) == ["They may meet once at most"] and is_solved(tab)
  expect card_dates(tab) == ["Monday midnight", "Tuesday dawn", "Friday midnight", "Saturday dawn"]
  expect not diary_dates(tab, "otto").has("Saturday dawn")
  draw(tab, [(8, 3), (8, 2)])
  expect line_of(tab, "ada") == "5555 4322 2333 3333 3333 2111 1111"
  expect tab.count(css(".outcome.paradox")) == 3 and tab.count(css(".thread.paradox")) == 1
  expect tab.has_text(css(".diary.ada"), "I gave him the cheese, so that he would have it to hide.")
  expect advice_shown(tab)[1] == "Delivered, 5 days 12 hours old." and not is_solved(tab)
}

// The rules' tests run as native code, and the page makes its weeks in JavaScript.
test "the page makes up the same weeks apart as the rules do, solves them, and stops at 999" {
  number = each(10_004, 10_500, 10_999)
  tab = open_fresh(number)
  goals = tab.texts(css(".step"))
  for spot in week_numbered(number).spots() {
    expect goals.any(it => it.starts_with(spot.who.title) and it.ends_with(where_and_when(spot)))
  }

  draw_solution(tab)
  expect is_solved(tab) and tab.count(css(".limit.done")) == 1
  chosen = tab.texts(css(".visit [aria-pressed=true]"))
  expect chosen.any(it => it.ends_with("leaves")) and chosen.any(it => it.ends_with("takes"))
  expect tab.count(css(".outcome:not(.success)")) == 0
  expect tab.is_visible("Next week") == (number != 10_999)
}
