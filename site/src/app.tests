import test_tabs { BrowserTab, css, open_tab }
import ./helpers {
  advice_shown, card_dates, chart, diary_dates, diary_words, draw, draw_first_week, draw_solution,
  is_solved, line_of, open_plan, outcomes, point, week_shown, with_flags, with_hearts, x_of, y_of,
}
import ./rules/week { sketch }

with test_tabs

test "the first week opens with two lines, one meeting and two markers" {
  tab = open_tab("/")
  expect tab.count(css(".life")) == 2

  // Monday midnight is three steps of 29 along, and the market is three steps of 50 down.
  expect tab.attribute(css(".heart"), "transform") == "translate(235,234)"
  expect tab.attribute(css(".marker.ada.origin"), "transform") == "translate(525,134)"
  expect tab.attribute(css(".marker.otto.occasion"), "transform") == "translate(322,334)"
}

const ada_at_first = "4433 2222 2222 2222 2222 2222 2222"
const otto_at_first = "2223 4444 4444 4444 4455 5555 5555"

test "a dragged line follows at walking speed, and can be undone and redone" {
  tab = open_tab("/")
  expect tab.is_disabled("Undo") and tab.is_disabled("Start over")
  draw(tab, [(22, 5), (22, 3), (22, 1)])
  expect line_of(tab, "otto") == "2223 4444 4444 4444 4454 3212 3455"
  expect line_of(tab, "ada") == ada_at_first
  expect tab.attribute("Draw Otto", "aria-pressed") == "true"
  expect tab.texts(css(".count.ada")) == ["1", "2", "3"]
  expect tab.texts(css(".count.otto")) == ["3", "2", "1"]
  tab.click("Undo")
  expect line_of(tab, "otto") == otto_at_first and tab.is_disabled("Undo")
  tab.click("Redo")
  expect tab.count(css(".heart")) == 3
  tab.click("Start over")
  expect line_of(tab, "otto") == otto_at_first and tab.is_enabled("Undo")
}

test "bare paper takes the chosen pen, and a marker its own partner" {
  tab = open_tab("/")
  tab.click("Draw Otto")
  draw(tab, [(26, 6)])
  expect line_of(tab, "otto") == "2223 4444 4444 4444 4455 5555 5565"
  draw(tab, [(13, 1)])
  expect line_of(tab, "ada") == "4433 2222 2222 2122 2222 2222 2222"
  expect tab.count(css(".marker.origin.done")) == 1
}

test "a click on a line or a label changes nothing" {
  tab = open_tab("/")
  draw(tab, [(10, 4)])
  draw(tab, [(-3, 0)])
  expect tab.is_disabled("Undo")
}

test "an interrupted stroke is taken back, and a second finger is ignored" {
  tab = open_tab("/")
  tab.finger_down(chart(), x_of(10), y_of(2))
  tab.finger_move(chart(), x_of(10), y_of(0))
  tab.finger_down(chart(), x_of(24), y_of(6), finger: 2)
  tab.finger_up(finger: 2)
  expect line_of(tab, "ada") == "4433 2222 2101 2222 2222 2222 2222"
  tab.cancel_touch()
  expect line_of(tab, "ada") == ada_at_first and tab.is_disabled("Undo")
}

test "a keepsake changes hands only if its giver has it" {
  tab = open_tab("/")
  draw_first_week(tab)
  expect tab.texts(css(".meeting h3")) == ["Monday midnight", "Friday dusk"]
  expect tab.texts(css(".whereabouts")) == ["at the market", "at the library"]
  expect tab.texts(css(".counts")) == ["her 1st, his 2nd", "her 2nd, his 1st"]
  tab.click("Ada gives the bouquet, Monday midnight")
  tab.click("Ada gives the bouquet, Friday dusk")
  expect outcomes(tab)
    == ["Ada can't: she only gets it on Thursday noon.", "Otto takes it back in time."]
  thread = tab.attribute(css(".thread"), "points") else panic("the thread is drawn")
  expect thread.starts_with("525,125 ")
    and thread.contains(" 670,175 670,193 ")
    and thread.ends_with(" 322,343")
  tab.click("Ada gives the bouquet, Friday dusk")
  expect tab.count(css(".outcome")) == 1 and tab.count(css(".marker.occasion.done")) == 0
}

test "a gift that's passed in a circle is flagged, on its cards and on the chart" {
  tab = open_tab("/")
  draw(tab, [(18, 5), (18, 2)])
  tab.click("Otto gives the bouquet, Monday midnight")
  expect tab.count(css(".thread.paradox")) == 0
  tab.click("Ada gives the bouquet, Friday dusk")
  expect tab.count(css(".outcome", text: "Paradox: this bouquet has no origin.")) == 2
  expect tab.count(css(".thread.paradox")) == 1
}

test "a second circle is flagged like the first, wherever the page shows one" {
  tab = open_plan(
    1,
    sketch("2222 2222 2222 2222 2222 2222 2222", "3333 2333 3233 3333 2333 2333 3233", [
      (0, :otto, :bouquet), (1, :ada, :bouquet), (2, :otto, :bouquet), (3, :ada, :bouquet),
      (4, :ada, :bouquet),
    ]),
  )
  paradox = "Paradox: this bouquet has no origin."
  expect outcomes(tab)
    == [paradox, paradox, paradox, paradox, "Ada can't: she doesn't have it then."]
  expect tab.count(css(".thread.paradox")) == 2
  expect diary_dates(tab, "ada", with_flags)
    == ["Tuesday dawn", "Wednesday noon", "Friday dawn", "Saturday dawn"]
  expect diary_dates(tab, "otto", with_flags)
    == ["Saturday dawn", "Friday dawn", "Wednesday noon", "Tuesday dawn"]

  // On Friday dusk each of them has the second circle's bouquet, and on Thursday dawn neither has
  // one.
  for (instant, carried) in [(36, 2), (24, 0)] {
    tab.type("Time of the week", "{instant}")
    expect tab.count(css(".carried")) == carried
  }
}

test "a handover survives a stroke that breaks its meeting and mends it" {
  tab = open_tab("/")
  draw_first_week(tab)
  tab.click("Ada gives the bouquet, Friday dusk")
  draw(tab, [(20, 4), (20, 6), (20, 2)])
  expect outcomes(tab) == ["Otto takes it back in time."]
  expect tab.texts(css(".whereabouts"))[1] == "at the library"
}

// README.md gives these steps as its example.
test "the advice leads a newcomer through the first week" {
  tab = open_tab("/")
  expect tab.texts(css(".step"))
    == ["Ada gets it at the chapel, Thursday noon", "Otto needs it at the station, Tuesday dusk"]
  expect advice_shown(tab) == ["Draw Ada's line through the marker at the chapel, Thursday noon."]
  draw(tab, [(13, 1)])
  expect advice_shown(tab) == ["Draw Otto's line through the marker at the station, Tuesday dusk."]
  draw(tab, [(6, 5)])
  expect advice_shown(tab)
    == ["Ada still has it when her week ends. Have her give it to Otto at a meeting."]
  expect card_dates(tab) == ["Monday midnight"]
  draw(tab, [(18, 5), (18, 2)])
  expect card_dates(tab) == ["Monday midnight", "Friday dusk"] and tab.count(css(".heart")) == 2
  expect not is_solved(tab) and tab.count(css(".tick[aria-label=Done]")) == 1
  tab.click("Ada gives the bouquet, Friday dusk")
  expect outcomes(tab) == ["Otto takes it back in time."]

  // It goes forward for five steps of six hours, and back for twelve.
  expect advice_shown(tab) == ["Delivered, 4 days 6 hours old."]
  expect is_solved(tab) and tab.count(css(".tick[aria-label=Done]")) == 2
}

test "a hint leads to a solution, which can be undone" {
  tab = open_tab("/")
  draw_solution(tab)
  expect is_solved(tab)
  tab.click("Undo")
  expect not is_solved(tab) and line_of(tab, "ada") == ada_at_first
}

test "the two diaries tell the same week in opposite orders" {
  tab = open_tab("/")
  draw_first_week(tab)
  tab.click("Otto gives the bouquet, Monday midnight")
  tab.click("Ada gives the bouquet, Friday dusk")
  expect diary_dates(tab, "ada")
    == ["Monday dawn", "Monday midnight", "Thursday noon", "Friday dusk", "Sunday midnight"]
  expect diary_words(tab, "ada") == [
    "Began my week at the café, with all of it ahead of me.",
    "Met Otto at the market. For me it was our first meeting, and for him our last. He held my hand for much too long.",
    "Picked the bouquet at the chapel.",
    "Met Otto at the library. For me it was our last meeting, and for him our first. I held on for as long as I could. I gave him the bouquet.",
    "Ended my week at the library. Otto is just beginning, and has it all to come.",
  ]
  expect diary_dates(tab, "otto")
    == ["Sunday midnight", "Friday dusk", "Tuesday dusk", "Monday midnight", "Monday dawn"]
  expect diary_words(tab, "otto") == [
    "Began my week at the station, with all of it ahead of me.",
    "Met Ada at the library. For me it was our first meeting, and for her our last. She held my hand for much too long. She gave me the bouquet.",
    "Brought the bouquet to the station, for a homecoming.",
    "Met Ada at the market. For me it was our last meeting, and for her our first. I held on for as long as I could. I meant to give her the bouquet, but I didn't have it.",
    "Ended my week at the library. Ada is just beginning, and has it all to come.",
  ]
}

const at_the_chapel = "1111 1111 1111 1111 1111 1111 1111"

test "a keepsake that's given as it's found is told in that order" {
  tab = open_plan(1, sketch(at_the_chapel, "2222 2222 2222 2122 2222 2222 2222", [
    (0, :ada, :bouquet),
  ]))
  expect diary_words(tab, "ada")[1]
    .ends_with("Picked the bouquet at the chapel. I gave him the bouquet.")
}

test "meetings at the very ends of the week are in both diaries" {
  tab = open_plan(1, sketch(at_the_chapel, "1222 2222 2222 2222 2222 2222 2221", [
    (0, :otto, :bouquet), (1, :ada, :bouquet),
  ]))
  expect diary_dates(tab, "ada", with_hearts) == ["Monday dawn", "Sunday midnight"]
  expect diary_dates(tab, "otto", with_hearts) == ["Sunday midnight", "Monday dawn"]
  expect diary_words(tab, "otto") == [
    "Began my week at the chapel, with all of it ahead of me.",
    "Met Ada at the chapel. For me it was our first meeting, and for her our last. She held my hand for much too long. She gave me the bouquet.",
    "Met Ada at the chapel. For me it was our last meeting, and for her our first. I held on for as long as I could. I gave her the bouquet.",
    "Ended my week at the chapel. Ada is just beginning, and has it all to come.",
  ]
}

test "the cards, the hearts and the diaries all number five meetings from opposite ends" {
  tab = open_plan(1, sketch(at_the_chapel, "2212 2212 2212 2212 2212 2222 2222"))
  expect tab.texts(css(".counts")) == [
    "her 1st, his 5th", "her 2nd, his 4th", "her 3rd, his 3rd", "her 4th, his 2nd",
    "her 5th, his 1st",
  ]
  expect tab.texts(css(".count.ada")) == ["1", "2", "3", "4", "5"]
  expect tab.texts(css(".count.otto")) == ["5", "4", "3", "2", "1"]
  for (who, them) in [("ada", "him"), ("otto", "her")] {
    meetings = diary_words(tab, who, with_hearts)
    expect meetings.map(text => "{text.split_text(". ").list()[1]}") == [
      "For me it was our first meeting, and for {them} our last",
      "For me it was our 2nd meeting, and for {them} our 4th",
      "It was the 3rd time for us both",
      "For me it was our 4th meeting, and for {them} our 2nd",
      "For me it was our last meeting, and for {them} our first",
    ]
  }
}

test "the diaries can be kept as a file" {
  tab = open_tab("/")
  draw(tab, [(13, 1)])
  tab.click("Keep the diaries")
  expect tab.downloads().map(file => file.name) == ["two-diaries.txt"]
  lines = tab.downloads()[0].text().lines().map(line => "{line}")
  expect lines[0] == "Flowers for last Tuesday" and lines.has("Otto's diary")
  expect lines[6].starts_with(
    "Sunday midnight: Ended my week at the library, still carrying the bouquet."
  )
}

test "no run of clicks and keys breaks the page" {
  set_time_limit(3m)
  open_tab("/").run_random_steps(60)
}

test "a click on a heart leads to its card, and moves neither line" {
  tab = open_tab("/")
  draw_first_week(tab)
  before = line_of(tab, "otto")
  draw(tab, [(18, 2)])
  expect tab.is_focused(css(".meeting", showing: "Friday dusk"))
  expect line_of(tab, "otto") == before
}

test "a long meeting is one card, which says how long it lasts" {
  tab = open_tab("/")
  draw(tab, [(20, 5), (20, 2), (23, 2)])
  expect tab.texts(css(".meeting h3")) == ["Monday midnight", "Saturday afternoon"]
  expect tab.texts(css(".whereabouts"))[1] == "at the library, halfway through 18 hours together"
  expect tab.has_text(css(".diary.otto"), "Met Ada at the library, and we had 18 hours together.")
}

test "the goals give the age limits, and the diaries flag a paradox" {
  tab = open_tab("/")
  tab.click("Week 3")
  expect tab.count(css(".diary mark")) == 4
  tab.click("Week 4")
  expect tab.is_visible("At most 1 day old")
  tab.click("Week 5")
  expect tab.is_visible("At least 12 days old")
}

test "the arrowheads point the way that each partner lives" {
  tab = open_tab("/")
  expect tab.attribute(css(".line.ada .arrow:last-of-type"), "transform")
    == "translate(829.5,182) rotate(0)"
  expect tab.attribute(css(".line.otto .arrow:last-of-type"), "transform")
    == "translate(829.5,336) rotate(180)"
}

test "the shading around the pen widens by one place each hour" {
  tab = open_tab("/")
  point(tab, 10, 1)
  tab.pointer_down()
  outline = tab.attribute(css(".reach"), "points") else panic("the shading is drawn")
  for (hour, stop) in [(10, 1), (9, 0), (11, 0), (7, 4), (13, 4)] {
    expect outline.contains(" {x_of(hour)},{y_of(stop)} ")
  }
}

// They pass on the road on Friday afternoon, where Ada gives the bouquet.
fn open_passing_on_the_road() -> BrowserTab {
  open_plan(1, sketch("2222 2222 2222 2222 2233 3333 3333", "3333 3333 3333 3333 3322 2222 2222", [
    (0, :ada, :bouquet),
  ]))
}

test "a click on a heart that slips by a pixel still moves neither line" {
  tab = open_passing_on_the_road()
  tab.point_at(chart(), x_of(17) + 14.0, y_of(2) + 24.0)
  tab.pointer_down()
  tab.point_at(chart(), x_of(17) + 15.0, y_of(2) + 24.0)
  tab.pointer_up()
  expect tab.texts(css(".meeting h3")) == ["Friday afternoon"] and tab.is_disabled("Undo")
  expect tab.is_focused(css(".meeting"))
}

fn click_at(tab: BrowserTab, x: F64, y: F64) {
  tab.point_at(chart(), x, y)
  tab.pointer_down()
  tab.pointer_up()
}

test "Otto's badge drags his line, and not Ada's" {
  tab = open_tab("/")
  tab.point_at(chart(), x_of(27) + 25.0, y_of(5))
  tab.pointer_down()
  tab.point_at(chart(), x_of(27) + 25.0, y_of(6))
  tab.pointer_up()
  expect line_of(tab, "ada") == ada_at_first
  expect line_of(tab, "otto") == "2223 4444 4444 4444 4455 5555 5556"
}

test "the corner of Otto's marker sends Otto there, and not Ada" {
  tab = open_tab("/")
  click_at(tab, x_of(6) + 16.0, y_of(5))
  expect line_of(tab, "ada") == ada_at_first
  expect line_of(tab, "otto") == "2223 4454 4444 4444 4455 5555 5555"
}

test "a click on a heart that's next to a marker moves neither line" {
  tab = open_plan(
    1,
    sketch("1111 1111 1111 1222 2222 2222 2222", "2222 2222 2222 2111 1111 1111 1111"),
  )
  click_at(tab, x_of(12) + 17.0, y_of(1) + 22.0)
  expect tab.is_disabled("Undo") and tab.is_focused(css(".meeting"))
}

test "a week with no cards says how to get one" {
  tab = open_tab("/")
  tab.click("Week 4")
  expect card_dates(tab).is_empty()
  expect tab.is_visible("They never meet. Drag one line until it touches the other.")
  tab.click("Weeks apart")
  expect week_shown(tab) == "Apart 1" and card_dates(tab).is_empty()
  expect tab.is_visible(
    "Nobody calls at the market. Drag a line there to leave something, or to take it."
  )
}

test "a fish that Otto gets too late needs Ada, and he ends his week carrying it" {
  tab = open_plan(
    6,
    sketch("3344 5544 4433 3333 2100 1122 2233", "5543 2100 0000 1123 4566 6555 4434"),
  )
  expect advice_shown(tab)[2]
    == "By the time Otto has it, Sunday noon is behind him. Only Ada can carry it forward."
  expect diary_words(tab, "otto").last()
    == "Ended my week at the station, still carrying the key and the fish. Ada is just beginning, and has it all to come."
}
