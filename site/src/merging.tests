// What becomes of the choices on meetings and visits that run into each other.
import test_tabs { BrowserTab, css }
import ./helpers {
  advice_shown, card_dates, chart, chosen, draw, draw_solution, is_solved, line_of, open_fresh,
  open_plan,
}
import ./rules/week { sketch, with_hiding }

with test_tabs

const ada_picks = "2222 2222 2222 2122 2222 2222 2222"

test "an arrow key that joins a meeting to the next keeps its handover" {
  tab = open_plan(1, sketch(ada_picks, "2223 4454 4444 4443 2121 1111 1111", [(1, :ada, :bouquet)]))
  expect chosen(tab, "Friday dawn") == ["Bouquet: Ada gives"]
  tab.click("Draw Otto")
  for _ in 0..16 { tab.press_in(chart(), "right") }
  tab.press("down")
  expect line_of(tab, "otto") == "2223 4454 4444 4443 3221 1111 1111"
  expect chosen(tab, "Friday afternoon") == ["Bouquet: Ada gives"]
  expect advice_shown(tab) == ["Delivered, 4 days old."]
}

test "a drag that joins a crossing to the next meeting keeps both of its handovers" {
  tab = open_fresh(8)
  draw_solution(tab)
  draw(tab, [(7, 3), (7, 2)])
  expect chosen(tab, "Tuesday midnight").sorted() == ["Letter: Otto gives", "Sapling: Otto gives"]
  expect chosen(tab, "Tuesday morning") == []
}

test "a stroke that joins a visit to the next keeps its leaving" {
  lines = sketch("1111 1111 1232 3211 1111 1111 1111", "5555 6555 5555 5554 3455 5555 5555")
  tab = open_plan(10_001, with_hiding(lines, :market, [(0, :ada, :letter)], [(0, :otto, :letter)]))
  draw(tab, [(9, 2), (10, 2), (11, 3)])
  expect line_of(tab, "ada") == "1111 1111 1223 3211 1111 1111 1111"
  expect card_dates(tab) == ["Wednesday night", "Friday dawn"]
  expect chosen(tab, "Wednesday night") == ["Letter: Ada leaves"]
  expect advice_shown(tab) == ["Delivered, 4 days 18 hours old."]
}

test "of three meetings that merge, the one that moved least decides, whichever was clicked last" {
  tab = open_plan(1, sketch(ada_picks, "3333 4454 4444 4443 3223 2323 3333"))
  (hers, his) = ("Ada gives the bouquet, Friday afternoon", "Otto gives the bouquet, Saturday dusk")
  for label in each([hers, his], [his, hers]) { tab.click(label) }
  tab.click("Draw Otto")
  draw(tab, [(18, 2), (22, 2)])
  expect card_dates(tab) == ["Friday night"]
    and chosen(tab, "Friday night") == ["Bouquet: Ada gives"]
  expect is_solved(tab)
}

test "moving Ada onto Otto's visit and back drops just his choices, and Undo brings them back" {
  tab = open_fresh(10_003)
  draw_solution(tab)
  lines = (line_of(tab, "ada"), line_of(tab, "otto"))
  draw(tab, [(3, 5), (3, 4)])
  expect tab.texts(css(".limit")) == ["They may meet once at most, but have 2 meetings"]
  tab.click("Draw Ada")
  draw(tab, [(3, 5)])
  expect (line_of(tab, "ada"), line_of(tab, "otto")) == lines
  expect chosen(tab, "Tuesday dawn") == ["Cheese: Ada takes", "Key: Ada takes"]
  expect chosen(tab, "Friday midnight") == ["Cheese: Ada gives"]
  expect chosen(tab, "Monday midnight") == [] and not is_solved(tab)
  for _ in 0..2 { tab.click("Undo") }
  expect chosen(tab, "Monday midnight") == ["Cheese: Otto leaves", "Key: Otto leaves"]
  expect is_solved(tab)
}

test "of two meetings that move equally far as they merge, the earlier decides" {
  tab = open_plan(1, sketch(ada_picks, "3333 4454 4444 4443 2323 3333 3333"))
  tab.click("Ada gives the bouquet, Friday dawn")
  tab.click("Otto gives the bouquet, Friday dusk")
  tab.click("Draw Otto")
  for _ in 0..17 { tab.press_in(chart(), "right") }
  tab.press("up")
  expect card_dates(tab) == ["Friday noon"] and chosen(tab, "Friday noon") == ["Bouquet: Ada gives"]
  expect advice_shown(tab) == ["Delivered, 3 days 18 hours old."]
}
