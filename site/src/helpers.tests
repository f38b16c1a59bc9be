// The steps and the readings that the page tests share. They work out the chart's coordinates by
// hand.
import json
import test_tabs { BrowserTab, css, open_blank_tab }
import ./rules/plan { Plan }

pub fn chart() -> Text { css("#chart") }

pub fn x_of(hour: Int) -> F64 { F64(148 + 29 * hour) }
pub fn y_of(stop: Int) -> F64 { F64(84 + 50 * stop) }

// On the tall chart, places run across and hours run down.
pub fn tall_x_of(stop: Int) -> F64 { F64(72 + 47 * stop) }
pub fn tall_y_of(hour: Int) -> F64 { F64(92 + 30 * hour) }

pub fn is_tall(tab: BrowserTab) -> Bool { tab.count(css("#chart.tall")) == 1 }

pub fn point(tab: BrowserTab, hour: Int, stop: Int) {
  tab.point_at(chart(), x_of(hour), y_of(stop))
}

// Presses at the first of these hours and stops, and lets go at the last.
pub fn draw(tab: BrowserTab, points: [(Int, Int)]) {
  for index, (hour, stop) in points {
    point(tab, hour, stop)
    if index == 0 { tab.pointer_down() }
  }

  tab.pointer_up()
}

// Reads a line back from the drawing, as a digit for each hour of the calendar.
pub fn line_of(tab: BrowserTab, who: Str) -> Text {
  drawn = tab.attribute(css(".line.{who} .life"), "points") else panic("the line is drawn")
  points = drawn.words()
    .list()
    .map(pair => pair.split(',').list().map(it => it.to_float() else panic("a number")))
  is_upright = is_tall(tab)
  digits = List.filled_by(28, hour => {
    at = points.first_where(it => if is_upright {
      it[1] == tall_y_of(hour)
    } else {
      it[0] == x_of(hour)
    }) else panic("the line covers every hour")

    stop = if is_upright { (at[0] - tall_x_of(0)) / 47.0 } else { (at[1] - y_of(0)) / 50.0 }
    stop.abs().to_fixed(0)
  })

  digits.chunks(4).map(day => day.join("")).join(" ")
}

// Has the page solve the open week, whose hint has to be closed.
pub fn draw_solution(tab: BrowserTab) {
  tab.click("Hint")
  tab.click("Draw a solution for me")
}

// Takes both lines of the first week through their markers, and makes them meet on Friday dusk.
pub fn draw_first_week(tab: BrowserTab) {
  draw(tab, [(13, 1)])
  draw(tab, [(6, 5)])
  draw(tab, [(18, 5), (18, 2)])
}

pub data Screen { width: Int, height: Int, has_touch: Bool }

// Opens the page in a browser that has saved this text, and that has this screen.
pub fn open_page(save: Str? = none, screen: Screen? = none) -> BrowserTab {
  tab = open_blank_tab()
  if screen is some(it) {
    if it.has_touch { tab.add_touch_screen() }
    tab.resize(it.width, it.height)
  }

  if save is some(text) { tab.store(:local, "progress", text) }
  tab.visit("/")
  tab
}

// Opens a week that has never been drawn on.
pub fn open_fresh(week: Int, screen: Screen? = none) -> BrowserTab {
  open_page(`{"last_opened":` + "{week}}", screen)
}

pub fn open_plan(week: Int, plan: Plan, screen: Screen? = none) -> BrowserTab {
  open_page(save_text("{week}", [(week, json.encode(plan))]), screen)
}

// The text of a save, from the text of its last-opened week and of each week's plan.
pub fn save_text(last_opened: Str, plans: [(Int, Text)]) -> Text {
  entries = plans.map(((week, plan)) => "[{week},{plan}]").join(",")
  `{"last_opened":` + last_opened + `,"plans":[` + entries + "]}"
}

pub fn week_shown(tab: BrowserTab) -> Text { tab.texts(css(".premise small")).join("") }

pub fn is_solved(tab: BrowserTab) -> Bool { tab.is_visible("It all makes sense, both ways.") }

// The advice on each gift, in the goals' order.
pub fn advice_shown(tab: BrowserTab) -> List<Text> { tab.texts(css(".advice")) }

// The dates of the meetings' cards and the visits'.
pub fn card_dates(tab: BrowserTab) -> List<Text> { tab.texts(css(".desk-meetings h3")) }

// Each choice on the card that has this date, as "Bouquet: Ada gives".
pub fn chosen(tab: BrowserTab, date: Str) -> List<Text> {
  position = card_dates(tab).find(date) else panic("there's such a card")
  row = ".desk-meetings li:nth-child({position + 1}) .choice:has([aria-pressed=true])"
  (keepsakes, deeds) =
    (tab.texts(css("{row} .keepsake")), tab.texts(css("{row} [aria-pressed=true]")))
  List.filled_by(deeds.size, index => "{keepsakes[index]}: {deeds[index]}")
}

// What the cards say has come of each choice.
pub fn outcomes(tab: BrowserTab) -> List<Text> { tab.texts(css(".outcome")) }

// Each of these picks out some of a diary's passages, when it's passed as `only`.
pub const with_hearts = ":has(svg)"
pub const with_flags = ":has(mark)"

pub fn diary_dates(tab: BrowserTab, who: Str, only: Str = "") -> List<Text> {
  tab.texts(css(".diary.{who} li{only} .when"))
}

pub fn diary_words(tab: BrowserTab, who: Str, only: Str = "") -> List<Text> {
  tab.texts(css(".diary.{who} li{only} p"))
}

// Each passage, as "date: words".
pub fn diary(tab: BrowserTab, who: Str, only: Str = "") -> List<Text> {
  (dates, words) = (diary_dates(tab, who, only), diary_words(tab, who, only))
  List.filled_by(dates.size, index => "{dates[index]}: {words[index]}")
}
