// Every week has one number, under which its plan is saved. Apart 1 is 10,001. No week is 10,000,
// so counting on from one series never leads into the other.
import ./apart { week_apart }
import ./chapters { chapters }
import ./endless { invent_week }
import ./week { Week }

pub type WeekNumber = Int where 1 <= it <= 10_999 and it != 10_000

// The weeks that share one button. The player sees their numbers less `offset`.
pub table Series | offset: Int | first: WeekNumber | last: WeekNumber {
  endless        | 0           | 8                 | 9999
  apart          | 10_000      | 10_001            | 10_999
}

pub fn Series.has(self, number: Int) -> Bool { @first <= number <= @last }

// The first seven weeks are in neither series.
pub fn series_of(number: WeekNumber) -> Series? { Series.all.first_where(it => it.has(number)) }

pub fn week_numbered(number: WeekNumber) -> Week {
  match series_of(number) {
    none => chapters[number - 1]
    some(:endless) => invent_week(number)
    some(:apart) => week_apart(number - Series.apart.offset)
  }
}

pub fn week_name(number: Int) -> Text {
  if Series.apart.has(number) { "Apart {number - Series.apart.offset}" } else { "Week {number}" }
}

// The week of this series that someone has typed the number of, unless it's past `furthest`.
pub fn Series.asked_for(self, typed: Str, furthest: WeekNumber) -> WeekNumber? {
  claim every week: WeekNumber {
    (result == week)
      == (week <= furthest
        and if self == :endless {
          typed.trim().to_int() == Int(week) and 8 <= week <= 9999
        } else {
          typed.trim().to_int() == week - 10_000 and 10_000 < week
        })
  }

  number = try (try typed.trim().to_int()).checked_add(@offset)
  if @has(number) and number <= furthest { number } else { none }
}
