import json { Json }

pub const hours_a_day = 4
pub const last_hour = 27
pub const last_instant = 2 * last_hour

// One of the chart's hours. Each day has four, six hours apart: dawn, noon, dusk and midnight.
pub type Hour = Int where 0 <= it <= last_hour

// Two people can also pass on the road, halfway between two hours. So instants count half steps,
// and hour `h` is instant `2 * h`.
pub type Instant = Int where 0 <= it <= last_instant

pub const instants_a_day = 2 * hours_a_day

pub const days: List<Text> = [
  "Monday", "Tuesday", "Wednesday", "Thursday", "Friday", "Saturday", "Sunday",
]

const times_of_day: List<Text> = [
  "dawn", "morning", "noon", "afternoon", "dusk", "evening", "midnight", "night",
]

// Ada lives from Monday to Sunday, and Otto from Sunday to Monday.
pub table Partner | title: Str | they: Str | them: Str | their: Str {
  ada             | "Ada"      | "she"     | "her"     | "her"
  otto            | "Otto"     | "he"      | "him"     | "his"
}

pub Partner is Json

pub fn Partner.other(self) -> Partner {
  claim result != self

  if self == :ada { :otto } else { :ada }
}

// How much of the week this partner has lived through when the calendar shows `instant`.
pub fn Partner.lived(self, instant: Instant) -> Instant {
  claim if self == :ada { result == instant } else { result + instant == last_instant }

  if self == :ada { instant } else { last_instant - instant }
}

// What the calendar shows when this partner's week ends.
pub fn Partner.final_instant(self) -> Instant { @lived(last_instant) }

pub fn instant_name(instant: Instant) -> Text {
  "{days[instant / instants_a_day]} {times_of_day[instant % instants_a_day]}"
}

// Puts a number of instants in days and hours.
pub fn length_name(instants: Int) -> Text {
  whole_days = (instants / instants_a_day).with_noun("day", "days")
  hours = "{instants % instants_a_day * 3} hours"
  if instants < instants_a_day { return hours }
  if instants % instants_a_day == 0 { whole_days } else { "{whole_days} {hours}" }
}

expect instant_name(0) == "Monday dawn"
expect instant_name(27) == "Thursday afternoon"
expect instant_name(last_instant) == "Sunday midnight"
expect length_name(2) == "6 hours"
expect length_name(8) == "1 day"
expect length_name(19) == "2 days 9 hours"
