// What's saved in the browser, and what can still be read of it once it's damaged.
import json { Json, RawJson }
import ./numbers { Series, WeekNumber, week_name }
import ./plan { Plan }

must only panic explicitly

pub data Progress { last_opened: WeekNumber = 1, plans: Map<Int, Plan> = Map() }
pub Progress is Json

// Gives none if any part of the save can't be read.
pub fn read_whole(text: Str) -> Progress? {
  progress = try json.try_decode<Progress>(text)

  // If the name "plans" is damaged, the save reads as one that has none.
  if progress.plans.is_empty() and not search_for_entries(text).is_empty() { return none }
  progress
}

// What's left of a damaged save. Damage to a week's number, or to the JSON itself, may have taken
// weeks that can't be named.
pub data Salvage { progress: Progress, lost: Set<Int>, may_have_lost_more: Bool }

// One week of a save, with its plan if that can be read.
data Entry { week: WeekNumber, plan: Plan? }

// A save's entries, each still unread.
data Outline { plans: List<RawJson> }
Outline is Json

pub fn salvage(text: Str) -> Salvage {
  outline = json.try_decode<Outline>(text)
  entries = outline?.plans.filter_map(read_entry) else search_for_entries(text)
  (plans, lost) = sort_out(entries)
  Salvage {
    progress: Progress { last_opened: search_for_last_opened(text) else 1, plans },
    may_have_lost_more: outline?.plans.size != plans.size + lost.size,
    lost,
  }
}

// A tab that was open before the damage still has plans that the text has lost.
pub fn Salvage.filled_in(take self, known: Map<Int, Plan>) -> Salvage {
  claim every week: Int {
    result.progress.plans.get(week)
      == (if @progress.plans.has(week) { @progress.plans.get(week) } else { known.get(week) })
  }

  claim every week: Int {
    if not @progress.plans.has(week) {
      result.lost.has(week) == (@lost.has(week) and not known.has(week))
    }
  }

  claim every week in result.lost { @lost.has(week) }

  var filled = self
  for week, plan in known {
    if filled.progress.plans.has(week) { continue }
    filled.progress.plans[week] = plan
    _ = filled.lost.swap_remove(week)
  }

  filled
}

// Gives the plans to keep, and the weeks that are lost.
fn sort_out(entries: [Entry]) -> (Map<Int, Plan>, Set<Int>) {
  // A week with a plan that can be read is kept, whatever else the save has.
  claim every entry in entries { entry.plan is none or result.0.has(entry.week) }

  // No plan is made up, or given to another week.
  claim every week, plan in result.0 {
    any entry in entries { entry.week == week and entry.plan == plan }
  }

  // Just the save's other weeks are called lost.
  claim every week: Int {
    result.1.has(week) == (not result.0.has(week) and any entry in entries { entry.week == week })
  }

  var plans = Map<Int, Plan>(), lost = Set<Int>()
  for entry in entries {
    if entry.plan is some(plan) and not plans.has(entry.week) { plans[entry.week] = plan }
  }

  for entry in entries {
    if not plans.has(entry.week) { lost.add(entry.week) }
  }

  (plans, lost)
}

fn read_entry(entry: RawJson) -> Entry? {
  parts = try json.try_decode<List<RawJson>>(entry.text())
  Entry {
    week: try week_in((try parts.first()).text()),
    plan: if parts.get(1) is some(plan) { json.try_decode<Plan>(plan.text()) } else { none },
  }
}

// Finds the entries in a text that may not be JSON. An entry and a line both begin like `[2,`, but
// only an entry goes on to name its lines, or is in a list of lists.
fn search_for_entries(text: Str) -> List<Entry> {
  var found = List<(WeekNumber, Text)>(), is_in_list = false
  for piece in text.split('[') {
    if piece.cut(',') is (number, some(rest))
        and (is_in_list or rest.contains(`"lines"`))
        and week_in(number) is some(week) {
      found.push((week, rest))
    } else if edit found.last() is some(latest) {
      latest.1.add("[{piece}")
    }

    is_in_list = piece.trim().ends_with("],") or (piece.is_blank() and found.is_empty())
  }

  found.map(((week, rest)) => Entry { week, plan: plan_at_start_of(rest) })
}

// No text in a plan has a brace, so counting them finds its end.
fn plan_at_start_of(text: Str) -> Plan? {
  var depth = 0
  for index, byte in text.bytes {
    if byte == '{' { depth += 1 }
    if byte != '}' { continue }
    depth -= 1
    if depth == 0 { return json.try_decode<Plan>(text.first_bytes(index + 1)) }
  }

  none
}

fn search_for_last_opened(text: Str) -> WeekNumber? {
  (_, some(rest)) = text.cut_text(`"last_opened":`) else return none
  week_in(rest.first_bytes(try rest.bytes.find_in(ends_of_a_value)))
}

const ends_of_a_value = ascii_set(",}")

fn week_in(text: Str) -> WeekNumber? {
  digits = text.trim()

  // "0003" isn't week 3, but what's left of Apart 3's number.
  if digits.size >= 4 and digits.starts_with("0") { return none }
  WeekNumber.of(try digits.to_int())
}

// What to tell the player, unless every plan was kept.
pub fn Salvage.notice(self) -> Text? {
  numbers = @lost.map(week => week).sorted()
  weeks = numbers.map(week => if Series.apart.has(week) { week_name(week) } else { "{week}" })
  last = weeks.last() else {
    if not @may_have_lost_more { return none }
    if @progress.plans.is_empty() {
      return "Nothing could be read of your saved plans, so every week starts afresh."
    }

    return "Part of your save couldn't be read, so some weeks may start afresh."
  }

  noun = match numbers.count(week => not Series.apart.has(week)) {
    0 => ""
    1 => "week "
    else => "weeks "
  }

  others = weeks[..weeks.size - 1].join(", ")
  more = if @may_have_lost_more { " Others may have been lost too." } else { "" }
  if others.is_empty() {
    return "Your plan for {noun}{last} couldn't be read, so it starts afresh.{more}"
  }

  "Your plans for {noun}{others} and {last} couldn't be read, so they start afresh.{more}"
}
