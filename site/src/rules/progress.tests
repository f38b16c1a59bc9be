import ./chapters { chapters, chapters_apart }

// Week 12's number is one digit away from week 1's.
const weeks: List<Int> = [1, 12, 3]

fn plan_for(index: Size) -> Plan { chapters[index].solution }

fn entry_text(index: Size) -> Text { "[{weeks[index]},{json.encode(plan_for(index))}]" }

fn with_entries(entries: [Text]) -> Text {
  `{"last_opened":12,"plans":[` + entries.join(",") + "]}"
}

fn whole_text() -> Text { with_entries(List.filled_by(weeks.size, entry_text)) }

// Where an entry begins and ends in the whole text.
fn span_of(index: Size) -> (Int, Int) {
  start = whole_text().bytes.find_bytes(entry_text(index)) else panic("it's there")
  (start, start + entry_text(index).size)
}

fn plans_in(text: Str) -> Map<Int, Plan> {
  read_whole(text)?.plans else salvage(text).progress.plans
}

test "one wrong, missing or extra character costs no plan but the one that it's in" {
  set_time_limit(2m)
  (text, spans) = (whole_text(), List.filled_by(weeks.size, span_of))
  (wrong, width) = (each("", "7", "x", " ", ",", ":", `"`, "[", "]", "\{", "\}", "é"), each(0, 1))
  for at in 0..text.size {
    damaged = text.bytes[..at].utf8_lossy() + wrong + text.bytes[at + width..].utf8_lossy()
    plans = plans_in(damaged)
    for index, (start, end) in spans {
      if not start <= at < end {
        expect (at, plans.get(weeks[index])) == (at, some(plan_for(index)))
      }
    }

    // Unless the save still makes sense with the change, a loss is never silent.
    if read_whole(damaged) is not none { continue }
    left = salvage(damaged)
    expect plans.size == weeks.size or left.notice() is not none
    for week in left.lost { expect (at, weeks.has(week)) == (at, true) }
  }
}

test "damage to a plan with visits costs no other, and damage to another doesn't cost its visits" {
  set_time_limit(2m)
  plan = chapters_apart[2].solution
  text = json.encode(plan)
  (wrong, width) = (each("", "7", "x", " ", ",", ":", `"`, "[", "]", "\{", "\}", "é"), each(0, 1))
  for at in 0..text.size {
    damaged = text.bytes[..at].utf8_lossy() + wrong + text.bytes[at + width..].utf8_lossy()
    plans = plans_in(with_entries(["[10001,{text}]", "[10002,{damaged}]", "[10003,{text}]"]))
    expect (at, plans.get(10_001), plans.get(10_003)) == (at, some(plan), some(plan))
  }
}

test "Apart 3's plan doesn't take week 3's place when its number loses its first digit" {
  damaged = "[{each("0003", " 0003", "00003")},{json.encode(chapters_apart[2].solution)}]"
  left = salvage(with_entries([damaged, entry_text(2)]))
  expect left.progress.plans.get(3) == plan_for(2) and left.notice() is not none
}

test "a save that's cut off anywhere keeps the plans before the cut, and says so" {
  (text, spans) = (whole_text(), List.filled_by(weeks.size, span_of))
  for size in 0..text.size {
    cut = text.first_bytes(size)
    left = salvage(cut)
    expect read_whole(cut) is none and left.notice() is not none
    expect left.progress.last_opened == if size < `{"last_opened":12,`.size { 1 } else { 12 }
    for index, (_, end) in spans {
      expect left.progress.plans.get(weeks[index])
        == if size >= end - 1 { some(plan_for(index)) } else { none }
    }
  }
}

test "a save that was laid out by hand is salvaged too" {
  left = salvage(json.pretty(whole_text()) + each("", "x"))
  expect left.progress == read_whole(whole_text())
}

test "the notice names the lost weeks in order, and admits to any that it can't name" {
  (entries, expected): (List<Text>, Str) = each(
    (
      ["[9,null]", "[2]", "[40,\{\}]"],
      "Your plans for weeks 2, 9 and 40 couldn't be read, so they start afresh.",
    ),
    (
      ["[2,null]", "[0,null]"],
      "Your plan for week 2 couldn't be read, so it starts afresh. Others may have been lost too.",
    ),
    (
      ["[2,\{x\}]"],
      "Your plan for week 2 couldn't be read, so it starts afresh. Others may have been lost too.",
    ),
    (
      ["[1,\{]", "[2,null]"],
      "Your plans for weeks 1 and 2 couldn't be read, so they start afresh. Others may have been lost too.",
    ),
    (
      ["[1,null]", entry_text(0)],
      "Part of your save couldn't be read, so some weeks may start afresh.",
    ),
    (
      ["[10002]", "[10001]"],
      "Your plans for Apart 1 and Apart 2 couldn't be read, so they start afresh.",
    ),
    (
      ["[10999]", "[2]"],
      "Your plans for week 2 and Apart 999 couldn't be read, so they start afresh.",
    ),
    (["7"], "Nothing could be read of your saved plans, so every week starts afresh."),
  )
  expect salvage(with_entries(entries)).notice() == expected
}
