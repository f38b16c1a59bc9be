import ./chapters { chapters, chapters_apart }
import ./gifts { Gift, Keepsake }
import ./plan { Plan }
import ./samples { Kind }
import ./week { sketch, with_hiding }

fn texts_of(chapter: Int, who: Partner) -> List<Text> {
  passages(chapters[chapter].story(chapters[chapter].solution), who).map(passage => passage.text)
}

test "Ada notices that she has the cheese twice" {
  expect texts_of(4, :ada)[1]
    .ends_with("Bought the cheese at the market. He gave me the cheese, and now I have it twice.")
  expect texts_of(4, :ada)[2] == "Went to the library to read up on cheese."
}

test "the middle one of three meetings is the same for both" {
  expect texts_of(5, :ada)
    .any(text => text.starts_with("Met Otto at the market. It was the 2nd time for us both."))
}

test "a paradox is flagged in both diaries" {
  story = chapters[2].story(chapters[2].start)
  for who in Partner.all {
    flagged = passages(story, who).filter(passage => passage.is_paradox)
    expect flagged.size == 2
    expect flagged[0].text.ends_with("gave me the ring, which nobody ever bought.")
    expect flagged[1].text.ends_with("would have it to give to me.")
  }
}

test "two who never meet still keep diaries" {
  lonely = passages(chapters[3].story(chapters[3].start), :otto)
  expect lonely.map(passage => passage.text) == [
    "Began my week at the station, with all of it ahead of me.",
    "Ended my week at the café. I keep feeling that I missed someone.",
  ]
}

fn told_at(instant: Instant, chapter: Int, plan: Plan, who: Partner) -> Text {
  passages(chapters[chapter].story(plan), who)
    .filter(it => it.instant == instant)
    .map(it => it.text)
    .join(" ")
}

test "a gift is brought to its occasion before its owner is found without it" {
  plan = sketch("5555 5554 3211 1111 1111 1111 1111", "6666 6656 6666 6666 5432 1222 2222", [
    (0, :otto, :bouquet), (1, :ada, :bouquet),
  ])
  expect told_at(12, 0, plan, :otto)
    .ends_with("for a homecoming. I meant to give her the bouquet, but I didn't have it.")
}

test "the watch times the eclipse before it's given back" {
  plan = sketch("0000 0000 0000 0000 0000 0000 0000", "1111 0111 1111 1011 1111 1111 1111", [
    (0, :otto, :watch), (1, :ada, :watch),
  ])
  expect told_at(26, 6, plan, :ada).contains("to time the eclipse. I gave him the watch")
}

test "a cheese that goes round twice is held three times" {
  plan = sketch("3333 3333 3333 3333 3333 3333 3333", "4444 4434 3444 4444 4444 3434 4444", [
    (0, :otto, :cheese), (1, :otto, :cheese), (2, :ada, :cheese), (3, :ada, :cheese),
  ])
  expect told_at(12, 4, plan, :ada).ends_with("He gave me the cheese, and now I have it twice.")
  expect told_at(16, 4, plan, :ada).ends_with("He gave me the cheese, and now I have it 3 times.")
}

test "at one visit, a taking is told first, then a leaving, and then what couldn't be" {
  lines = sketch("1111 1111 1111 1111 1111 1111 1111", "5434 5565 5554 3455 5555 5555 5555")
  (leavings, expected): (List<(Size, Partner, Keepsake)>, Str) = each(
    (
      [(1, :otto, :cake), (0, :otto, :umbrella)],
      "Took the umbrella from its hiding place at the market. Left the cake hidden at the market.",
    ),
    (
      [(1, :otto, :cake)],
      "Left the cake hidden at the market. I meant to take the umbrella from the market, but it wasn't there.",
    ),
  )
  story = chapters_apart[1].story(with_hiding(lines, :market, leavings, [(1, :otto, :umbrella)]))
  expect passages(story, :otto).filter(it => it.instant == 24).map(it => it.text) == [expected]
}

// Reads a diary as a person would, from its words alone, and counts how many of this gift its owner
// has. Returns the first sentence that can't be so.
fn contradiction(diary: [Passage], gift: Gift) -> Text? {
  name = "the {gift.keepsake.name}"
  var held = 0
  for passage in diary {
    for told in passage.text.split_text(". ") {
      if told.starts_with("Ended") and held != Int(told.contains(name)) { return "{told}" }
      if not told.contains(name) or told.starts_with("Ended") { continue }
      if told.starts_with("I meant to take") { continue }
      parts_with_it = told.starts_with("I gave") or told.starts_with("Left")
      if told.starts_with("I meant to") {
        if held > 0 { return "{told}" }
      } else if parts_with_it or told.starts_with("Brought") {
        if held == 0 { return "{told}" }

        // A gift with no origin isn't used up at its occasion, since it has to go on round.
        if parts_with_it or gift.origin is not none { held -= 1 }
      } else {
        held += 1
        if (told.contains("gave me") or told.starts_with("Took")) and not told.contains("nobody") {
          plain = if told.starts_with("Took") { told.cut(',').0.replace(".", "") } else { name }
          remark = if held == 1 { plain } else if held == 2 { "twice" } else { "{held} times" }
          if not (told.strip_suffix(".") else told).ends_with(remark) { return "{told}" }
        }
      }
    }
  }

  none
}

test "no diary contradicts itself about what its owner is carrying" {
  set_time_limit(2m)
  kind = each(Kind.plain, :close, :apart)
  for seed in 0..5000 {
    drawn = kind.sample(seed)
    for who in Partner.all {
      diary = passages(drawn.story(), who)
      expect (seed, drawn.week.gifts.filter_map(gift => contradiction(diary, gift))) == (seed, [])
    }
  }
}
