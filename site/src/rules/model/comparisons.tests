// Compares the rules with their plain models, on thousands of made-up plans.
import ../advice { advice, excuse }
import ../calendar { Partner, instant_name }
import ../plan { Plan }
import ../prose { passages }
import ../samples { Kind }
import ../week { Week }
import ./advice_model { Lesson, modeled_advice, modeled_excuse }
import ./diary_model { modeled_diary }
import ./week_model { model_of }

// The instant and the words of each sentence that tells of a deed, without the small talk.
fn deeds_in_diary(week: Week, plan: Plan, who: Partner) -> List<(Int, Text)> {
  diary = passages(week.story(plan), who)
  var deeds = List<(Int, Text)>()
  for passage in diary[1..diary.size - 1] {
    for told in passage.text.split_text(". ") {
      has_keepsake = week.gifts.any(gift => told.contains("the {gift.keepsake.name}"))
      if has_keepsake or told.starts_with("Met ") or told.starts_with("Went ") {
        deeds.push((passage.instant, "{told}"))
      }
    }
  }

  deeds
}

test "the diaries and the verdict agree with the plain model" {
  set_time_limit(2m)
  kind = each(Kind.plain, :close, :apart)
  for seed in 0..5000 {
    drawn = kind.sample(seed)
    model = model_of(drawn)
    story = drawn.story()
    circles = story.fates.sum(fate => fate.leftovers.circles.size)
    expect (seed, story.makes_sense(), circles)
      == (seed, model.makes_sense, model.gifts.sum(it => it.circles))
    for who in Partner.all {
      notes = modeled_diary(drawn, model, who)
      deeds = deeds_in_diary(drawn.week, drawn.plan, who)
      expect (seed, deeds.map(deed => deed.0)) == (seed, notes.map(note => note.instant))
      for index, note in notes {
        expect deeds[index].1.lower_ascii().starts_with(note.words.lower_ascii())
      }
    }
  }
}

fn times_named(words: Str) -> List<Int> {
  List
    .filled_by(55, instant => Int(instant))
    .filter(instant => words.contains(instant_name(instant)))
    .sorted_by(instant => words.bytes.find_bytes(instant_name(instant)) else panic("it's named"))
}

test "the advice explains a mistimed handover just where the plain model finds one" {
  set_time_limit(2m)
  var seen = Map<(Lesson, Text), Int>()
  kind = each(Kind.lingering, :apart)
  for seed in 0..5000 {
    drawn = kind.sample(seed)
    story = drawn.story()
    for fate in story.fates {
      words = advice(fate, story)
      (lesson, times, way) = modeled_advice(fate.gift, drawn)
      seen.get_or_insert((lesson, way), 0) += 1
      is_general = words.contains("still has it when") or words.starts_with("By the time")
      expect (seed, is_general) == (seed, lesson == :no_handover)
      expect words.contains("halfway") == (lesson is :before_the_middle | :too_late)
      expect words.contains("toward") == not way.is_empty()
      expect words.contains("has lain") == (lesson == :never_taken)
      if not times.is_empty() { expect words.contains(way) and times_named(words) == times }
    }
  }

  // Each of the three mistimings came up, for each partner. A week apart has few meetings to be
  // late in, but has gifts that are never taken.
  if kind == :apart { seen.retain((found, _) => found.0 != :too_late) }
  expect seen.size == (if kind == :apart { 7 } else { 8 })
  expect seen.all((_, count) => count >= 10)
}

test "a card says when its giver gets the gift, just where the plain model does" {
  set_time_limit(2m)
  var excuses = List<Text>()
  kind = each(Kind.lingering, :apart)
  for seed in 0..5000 {
    drawn = kind.sample(seed)
    for fate in drawn.story().fates {
      for handover in fate.leftovers.empty_handed {
        words = excuse(fate, handover)
        expect (seed, words) == (seed, modeled_excuse(fate.gift, drawn, handover.instant))
        excuses.push(words)
      }
    }
  }

  for phrase in ["only gets it", "fetches it"] {
    expect excuses.count(it => it.contains(phrase)) >= 10
  }
}
