// Pins what thousands of plans come to, since people's saved plans are like them. If a test here
// fails, either such a plan now has another answer, or the samples have changed. They're made by
// redrawing lines, so a change to how choices are carried changes them too. Before you paste in a
// new fingerprint for that reason, check that the old code gives it for the new samples.
import ./advice { advice, excuse }
import ./calendar { Partner }
import ./chapters { chapters, chapters_apart }
import ./helpers { fingerprint }
import ./layout { pairs }
import ./prose { passages, transcript }
import ./samples { Kind, Sample }
import ./story { Story }
import ./threads { threads }

fn fingerprint_of_samples(describe: fn(Sample, Story) -> Text) -> Text {
  var texts = List<Text>()
  for seed in 0..2000 {
    for kind in [Kind.plain, :lingering, :apart] {
      drawn = kind.sample(seed)
      texts.push(describe(drawn, drawn.story()))
    }
  }

  fingerprint(texts)
}

fn all_but_the_diaries(drawn: Sample, story: Story) -> Text {
  var text = "{story.makes_sense()}\n"
  for fate in story.fates {
    text.add("{fate.journey.age()} {advice(fate, story)}\n")
    for handover in drawn.plan.handovers(fate.gift.keepsake, story.hiding_place) {
      outcome = fate.outcome(handover)
      text.add("{handover.instant} {outcome.name}\n")
      if outcome == :empty_handed { text.add("{excuse(fate, handover)}\n") }
    }
  }

  for thread in threads(story, :wide) { text.add("{pairs(thread.points)}\n") }
  text
}

test "plans keep their cards, ages, advice, verdicts and threads" {
  set_time_limit(2m)
  expect fingerprint_of_samples((drawn, story) => all_but_the_diaries(drawn, story))
    == "77ead41addd92aad"
}

fn has_long_meeting(story: Story) -> Bool { story.meetings.any(it => it.first < it.last) }

test "plans with no long meeting keep their diaries" {
  set_time_limit(2m)
  expect fingerprint_of_samples((drawn, story) => {
    if has_long_meeting(story) { "" } else { transcript(drawn.week.title, story) }
  }) == "1daa6fee000ceb34"
}

test "the written weeks' solutions have no long meeting, and keep their diaries" {
  var texts = List<Text>()
  for week in chapters + chapters_apart {
    story = week.story(week.solution)
    expect not has_long_meeting(story)
    texts.push(transcript(week.title, story))
  }

  expect fingerprint(texts) == "1da15fffc94cbbf4"
}

// A diary's sentences, less all that depends on when they're told: their order, where the two met,
// and how many of a keepsake its writer has by then.
fn undated_words(story: Story, who: Partner) -> Text {
  var sentences = List<Text>()
  for passage in passages(story, who) {
    for told in "{passage.text} ".split_text(". ") {
      sentences.push(
        if told.starts_with("Met ") {
          "Met{told.cut(',').1 else ""}"
        } else {
          "{told.cut_text(", and now I have it").0}"
        }
      )
    }
  }

  sentences.filter(it => not it.is_empty()).sorted().join("\n")
}

test "every diary keeps its sentences, whenever they're told" {
  set_time_limit(2m)
  expect fingerprint_of_samples(
    (_, story) => undated_words(story, :ada) + undated_words(story, :otto)
  ) == "55d8f0331cc8bba8"
}
