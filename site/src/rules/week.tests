import codec
import sha256 { Sha256 }
import ./advice { advice }
import ./layout { pairs }
import ./prose { transcript }
import ./samples { lingering_sample, sample }
import ./threads { threads }

// The fingerprint was taken before there were weeks apart. People's saved plans are like these.
test "plans for the old weeks keep their diaries, verdicts, advice and threads" {
  set_time_limit(2m)
  var hash = Sha256()
  for seed in 0..2000 {
    for drawn in [sample(seed), lingering_sample(seed)] {
      story = drawn.week.story(drawn.plan)
      hash.add("{transcript(drawn.week.title, story)}{story.makes_sense()}\n")
      for fate in story.fates { hash.add("{advice(fate, story)}\n") }
      for thread in threads(story, :wide) { hash.add("{pairs(thread.points)}\n") }
    }
  }

  expect codec.hex(hash.digest()[..8]) == "0d5966db91ebfdb6"
}
