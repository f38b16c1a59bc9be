import ./calendar { Partner }
import ./chapters { chapters, chapters_apart }
import ./plan { Plan }

fn advice_on(chapter: Int, plan: Plan) -> Text {
  story = chapters[chapter].story(plan)
  advice(story.fates[0], story)
}

// The lines of a chapter's solution, with these givers of its first gift at the first meetings.
fn solved_with(chapter: Int, givers: [Partner?]) -> Plan {
  var plan = Plan { lines: chapters[chapter].solution.lines }
  for index, giver in givers {
    plan.set_giver(plan.meetings()[index], chapters[chapter].gifts[0].keepsake, giver)
  }

  plan
}

test "a gift that its own partner gets too late" {
  expect advice_on(2, solved_with(2, []))
    == "By the time Ada has it, Thursday noon is behind her. Only Otto can carry it back."
}

test "a paradox" {
  expect advice_on(2, chapters[2].start)
    == "Paradox: each got it from the other, and nobody ever bought that one."
}

test "a gift that's too young" {
  expect advice_on(4, solved_with(4, []))
    == "It gets there only 4 days 12 hours old. Send it a longer way round."
  expect advice_on(4, chapters[4].solution) == "Delivered, 12 days 12 hours old."
}

test "a gift that's too old" {
  solution = chapters[3].solution
  dawdling = solution.redrawn(:ada, solution.lines.ada.pulled(14, 4), chapters[3].hiding_place)
  expect advice_on(3, dawdling) == "It gets there 1 day 6 hours old. Find it a shorter way."
}

test "a gift with no origin" {
  expect advice_on(6, solved_with(6, [])).starts_with("It needs a circle")
  expect advice_on(6, solved_with(6, [:otto, :ada])) == "The circle has to take in Thursday noon."
  expect advice_on(6, solved_with(6, [:otto, none, :ada])) == "A paradox, and right on time."
}

test "in a week apart, the advice offers the hiding place, and a meeting only if one is allowed" {
  words = chapters_apart.map(week => {
    story = week.story(Plan { lines: week.solution.lines })
    story.fates.map(fate => advice(fate, story))
  })

  expect words[0][0]
    == "Ada still has it when her week ends. Have her leave it for Otto at the market."
  expect words[1][0]
    == "By the time Otto has it, Saturday noon is behind him. It only goes forward with Ada, or by lying at the market."
  expect words[2][1]
    == "Otto still has it when his week ends. Have him leave it for Ada at the café, or give it to her at a meeting."
}
