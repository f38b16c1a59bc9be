import ./calendar { Hour }
import ./gifts { Spot }
import ./plan { Plan }
import ./route { Lines, Route }
import ./story { tell }

// Ada stays at the library, where she finds the ring. Otto calls there, and then there may be a
// handover.
fn story_of(found_at: Hour, calls: [(Hour, Partner?)]) -> Story {
  var plan = Plan { lines: Lines { ada: Route.staying_at(2), otto: Route.staying_at(3) } }
  for (hour, giver) in calls {
    plan = plan.redrawn(:otto, plan.lines.otto.pulled(hour, 2), hiding_place: none)
    meeting = plan.meetings().first_where(it => it.includes(2 * hour)) else panic("they meet")
    plan.set_giver(meeting, :ring, giver)
  }

  origin = Spot { who: :ada, hour: found_at, place: :library }
  occasion = Spot { who: :otto, hour: 2, place: :market }
  tell(
    [Gift { keepsake: :ring, origin, occasion, purpose: "" }],
    [],
    plan,
    hiding_place: none,
    limit: :unlimited,
  )
}

test "each diary has its own partner's doings, in their own order" {
  story = story_of(10, [(5, :ada), (20, :ada)])
  hers = write_diary(story, :ada)
  expect hers.map(entry => Int(entry.instant)) == [10, 20, 40]
  expect hers[0].could_not == [Attempt { deed: :gives, keepsake: :ring }]
    and hers[0].gave.is_empty()
  expect hers[1].got.size == 1 and hers[2].gave == hers[1].got
  his = write_diary(story, :otto)
  expect his.map(entry => Int(entry.instant)) == [40, 10, 4]
  expect his[0].got.size == 1 and his[2].occasions.size == 1
}

test "no pocket is ever overdrawn, and all that one gives the other gets" (
  found_at: Hour,
  calls: List<(Hour, Partner?)>,
) {
  story = story_of(found_at, calls)
  for who in Partner.all {
    (mine, theirs) = (write_diary(story, who), write_diary(story, who.other()))
    var held = 0
    for entry in mine {
      held += entry.got.size - entry.gave.size
      expect held >= 0

      // The two may date one handover differently, but within its meeting.
      span = story.meetings.first_where(it => it.includes(entry.instant))
        else Meeting { first: entry.instant, last: entry.instant }
      given = mine.filter(it => span.includes(it.instant)).flat_map(it => it.gave)
      received = theirs.filter(it => span.includes(it.instant)).flat_map(it => it.got)
      expect given.count(leg => leg.is_handed_over()) == received.count(leg => leg.source != :found)
    }
  }
}
