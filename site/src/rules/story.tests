import ./calendar { Partner }
import ./gifts { Spot }
import ./route { Route }

// Ada stays at the library, and Otto calls there at hours 4, 12 and 24.
fn plan_with(givers: [Partner?]) -> Plan {
  otto = Route.staying_at(3).pulled(4, 2).pulled(12, 2).pulled(24, 2)
  var plan = Plan { lines: Lines { ada: Route.staying_at(2), otto } }
  for index, meeting in plan.meetings() { plan.set_giver(meeting, :ring, givers[index]) }
  plan
}

fn story_of(gifts: [Gift], plan: Plan, errands: [Errand] = []) -> Story {
  tell(gifts, errands, plan, hiding_place: none, limit: :unlimited)
}

const ring = Gift {
  keepsake: :ring,
  origin: Spot { who: :ada, hour: 20, place: :library },
  occasion: Spot { who: :ada, hour: 8, place: :library },
  purpose: "",
}

test "a gift that goes by way of its origin makes sense" {
  story = story_of([ring], plan_with([:otto, none, :ada]))
  expect story.makes_sense() and not story.fates[0].is_paradox()
}

test "a circle through the occasion is a paradox, and doesn't count" {
  story = story_of([ring], plan_with([:otto, :ada, none]))
  expect story.fates[0].is_paradox() and not story.makes_sense()
}

test "a circle spoils the week even if the real gift arrives" {
  early = Gift { ..ring, origin: Spot { who: :ada, hour: 1, place: :library } }
  story = story_of([early], plan_with([none, :otto, :ada]))
  expect story.fates[0].has_arrived(story.lines) and not story.makes_sense()
}

test "a gift with no origin needs a circle that takes in its occasion, and is still flagged" {
  from_nowhere = Gift { ..ring, origin: none }
  story = story_of([from_nowhere], plan_with([:otto, :ada, none]))
  expect story.makes_sense() and story.fates[0].is_paradox()
  expect not story_of([from_nowhere], plan_with([none, :otto, :ada])).makes_sense()
}

test "a missed errand spoils the week" {
  errand = Errand { spot: Spot { who: :otto, hour: 0, place: :pier }, task: "" }
  expect not story_of([ring], plan_with([:otto, none, :ada]), errands: [errand]).makes_sense()
}

test "a week makes sense only if all of its gifts do" {
  key = Gift { ..ring, keepsake: :key }
  plan = plan_with([:otto, none, :ada])
  expect not story_of([ring, key], plan).makes_sense()
  expect not story_of([key, ring], plan).makes_sense()
}

test "a gift is used up at its first chance, so a lap too many is a paradox" {
  early = Gift { ..ring, origin: Spot { who: :ada, hour: 6, place: :library } }
  story = story_of([early], plan_with([:otto, none, :ada]))
  expect story.fates[0].journey.is_delivered() and story.fates[0].journey.legs.size == 1
  expect story.fates[0].is_paradox() and not story.makes_sense()
}

test "a meeting over the limit spoils the week" {
  var plan = Plan { lines: Lines { ada: Route.staying_at(2), otto: Route.staying_at(3) } }
  for meetings in 0..3 {
    expect tell([], [], plan, hiding_place: none, limit: :no_meetings).makes_sense()
      == (meetings == 0)
    expect tell([], [], plan, hiding_place: none, limit: :one_meeting).makes_sense()
      == (meetings <= 1)
    plan = plan.redrawn(:otto, plan.lines.otto.pulled(4 * meetings, 2), hiding_place: none)
  }
}
