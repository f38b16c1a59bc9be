import ./helpers { fingerprint, markers_of }
import ./journey { follow }
import ./layout { Layout }
import ./story { fate_of }
import ./stroke { Stroke }

// Presses each marker as a player does, going down the goals.
fn click_through(week: Week, layout: Layout) -> Plan {
  var plan = copy week.start
  goals = week.gifts.flat_map(gift => [gift.origin else panic("it has one"), gift.occasion])
  for spot in goals + week.errands.map(errand => errand.spot) {
    plan = Stroke(plan, week.spots(), :ada, layout, layout.marker(spot), week.hiding_place).plan()
  }

  plan
}

// Tries every way to fill in the cards for one gift.
fn cards_can_settle(gift: Gift, take plan: Plan, place: Place?) -> Bool {
  (meetings, visits) = (plan.meetings(), plan.visits(place))
  for way in 0..3.pow(meetings.size + visits.size) {
    for card, meeting in meetings {
      plan.set_giver(meeting, gift.keepsake, Partner.all.get(way / 3.pow(card) % 3))
    }

    for card, visit in visits {
      plan.set_giving_side(
        visit,
        gift.keepsake,
        Side.all.get(way / 3.pow(meetings.size + card) % 3),
      )
    }

    if fate_of(gift, plan, place).is_settled(plan.lines) { return true }
  }

  false
}

fn cards_can_solve(week: Week, plan: Plan) -> Bool {
  week.story(plan).is_within_limit()
    and week.gifts.all(gift => cards_can_settle(gift, plan, week.hiding_place))
}

// Without the hiding place, a journey depends only on when the one meeting is, and who gives at it.
fn can_arrive_unhidden(gift: Gift, week: Week) -> Bool {
  var ways: List<List<Handover>> = [[]]
  if week.limit == :one_meeting {
    for instant in 0..=54 {
      for who in Partner.all { ways.push([Handover { who, instant }]) }
    }
  }

  ways.any(handovers => follow(gift, week.solution.lines, handovers).is_delivered())
}

test "every week apart can be solved, but not without hiding, or by clicks and cards alone" {
  set_time_limit(3m)
  first = 1 + 111 * each(0..9)
  for number in first..first + 111 {
    week = week_apart(number)
    expect week.hiding_place is not none and week.limit != :unlimited
    expect week.story(week.solution).makes_sense()
    expect cards_can_solve(week, Plan { lines: week.solution.lines })
    expect not week.gifts.all(gift => can_arrive_unhidden(gift, week))
    clicked = click_through(week, :wide)
    expect clicked == click_through(week, :tall) and not cards_can_solve(week, clicked)

    spots = week.spots()
    expect Set.of(spots.map(spot => (spot.hour, spot.place.name))).size == spots.size
    expect number <= 3
      or (week.gifts.size == 3 and Set.of(week.gifts.map(gift => gift.keepsake.name)).size == 3)
  }
}

// If this fails, a week has changed under the plans that were saved for it.
test "every week apart keeps its markers, its hiding place and its limits" {
  set_time_limit(3m)
  var puzzles = List<Text>()
  for number in 1..=999 {
    week = week_apart(number)
    puzzles.push(
      "{week.hiding_place?.name else ""} {week.limit.name}\n{markers_of(week).join("\n")}\n"
    )
  }

  expect fingerprint(puzzles) == "e5449f09a3703476"
}
