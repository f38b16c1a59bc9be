import ./calendar { Partner }
import ./gifts { Errand, Gift, Keepsake, Spot }
import ./holders { Holder }
import ./journey { is_of_age }
import ./plan { Plan }
import ./route { Lines, Route }
import ./story { Fate, MeetingLimit, Story, fate_of, tell }
import ./town { Place }
import ./visits { find_visits }

// One puzzle.
pub data Week {
  title: Text,
  introduction: Text,
  hint: Text,
  gifts: List<Gift>,
  errands: List<Errand> = [],
  hiding_place: Place? = none,
  limit: MeetingLimit = :unlimited,
  start: Plan,
  solution: Plan,
}

pub fn Week.story(self, plan: Plan) -> Story {
  // It's this plan's story, with a fate for each of the week's gifts.
  claim result.lines == plan.lines and result.meetings == plan.meetings()
  claim result.hiding_place == @hiding_place and result.visits == plan.visits(@hiding_place)
  claim result.errands == @errands and result.fates.size == @gifts.size
  claim every i, gift in @gifts {
    result.fates[i].gift == gift and result.fates[i] == fate_of(gift, plan, @hiding_place)
  }

  // This is all that "It all makes sense, both ways." means.
  claim result.makes_sense()
    == ((every errand in @errands { errand.spot.is_reached(plan.lines) })
      and (if @limit == :one_meeting { plan.meetings().size <= 1 })
      and (if @limit == :no_meetings { plan.meetings().size == 0 })
      and every i, gift in @gifts { is_in_time(gift, result.fates[i], plan) })

  tell(@gifts, @errands, plan, @hiding_place, @limit)
}

// A gift with an origin is fetched, and brought to its occasion at the right age, and no copy of it
// goes in a circle. One with no origin is in a circle that takes in its occasion.
spec fn is_in_time(gift: Gift, fate: Fate, plan: Plan) -> Bool {
  (who, due) = (gift.occasion.who, 2 * gift.occasion.hour)
  if not gift.occasion.is_reached(plan.lines) { return false }
  origin = gift.origin else return any circle in fate.leftovers.circles {
    any leg in circle.legs {
      leg.holder == Holder(who) and who.lived(leg.from) <= who.lived(due) <= who.lived(leg.to)
    }
  }

  last = fate.journey.legs.last() else return false
  origin.is_reached(plan.lines)
    and last.ending == :delivered
    and last.holder == Holder(who)
    and last.to == due
    and is_of_age(gift, fate.journey.age())
    and fate.leftovers.circles.is_empty()
}

// Every point that the chart marks.
pub fn Week.spots(self) -> List<Spot> {
  @gifts.filter_map(gift => gift.origin)
    + @gifts.map(gift => gift.occasion)
    + @errands.map(errand => errand.spot)
}

// Builds a plan that's written out in the source. Each choice names its meeting by its position
// in the calendar's order.
pub fn sketch(ada: Str, otto: Str, choices: [(Size, Partner, Keepsake)] = []) -> Plan {
  var plan = Plan { lines: Lines { ada: walkable(ada), otto: walkable(otto) } }
  meetings = plan.meetings()
  for (index, giver, keepsake) in choices { plan.set_giver(meetings[index], keepsake, giver) }
  plan
}

// Adds leavings and takings to a sketch. Each names its visit by its position among its partner's.
pub fn with_hiding(
  take plan: Plan,
  place: Place,
  leavings: [(Size, Partner, Keepsake)],
  takings: [(Size, Partner, Keepsake)],
) -> Plan {
  for (index, who, keepsake) in leavings {
    plan.set_giving_side(find_visits(plan.lines, who, place)[index], keepsake, :visitor)
  }

  for (index, who, keepsake) in takings {
    plan.set_giving_side(find_visits(plan.lines, who, place)[index], keepsake, :place)
  }

  plan
}

fn walkable(digits: Str) -> Route { Route.read(digits) else panic("that line can't be walked") }
