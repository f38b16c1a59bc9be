import ./calendar { Partner }
import ./gifts { Errand, Gift, Keepsake, Spot }
import ./holders { Holder }
import ./journey { is_of_age }
import ./plan { Plan }
import ./route { Lines, Route }
import ./story { Fate, Story, fate_of, tell }

// One puzzle.
pub data Week {
  title: Text,
  introduction: Text,
  hint: Text,
  gifts: List<Gift>,
  errands: List<Errand> = [],
  start: Plan,
  solution: Plan,
}

pub fn Week.story(self, plan: Plan) -> Story {
  // It's this plan's story, with a fate for each of the week's gifts.
  claim result.lines == plan.lines and result.meetings == plan.meetings()
  claim result.errands == @errands and result.fates.size == @gifts.size
  claim every i, gift in @gifts {
    result.fates[i].gift == gift and result.fates[i] == fate_of(gift, plan)
  }

  // This is all that "It all makes sense, both ways." means.
  claim result.makes_sense()
    == ((every errand in @errands { errand.spot.is_reached(plan.lines) })
      and every i, gift in @gifts { is_in_time(gift, result.fates[i], plan) })

  tell(@gifts, @errands, plan)
}

// A gift with an origin is fetched, and brought to its occasion at the right age, and no copy of it
// goes in a circle. One with no origin is in a circle that takes in its occasion.
spec fn is_in_time(gift: Gift, fate: Fate, plan: Plan) -> Bool {
  (who, due) = (gift.occasion.who, 2 * gift.occasion.hour)
  if not gift.occasion.is_reached(plan.lines) { return false }
  origin = gift.origin else return any circle in fate.leftovers.circles {
    any leg in circle.legs {
      leg.holder == Holder(who) and who.lived(leg.from) <= who.lived(due) <= who.lived(leg.to)
    }
  }

  last = fate.journey.legs.last() else return false
  origin.is_reached(plan.lines)
    and last.ending == :delivered
    and last.holder == Holder(who)
    and last.to == due
    and is_of_age(gift, fate.journey.age())
    and fate.leftovers.circles.is_empty()
}

// Every point that the chart marks.
pub fn Week.spots(self) -> List<Spot> {
  @gifts.filter_map(gift => gift.origin)
    + @gifts.map(gift => gift.occasion)
    + @errands.map(errand => errand.spot)
}

// Builds a plan that's written out in the source. Each promise names its meeting by its position
// in the calendar's order.
pub fn sketch(ada: Str, otto: Str, promises: [(Size, Partner, Keepsake)] = []) -> Plan {
  var plan = Plan { lines: Lines { ada: walkable(ada), otto: walkable(otto) } }
  meetings = plan.meetings()
  for (index, giver, keepsake) in promises { plan.set_giver(meetings[index], keepsake, giver) }
  plan
}

fn walkable(digits: Str) -> Route { Route.read(digits) else panic("that line can't be walked") }
