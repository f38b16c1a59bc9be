import ./calendar { Partner }
import ./gifts { Errand, Gift, Keepsake, Spot }
import ./plan { Plan }
import ./route { Lines, Route }
import ./story { Story, tell }

// One puzzle.
pub data Week {
  title: Text,
  introduction: Text,
  hint: Text,
  gifts: List<Gift>,
  errands: List<Errand> = [],
  start: Plan,
  solution: Plan,
}

pub fn Week.story(self, plan: Plan) -> Story { tell(@gifts, @errands, plan) }

// Every point that the chart marks.
pub fn Week.spots(self) -> List<Spot> {
  @gifts.filter_map(gift => gift.origin)
    + @gifts.map(gift => gift.occasion)
    + @errands.map(errand => errand.spot)
}

// Builds a plan that's written out in the source. Each promise names its meeting by its position
// in the calendar's order.
pub fn sketch(ada: Str, otto: Str, promises: [(Size, Partner, Keepsake)] = []) -> Plan {
  var plan = Plan { lines: Lines { ada: walkable(ada), otto: walkable(otto) } }
  meetings = plan.meetings()
  for (index, giver, keepsake) in promises { plan.set_giver(meetings[index], keepsake, giver) }
  plan
}

fn walkable(digits: Str) -> Route { Route.read(digits) else panic("that line can't be walked") }
