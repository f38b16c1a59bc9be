// Made-up plans, for the tests that try many.
import random
import ./advice { age_rule }
import ./calendar { Partner, last_hour }
import ./gifts { Spot }
import ./numbers { week_numbered }
import ./phrases { where_and_when }
import ./plan { Plan }
import ./week { Week }

pub data Sample { number: Int, week: Week, plan: Plan }

// Lines that are drawn at random seldom pass a marker. So this begins with a week's solution, adds
// meetings, some of them at its markers and at the ends of the week, and changes some handovers.
pub fn sample(seed: Int) -> Sample {
  var rng = random.new(seed)
  number = 1 + rng.below(10)
  week = week_numbered(number)
  var plan = copy week.solution
  hours = week.spots().map(spot => Int(spot.hour)) + [0, last_hour]
  for _ in 0..rng.below(10) {
    hour = if rng.below(3) == 0 { hours[rng.below(hours.size)] } else { rng.below(last_hour + 1) }
    who = Partner.all[rng.below(2)]
    wanted = plan.lines.of(who.other()).stops[hour]

    // They part straight afterward, or their meetings would soon run into one.
    var route = plan.lines.of(who).pulled(hour, wanted)
    if hour < last_hour and route.stops[hour + 1] == plan.lines.of(who.other()).stops[hour + 1] {
      route = route.pulled(hour + 1, if wanted > 0 { wanted - 1 } else { 1 })
    }

    plan = plan.redrawn(who, route)
  }

  choices: List<Partner?> = [none, :ada, :otto]
  for meeting in plan.meetings() {
    for gift in week.gifts {
      if rng.below(3) > 0 {
        plan.set_giver(meeting, gift.keepsake, choices[rng.below(3)])
      }
    }
  }

  Sample { number, week, plan }
}

// Those meetings are short. Here one partner also keeps the other company around a gift's marker.
pub fn lingering_sample(seed: Int) -> Sample {
  var rng = random.new(seed), drawn = sample(seed)
  gift = drawn.week.gifts[rng.below(drawn.week.gifts.size)]
  spot = if rng.below(2) == 0 { gift.origin else gift.occasion } else { gift.occasion }
  var route = copy drawn.plan.lines.of(spot.who.other())
  for hour in max(0, spot.hour - rng.below(4))..=min(last_hour, spot.hour + rng.below(4)) {
    route = route.pulled(hour, drawn.plan.lines.of(spot.who).stops[hour])
  }

  drawn.plan = drawn.plan.redrawn(spot.who.other(), route)
  for meeting in drawn.plan.meetings() {
    if meeting.includes(spot.instant()) {
      drawn.plan.set_giver(meeting, gift.keepsake, Partner.all[rng.below(2)])
    }
  }

  drawn
}

fn marker(spot: Spot) -> Text { "{spot.who.title} {where_and_when(spot)}" }

// A week's markers and age limits, in words.
pub fn markers_of(week: Week) -> List<Text> {
  gifts = week.gifts.map(gift => {
    from = gift.origin.map(origin => marker(origin)) else "nowhere"
    "{gift.keepsake.name}: {from} > {marker(gift.occasion)}. {age_rule(gift.age_limit) else "Any age"}"
  })

  gifts + week.errands.map(errand => marker(errand.spot))
}
