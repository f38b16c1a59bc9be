// Made-up plans, for the tests that try many.
import random
import ./calendar { Hour, Partner, last_hour }
import ./model/diary_model { Dating, dating }
import ./model/week_model { model_of }
import ./numbers { week_numbered }
import ./plan { Plan }
import ./story { Story }
import ./visits { Side }
import ./week { Week }

pub data Sample { number: Int, week: Week, plan: Plan }

pub fn Sample.story(self) -> Story { @week.story(@plan) }

pub type Kind = plain | lingering | close | apart

pub fn Kind.sample(self, seed: Int) -> Sample {
  match self {
    :plain => plain_sample(seed)
    :lingering => lingering_sample(seed)
    :close => close_sample(seed)
    :apart => apart_sample(seed)
  }
}

// Lines that are drawn at random seldom pass a marker. So this begins with a week's solution, adds
// meetings, some of them at its markers and at the ends of the week, and changes some handovers.
fn plain_sample(seed: Int) -> Sample {
  var rng = random.new(seed)
  number = 1 + rng.below(10)
  week = week_numbered(number)
  var plan = copy week.solution
  hours = week.spots().map(spot => Int(spot.hour)) + [0, last_hour]
  for _ in 0..rng.below(10) {
    hour = if rng.below(3) == 0 { hours[rng.below(hours.size)] } else { rng.below(last_hour + 1) }
    who = Partner.all[rng.below(2)]
    wanted = plan.lines.of(who.other()).stops[hour]

    // They part straight afterward, or their meetings would soon run into one.
    var route = plan.lines.of(who).pulled(hour, wanted)
    if hour < last_hour and route.stops[hour + 1] == plan.lines.of(who.other()).stops[hour + 1] {
      route = route.pulled(hour + 1, if wanted > 0 { wanted - 1 } else { 1 })
    }

    plan = plan.redrawn(who, route, week.hiding_place)
  }

  choices: List<Partner?> = [none, :ada, :otto]
  for meeting in plan.meetings() {
    for gift in week.gifts {
      if rng.below(3) > 0 {
        plan.set_giver(meeting, gift.keepsake, choices[rng.below(3)])
      }
    }
  }

  Sample { number, week, plan }
}

// Those meetings are short. Here one partner also keeps the other company around a gift's marker.
fn lingering_sample(seed: Int) -> Sample {
  var rng = random.new(seed), drawn = plain_sample(seed)
  gift = drawn.week.gifts[rng.below(drawn.week.gifts.size)]
  spot = if rng.below(2) == 0 { gift.origin else gift.occasion } else { gift.occasion }
  var route = copy drawn.plan.lines.of(spot.who.other())
  for hour in max(0, spot.hour - rng.below(4))..=min(last_hour, spot.hour + rng.below(4)) {
    route = route.pulled(hour, drawn.plan.lines.of(spot.who).stops[hour])
  }

  drawn.plan = drawn.plan.redrawn(spot.who.other(), route, drawn.week.hiding_place)
  for meeting in drawn.plan.meetings() {
    if meeting.includes(spot.instant()) {
      drawn.plan.set_giver(meeting, gift.keepsake, Partner.all[rng.below(2)])
    }
  }

  drawn
}

// Here one partner follows the other all week, but for a few steps aside and some of their own
// markers. So most markers fall within long meetings. Week 7 comes up more often, for its watch.
fn close_sample(seed: Int) -> Sample {
  var rng = random.new(seed)
  number = if seed % 3 == 0 { 7 } else { 1 + rng.below(10) }
  week = week_numbered(number)
  follower = Partner.all[rng.below(2)]
  leader = week.solution.lines.of(follower.other())
  var route = copy leader
  for _ in 0..rng.below(7) {
    hour = rng.below(last_hour + 1)
    route = route.pulled(hour, if leader.stops[hour] > 0 { leader.stops[hour] - 1 } else { 1 })
  }

  for spot in week.spots() {
    if spot.who == follower and rng.below(2) == 0 {
      route = route.pulled(spot.hour, Int(spot.place))
    }
  }

  var plan = week.solution.redrawn(follower, route, week.hiding_place)
  for meeting in plan.meetings() {
    for gift in week.gifts {
      plan.set_giver(meeting, gift.keepsake, Partner.all.get(rng.below(3)))
    }
  }

  Sample { number, week, plan }
}

// A plan for a week apart. It adds visits, some of them long and some together, and then changes
// some of the choices on every card.
fn apart_sample(seed: Int) -> Sample {
  var rng = random.new(seed)
  number = 10_001 + rng.below(if seed % 2 == 0 { 3 } else { 999 })
  week = week_numbered(number)
  place = week.hiding_place else panic("a week apart has one")
  var plan = copy week.solution
  for _ in 0..rng.below(8) {
    (who, hour) = (Partner.all[rng.below(2)], rng.below(last_hour + 1))
    route = plan.lines.of(who).pulled(hour, Int(place) + [-1, 0, 0, 1][rng.below(4)])
    plan = plan.redrawn(who, route, place)
  }

  changes = rng.below(5)
  for gift in week.gifts {
    for meeting in plan.meetings() {
      if rng.below(4) < changes {
        plan.set_giver(meeting, gift.keepsake, Partner.all.get(rng.below(3)))
      }
    }

    for visit in plan.visits(place) {
      if rng.below(4) < changes {
        plan.set_giving_side(visit, gift.keepsake, Side.all.get(rng.below(5) / 2))
      }
    }
  }

  // Whoever fetches a gift at the hiding place may get there an hour early, and try to leave it.
  for gift in week.gifts {
    origin = gift.origin else continue
    hour = Hour.of(origin.hour + if origin.who == :ada { -1 } else { 1 }) else continue
    if origin.place != place or rng.below(2) == 0 { continue }
    plan = plan.redrawn(origin.who, plan.lines.of(origin.who).pulled(hour, Int(place)), place)
    for visit in plan.visits(place).filter(it => it.stay.includes(origin.instant())) {
      plan.set_giving_side(visit, gift.keepsake, :visitor)
    }
  }

  Sample { number, week, plan }
}

// Otherwise a change to the samples could leave the tests that use them with nothing to find.
test "the samples have the awkward cases" {
  stories = List.filled_by(1000, seed => Kind.plain.sample(seed).story())
  fates = stories.flat_map(story => story.fates)
  legs = stories.flat_map(story => story.legs())
  expect stories.count(story => story.makes_sense()) >= 10
  expect fates.count(fate => fate.leftovers.circles.size > 1) >= 10
  expect fates.count(fate => fate.journey.legs.size > 3) >= 10
  handed_over = legs.filter(leg => leg.is_handed_over())
  expect handed_over.count(leg => leg.from == leg.to) >= 10
  expect handed_over.count(leg => leg.to == 0) >= 10
    and handed_over.count(leg => leg.to == 54) >= 10
}

test "the close samples have each reason for a sentence's date" {
  set_time_limit(2m)
  var datings = List<Dating>()
  for seed in 0..5000 {
    drawn = Kind.close.sample(seed)
    for it in model_of(drawn).gifts {
      datings.extend(it.notes.map(note => dating(note, it.notes, it.gift, drawn.plan).0))
    }
  }

  expect Dating.all.filter(reason => datings.count(it => it == reason) < 10) == []
}

test "the samples of weeks apart have their own awkward cases" {
  set_time_limit(2m)
  stories = List.filled_by(5000, seed => Kind.apart.sample(seed).story())
  fates = stories.flat_map(story => story.fates)
  circles = fates.flat_map(fate => fate.leftovers.circles)
  expect stories.count(story => story.makes_sense()) >= 10
  expect stories.count(
    it => not it.is_within_limit() and it.fates.all(fate => fate.is_settled(it.lines))
  ) >= 10
  expect fates.count(fate => fate.leftovers.circles.size > 1) >= 10
  expect fates.count(fate => fate.journey.legs.count(leg => leg.holder is :hiding_place(_)) > 1)
    >= 10
  expect circles.count(circle => circle.legs.size > 3) >= 10
  expect circles.count(circle => circle.legs.all(leg => leg.holder != :ada)) >= 10
}
