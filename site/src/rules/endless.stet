// After the written weeks come made-up ones. Each is built around a week that already makes sense,
// so it can always be solved, and its number is its seed, so everyone gets the same one.
import random { Rng }
import ./calendar { Partner, hours_a_day, instant_name, instants_a_day, last_hour }
import ./gifts { AgeLimit, Errand, Gift, Keepsake, Spot }
import ./journey { follow }
import ./plan { Plan }
import ./route { Lines, Route }
import ./story { fate_of }
import ./town { last_stop, place_at }
import ./week { Week }

const keepsakes: List<Keepsake> = [
  :bouquet, :newspaper, :ring, :cake, :umbrella, :cheese, :key, :fish, :letter, :sapling,
]

const perishables: List<Keepsake> = [:bouquet, :cake, :fish, :newspaper]
const ripeners: List<Keepsake> = [:cheese, :sapling]

const purposes: List<Text> = [
  "for an anniversary", "for an apology", "for the raffle", "for a farewell", "for a wager",
  "for a surprise", "for an old friend", "for luck",
]

const tasks: List<Text> = [
  "see a friend",
  "pay a debt",
  "look for a lost glove",
  "feed a cat",
  "wind a clock",
]

pub fn invent_week(number: Int) -> Week {
  var rng = random.new(number)
  loop {
    if try_week(edit rng) is some(week) { return week }
  }
}

fn try_week(edit rng: Rng) -> Week? {
  solution = Plan { lines: Lines { ada: wander(edit rng), otto: wander(edit rng) } }
  meetings = solution.meetings()
  if not 3 <= meetings.size <= 4 { return none }

  bare = Week {
    title: "",
    introduction: "Another week, and another three gifts that are wanted at awkward times. Nobody wrote this one, but there is a way to make it work.",
    hint: "One way has them meet on {meetings.map(it => instant_name(it.middle())).join(", then ")}.",
    gifts: [],
    start: Plan { lines: Lines { ada: Route.staying_at(2), otto: Route.staying_at(4) } },
    solution,
  }

  furnish(bare, edit rng, hand_over_at_random)
}

// Gives a week its title, three gifts and two errands, along the lines of its solution. `guess`
// gives that solution with some choices added for a gift.
pub fn furnish(take week: Week, edit rng: Rng, guess: fn(Week, Gift, edit Rng) -> Plan) -> Week? {
  chosen = rng.sample(keepsakes, 3)
  week.title = "The {chosen[0].name}, the {chosen[1].name} and the {chosen[2].name}"
  for index, purpose in rng.sample(purposes, chosen.size) {
    if not add_gift(edit week, chosen[index], purpose, edit rng, guess) { return none }
  }

  for index, task in rng.sample(tasks, Partner.all.size) {
    week.errands.push(Errand { spot: try free_spot(week, Partner.all[index], edit rng), task })
  }

  week
}

// A line that's pulled to somewhere new about once a day.
fn wander(edit rng: Rng) -> Route {
  var route = Route.staying_at(rng.below(last_stop + 1))
  for hour in 0..=last_hour by hours_a_day {
    route = route.pulled(hour + rng.below(hours_a_day), rng.below(last_stop + 1))
  }

  route
}

// A point on the solution's line, unless the one that's drawn is too near to another marker.
fn free_spot(week: Week, who: Partner, edit rng: Rng) -> Spot? {
  hour = rng.below(last_hour + 1)
  spot = Spot { who, hour, place: place_at(week.solution.lines.of(who).stops[hour]) }
  if week.spots().any(other => crowds(other, spot)) { none } else { spot }
}

fn crowds(one: Spot, other: Spot) -> Bool {
  one.place == other.place and (one.hour - other.hour).abs() <= 1
}

// Tries gifts and handovers at random, until a gift arrives that needed to change hands.
fn add_gift(
  edit week: Week,
  keepsake: Keepsake,
  purpose: Str,
  edit rng: Rng,
  guess: fn(Week, Gift, edit Rng) -> Plan,
) -> Bool {
  for _ in 0..100 {
    origin = free_spot(week, either(edit rng), edit rng) else continue
    occasion = free_spot(week, either(edit rng), edit rng) else continue
    gift = Gift { keepsake, origin, occasion, purpose }
    if crowds(origin, occasion) or arrives_by_itself(gift, week.solution.lines) { continue }

    plan = guess(week, gift, edit rng)
    journey = fate_of(gift, plan, week.hiding_place).journey
    if journey.is_delivered() and journey.unused.is_empty() {
      week.gifts.push(Gift { ..gift, age_limit: limit_for(keepsake, journey.age()) })
      week.solution = plan
      return true
    }
  }

  false
}

fn arrives_by_itself(gift: Gift, lines: Lines) -> Bool {
  follow(gift, lines, handovers: []).is_delivered()
}

fn hand_over_at_random(week: Week, gift: Gift, edit rng: Rng) -> Plan {
  var plan = copy week.solution
  for meeting in rng.sample(plan.meetings(), 1 + rng.below(2)) {
    plan.set_giver(meeting, gift.keepsake, either(edit rng))
  }

  plan
}

fn either(edit rng: Rng) -> Partner { Partner.all[rng.below(2)] }

// The tightest limit in whole days that a gift of this age meets.
fn limit_for(keepsake: Keepsake, age: Int) -> AgeLimit {
  if perishables.has(keepsake) {
    return :at_most(age.ceil_div(instants_a_day) * instants_a_day)
  }

  if ripeners.has(keepsake) and age >= instants_a_day {
    return :at_least(age - age % instants_a_day)
  }

  :unlimited
}
