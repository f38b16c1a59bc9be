// Weeks apart are made up as the endless ones are, and then the easy ones are thrown away.
import random { Rng }
import ./calendar { Hour, Instant, Partner, hours_a_day, instant_name, last_hour }
import ./chapters { chapters_apart, start_apart }
import ./endless { furnish }
import ./gifts { Gift, Spot }
import ./holders { Holder }
import ./journey { Handover, is_ahead, next_handover }
import ./meetings { find_meetings }
import ./plan { Plan, cards_for }
import ./route { Lines, Route }
import ./story { MeetingLimit }
import ./town { Place, Stop, last_stop }
import ./visits { Side, find_visits }
import ./week { Week }

pub type ApartNumber = Int where 1 <= it <= 999

// These lie between the two lines as they start.
const hiding_places: List<Place> = [:library, :market, :cafe]

pub fn week_apart(number: ApartNumber) -> Week {
  if chapters_apart.get(number - 1) is some(written) { return written }

  // The endless weeks have the positive seeds.
  var rng = random.new(-number)
  place = hiding_places[rng.below(hiding_places.size)]
  limit: MeetingLimit = if rng.below(2) == 0 { :no_meetings } else { :one_meeting }
  loop {
    if try_week(place, limit, edit rng) is some(week) and is_hard(week) { return week }
  }
}

fn try_week(place: Place, limit: MeetingLimit, edit rng: Rng) -> Week? {
  solution = wander_apart(place, limit, edit rng)
  if not Partner.all.all(who => 2 <= find_visits(solution.lines, who, place).size <= 3) {
    return none
  }

  rule = if limit == :one_meeting { "may meet only once" } else { "mustn't meet at all" }
  bare = Week {
    title: "",
    introduction: "This week they {rule}, but they can leave things at {place.mention}. Nobody wrote this one, but there is a way to make it work.",
    hint: hint_for(solution, place),
    gifts: [],
    hiding_place: place,
    limit,
    start: start_apart,
    solution,
  }

  furnish(bare, edit rng, send_at_random)
}

// The two begin on opposite sides of the hiding place, and swap sides once if they may meet. Then
// each is pulled somewhere about once a day, often to that place, unless they'd meet more or less.
fn wander_apart(place: Place, limit: MeetingLimit, edit rng: Rng) -> Plan {
  (hers, his): (Stop, Stop) = if rng.below(2) == 0 { (1, 5) } else { (5, 1) }
  var routes = [Route.staying_at(hers), Route.staying_at(his)]
  if limit == :one_meeting {
    swap: Hour = hours_a_day + rng.below(last_hour - 2 * hours_a_day)
    routes[0] = Route.staying_at(hers).traced((swap, his), (last_hour, his))
    routes[1] = Route.staying_at(his).traced((swap, hers), (last_hour, hers))
  }

  for day in 0..=last_hour by hours_a_day {
    for index in 0..2 {
      stop = if rng.below(3) == 0 { Int(place) } else { rng.below(last_stop + 1) }
      pulled = routes[index].pulled(day + rng.below(hours_a_day), stop)
      if find_meetings(pulled, routes[1 - index]).size == Int(limit == :one_meeting) {
        routes[index] = pulled
      }
    }
  }

  Plan { lines: Lines { ada: routes[0], otto: routes[1] } }
}

// Choices that are made at random seldom join up, so each of these goes on from the one before.
fn send_at_random(week: Week, gift: Gift, edit rng: Rng) -> Plan {
  var plan = copy week.solution
  origin = gift.origin else return plan
  offered = all_offers(plan, week.hiding_place)
  var holder = Holder(origin.who), from = origin.instant(), way = List<Handover>()
  for _ in 0..2 + rng.below(4) {
    step =
      rng.choice(offered.filter(it => is_ahead(it, holder, from) and it.instant != from)) else break
    way.push(step)
    (holder, from) = (step.taker(), step.instant)
  }

  for meeting in plan.meetings() {
    plan.set_giver(
      meeting,
      gift.keepsake,
      way.first_where(it => it.instant == meeting.middle())?.who,
    )
  }

  for visit in plan.visits(week.hiding_place) {
    plan.set_giving_side(
      visit,
      gift.keepsake,
      Side.all.first_where(it => way.has(visit.handover(it))),
    )
  }

  plan
}

fn hint_for(solution: Plan, place: Place) -> Text {
  calls = Partner.all.map(who => {
    find_visits(solution.lines, who, place).map(it => instant_name(it.stay.middle())).join(" and ")
  })

  meeting = solution.meetings().map(it => " They meet on {instant_name(it.middle())}.").join("")
  "One way has Ada call at {place.mention} on {calls[0]}, and Otto on {calls[1]}.{meeting}"
}

fn is_hard(week: Week) -> Bool {
  offered = all_offers(Plan { lines: with_markers_clicked(week) }, week.hiding_place)
  week.gifts.any(gift => must_be_hidden(gift, week.limit))
    and week.gifts.any(gift => not might_arrive(gift, copy offered))
}

// With no meeting, a gift can't be handed over. With one, it can't be handed back, as it would have
// to be for its finder to have it before they fetch it.
fn must_be_hidden(gift: Gift, limit: MeetingLimit) -> Bool {
  origin = gift.origin else return false
  who = gift.occasion.who
  if origin.who != who { return limit == :no_meetings }
  limit != :unlimited and who.lived(gift.occasion.instant()) < who.lived(origin.instant())
}

// The lines once the markers have been clicked, in the order that the goals list them.
fn with_markers_clicked(week: Week) -> Lines {
  var markers = List<Spot>(), lines = copy week.start.lines
  for gift in week.gifts {
    if gift.origin is some(origin) { markers.push(origin) }
    markers.push(gift.occasion)
  }

  for spot in markers + week.errands.map(errand => errand.spot) {
    edit route = if spot.who == :ada { lines.ada } else { lines.otto }
    route = route.pulled(spot.hour, Int(spot.place))
  }

  lines
}

// All that a plan's cards offer for any one keepsake.
fn all_offers(plan: Plan, hiding_place: Place?) -> List<Handover> {
  cards_for(plan.meetings(), plan.visits(hiding_place)).flat_map(card => card.offers())
}

// Whether any chain of these choices gets a gift to the partner who needs it in time, at any age.
fn might_arrive(gift: Gift, take choices: List<Handover>) -> Bool {
  origin = gift.origin else return true
  var holders = List<(Holder, Instant)>()
  holders.push((Holder(origin.who), origin.instant()))
  while holders.pop() is some((holder, from)) {
    if holder == Holder(gift.occasion.who)
        and holder.lived(from) <= holder.lived(gift.occasion.instant()) {
      return true
    }

    while next_handover(choices, holder, from) is some(index) {
      choice = choices.remove(index)
      holders.push((choice.taker(), choice.instant))
    }
  }

  false
}
