import ./gifts { AgeLimit, Spot }
import ./helpers { by_ada, by_otto, leaves, takes }
import ./route { Route }

const together = Lines { ada: Route.staying_at(3), otto: Route.staying_at(3) }

// Ada finds the ring at instant 20, and it's wanted at instant 12.
fn ring_for(who: Partner, age_limit: AgeLimit = :unlimited) -> Gift {
  Gift {
    keepsake: :ring,
    origin: Spot { who: :ada, hour: 10, place: :market },
    occasion: Spot { who, hour: 6, place: :market },
    purpose: "",
    age_limit,
  }
}

table name_of(holder: Holder) -> Str {
  :ada                 => "Ada"
  :otto                => "Otto"
  :hiding_place(place) => place.title
}

table word_for(ending: Ending) -> Str {
  :handed_over(_) => "handed_over"
  :delivered      => "delivered"
  :kept           => "kept"
}

fn summary(journey: Journey) -> Text {
  journey.legs
    .map(leg => "{name_of(leg.holder)} {leg.from}-{leg.to} {word_for(leg.ending)}")
    .join(", ")
}

test "a gift goes back in time with Otto" {
  journey = follow(ring_for(:otto), together, [by_ada(30)])
  expect summary(journey) == "Ada 20-30 handed_over, Otto 30-12 delivered"
  expect journey.age() == 28
}

test "a gift can't be handed over before it's found, but can be as it's found" {
  early = follow(ring_for(:otto), together, [by_ada(19)])
  expect summary(early) == "Ada 20-54 kept" and early.unused == [by_ada(19)]
  expect follow(ring_for(:otto), together, [by_ada(20)]).is_delivered()
}

test "each partner gives it at the first chance in their own direction" {
  journey = follow(ring_for(:ada), together, [by_otto(2), by_otto(8), by_ada(30), by_ada(40)])
  expect summary(journey) == "Ada 20-30 handed_over, Otto 30-8 handed_over, Ada 8-12 delivered"
  expect journey.unused == [by_otto(2), by_ada(40)]
}

test "age limits are exact" {
  expect follow(ring_for(:otto, :at_most(28)), together, [by_ada(30)]).is_delivered()
  expect not follow(ring_for(:otto, :at_most(27)), together, [by_ada(30)]).is_delivered()
  expect follow(ring_for(:otto, :at_least(28)), together, [by_ada(30)]).is_delivered()
  expect not follow(ring_for(:otto, :at_least(29)), together, [by_ada(30)]).is_delivered()
}

test "a gift that's too young goes round again" {
  journey = follow(ring_for(:otto, :at_least(60)), together, [by_otto(4), by_ada(30), by_ada(40)])
  expect journey.legs.map(leg => Int(leg.to)) == [30, 4, 40, 12]
  expect journey.is_delivered() and journey.age() == 100
}

test "nothing is found or delivered from the wrong place" {
  away = Route.staying_at(3).pulled(10, 4).pulled(6, 4)
  expect follow(ring_for(:otto), Lines { ..together, ada: away }, [by_ada(30)]).legs.is_empty()
  missed = follow(ring_for(:otto), Lines { ..together, otto: away }, [by_ada(30)])
  expect summary(missed) == "Ada 20-30 handed_over, Otto 30-0 kept"
}

test "what Otto hides lies there toward Sunday, and ages" {
  journey =
    follow(ring_for(:ada), together, [takes(:ada, 2), leaves(:otto, 4), takes(:ada, 8), by_ada(30)])
  expect summary(journey)
    == "Ada 20-30 handed_over, Otto 30-4 handed_over, Market 4-8 handed_over, Ada 8-12 delivered"
  expect journey.age() == 44 and journey.unused == [takes(:ada, 2)]
}

test "lying at its occasion doesn't deliver a gift" {
  journey = follow(ring_for(:ada), together, [leaves(:otto, 4), by_ada(30)])
  expect summary(journey).ends_with("Market 4-54 kept")
}

test "a gift that's hidden again passes the taking that it has used" {
  journey = follow(ring_for(:otto), together, [
    leaves(:otto, 14), leaves(:ada, 22), takes(:otto, 30), takes(:otto, 40),
  ])
  expect journey.legs.map(leg => Int(leg.to)) == [22, 30, 14, 40, 12] and journey.is_delivered()
}

// The plain way: move the ring one instant at a time, and return its age if it arrives. No plan has
// two choices at one instant, but these lists may, and then the last comes first.
fn age_by_walking(gift: Gift, take handovers: List<Handover>) -> Int? {
  var holder = Holder.ada, now = 20, age = 0
  while 0 <= now <= 54 {
    if holder == Holder(gift.occasion.who) and now == 12 and allows(gift.age_limit, age) {
      return age
    }

    if handovers.find_last_where(it => it.giver() == holder and it.instant == now) is some(index) {
      holder = handovers.remove(index).taker()
    } else {
      now += if holder == :otto { -1 } else { 1 }
      age += 1
    }
  }

  none
}

test "following a gift agrees with walking beside it" (
  who: Partner,
  least: u8,
  handovers: List<Handover>,
) {
  gift = ring_for(who, :at_least(least))
  journey = follow(gift, together, handovers)
  expect age_by_walking(gift, handovers)
    == if journey.is_delivered() { some(journey.age()) } else { none }
}
