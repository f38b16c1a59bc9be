import ./gifts { Errand, Gift }
import ./holders { Holder, position_of }
import ./journey { Handover, Journey, Leg, are_linked, carries_past, follow, hands_on, passes }
import ./meetings { Meeting }
import ./paradox { Leftovers, find_circles, has_ring, is_closed, is_outside, two_make_a_ring }
import ./plan { Plan }
import ./route { Lines }
import ./town { Place }
import ./visits { Visit }

must only panic explicitly

// What becomes of one gift.
pub type Fate {
  pub readonly gift: Gift,
  pub readonly journey: Journey,
  pub readonly leftovers: Leftovers,
}
  claim every leg in @journey.legs { not leg.is_paradox() and leg.keepsake == @gift.keepsake }
  claim every i in 1..@journey.legs.size { hands_on(@journey.legs[i - 1], @journey.legs[i]) }
  claim if @journey.legs.first() is some(first) { first.source == :found }
  claim if @journey.legs.last() is some(last) { not last.is_handed_over() }
  claim every circle in @leftovers.circles { is_closed(circle, @gift.keepsake) }
  // A handover is made, or goes in a circle, or finds the giver empty-handed, and never two of
  // those.
  claim every handover: Handover { times_told(@journey, @leftovers, handover) <= 1 }
  // Nobody is found empty-handed while they're carrying the keepsake on past the meeting.
  claim every handover in @leftovers.empty_handed {
    is_outside(@leftovers.circles, handover)
      and every leg in @journey.legs { not carries_past(leg, handover) }
  }

spec fn times_told(journey: Journey, leftovers: Leftovers, handover: Handover) -> Int {
  journey.legs.count(leg => leg.ends_with(handover))
    + leftovers.circles.count(circle => circle.uses(handover))
    + leftovers.empty_handed.count(it => it == handover)
}

pub fn fate_of(gift: Gift, plan: Plan, hiding_place: Place?) -> Fate {
  claim result.gift == gift
  claim result.journey == follow(gift, plan.lines, plan.handovers(gift.keepsake, hiding_place))

  // It tells of every handover that the player chose, and of no other.
  claim every handover: Handover {
    (times_told(result.journey, result.leftovers, handover) == 1)
      == plan.handovers(gift.keepsake, hiding_place).has(handover)
  }

  // The brief's third rule: it's flagged as a paradox exactly when some handovers that its journey
  // never reaches feed each other.
  claim result.is_paradox() == has_ring(result.journey.unused)
  claim if hiding_place is none {
    result.is_paradox() == any back in result.journey.unused {
      any forth in result.journey.unused {
        back.who == :otto and forth.who == :ada and back.instant <= forth.instant
      }
    }
  }

  // No circle is passed off as handovers that don't happen.
  claim not has_ring(result.leftovers.empty_handed)

  // Nobody parts with it except as the player chose.
  claim every leg in result.legs() {
    if leg.is_handed_over() {
      any handover in plan.handovers(gift.keepsake, hiding_place) { leg.ends_with(handover) }
    }
  }

  handovers = plan.handovers(gift.keepsake, hiding_place)
  prove every handover: Handover { handovers.count(it => it == handover) <= 1 }
  journey = follow(gift, plan.lines, handovers)
  prove if hiding_place is none {
    has_ring(journey.unused) == any back in journey.unused {
      any forth in journey.unused {
        back.who == :otto and forth.who == :ada and back.instant <= forth.instant
      }
    }
  } by {
    two_make_a_ring(journey.unused)
  }

  Fate { gift, leftovers: find_circles(gift.keepsake, journey.unused), journey }
}

pub fn Fate.is_paradox(self) -> Bool { not @leftovers.circles.is_empty() }

pub type Outcome = made | paradox | empty_handed

pub fn Fate.outcome(self, handover: Handover) -> Outcome {
  // A card agrees with the legs and the failed handovers, from which the diaries are written.
  claim (result == :made) == any leg in @legs() { not leg.is_paradox() and leg.ends_with(handover) }
  claim (result == :paradox) == any leg in @legs() { leg.is_paradox() and leg.ends_with(handover) }
  claim if times_told(@journey, @leftovers, handover) == 1 {
    (result == :empty_handed) == @leftovers.empty_handed.has(handover)
  }

  if @journey.legs.any(leg => leg.ends_with(handover)) { return :made }
  if @leftovers.circles.any(circle => circle.uses(handover)) { :paradox } else { :empty_handed }
}

pub fn Fate.circle_legs(self) -> List<Leg> { @leftovers.circles.flat_map(circle => circle.legs) }

pub fn Fate.legs(self) -> List<Leg> {
  // It's the journey and all of every circle, and nothing else.
  claim result.size == @journey.legs.size + @leftovers.circles.sum(circle => circle.legs.size)
  claim every leg: Leg {
    result.has(leg)
      == (@journey.legs.has(leg) or any circle in @leftovers.circles { circle.legs.has(leg) })
  }

  claim are_linked(result)

  prove every i in 1..@journey.legs.size { passes(@journey.legs[i - 1], @journey.legs[i]) }

  @journey.legs + @circle_legs()
}

// Only a gift that has no origin may get to its occasion by way of a paradox.
pub fn Fate.has_arrived(self, lines: Lines) -> Bool {
  claim if @gift.origin is none {
    result
      == (@gift.occasion.is_reached(lines) and any circle in @leftovers.circles {
        any leg in circle.legs {
          leg.holder == Holder(@gift.occasion.who) and leg.includes(@gift.occasion.instant())
        }
      })
  }

  if @gift.origin is not none { return @journey.is_delivered() }
  @leftovers.circles.any(circle => circle.legs.any(leg => leg.attends(@gift, lines)))
}

pub fn Fate.is_settled(self, lines: Lines) -> Bool {
  @has_arrived(lines) and (@gift.origin is none or not @is_paradox())
}

pub type MeetingLimit = unlimited | one_meeting | no_meetings

// The one week that both partners live through.
pub type Story {
  pub readonly lines: Lines,
  pub readonly meetings: List<Meeting>,
  pub readonly fates: List<Fate>,
  pub readonly errands: List<Errand>,
  pub readonly hiding_place: Place?,
  pub readonly visits: List<Visit>,
  pub readonly limit: MeetingLimit,
}
  claim every later in 0..@meetings.size {
    every earlier in 0..later { @meetings[earlier].last < @meetings[later].first }
  }

pub fn tell(
  gifts: [Gift],
  errands: [Errand],
  plan: Plan,
  hiding_place: Place?,
  limit: MeetingLimit,
) -> Story {
  claim result.lines == plan.lines and result.meetings == plan.meetings()
  claim result.hiding_place == hiding_place and result.visits == plan.visits(hiding_place)
  claim result.limit == limit
  claim result.errands == errands and result.fates.size == gifts.size
  claim every i, gift in gifts {
    result.fates[i].gift == gift and result.fates[i] == fate_of(gift, plan, hiding_place)
  }

  Story {
    lines: plan.lines,
    meetings: plan.meetings(),
    fates: gifts.map(gift => fate_of(gift, plan, hiding_place)),
    errands,
    hiding_place,
    visits: plan.visits(hiding_place),
    limit,
  }
}

pub fn Story.legs(self) -> List<Leg> {
  claim every leg: Leg {
    result.has(leg) == any fate in @fates { fate.legs().has(leg) }
  }

  claim are_linked(result)

  @fates.flat_map(fate => fate.legs())
}

pub fn Story.is_within_limit(self) -> Bool {
  match @limit {
    :unlimited => true
    :one_meeting => @meetings.size <= 1
    :no_meetings => @meetings.is_empty()
  }
}

pub fn Story.makes_sense(self) -> Bool {
  @is_within_limit()
    and @fates.all(fate => fate.is_settled(@lines))
    and @errands.all(it => it.spot.is_reached(@lines))
}

// A paradox can't stand in for a real gift: it has to be fetched, and brought to the occasion.
pub proof fn nothing_comes_free(gift: Gift, plan: Plan, hiding_place: Place?) {
  spec fate = fate_of(gift, plan, hiding_place)
  claim if gift.origin is some(origin) and fate.is_settled(plan.lines) {
    origin.is_reached(plan.lines)
      and gift.occasion.is_reached(plan.lines)
      and fate.leftovers.circles.is_empty()
  }
}

// Nothing is thrown across town, whether it has an origin or goes in a circle.
pub proof fn hands_touch(gift: Gift, plan: Plan, hiding_place: Place?) {
  spec fate = fate_of(gift, plan, hiding_place)
  claim every leg in fate.legs() {
    if leg.ending is :handed_over(taker) {
      position_of(leg.holder, plan.lines, leg.to) == position_of(taker, plan.lines, leg.to)
    }
  }
}

// What passes between the two does so at a meeting's middle, by which the diaries find its date.
pub proof fn gifts_pass_at_meetings(gift: Gift, plan: Plan, hiding_place: Place?) {
  spec fate = fate_of(gift, plan, hiding_place)
  claim every leg in fate.legs() {
    if leg.holder is :ada | :otto and leg.ending is :handed_over(:ada | :otto) {
      any meeting in plan.meetings() { meeting.middle() == leg.to }
    }
  }
}

// Nothing is taken that wasn't left earlier by the calendar, even in a circle.
pub proof fn nothing_is_taken_unless_left(gift: Gift, plan: Plan, place: Place, taking: Handover) {
  require taking.deed == :takes(place)
  require fate_of(gift, plan, place).legs() returns _

  spec fate = fate_of(gift, plan, place)
  claim if fate.outcome(taking) != :empty_handed {
    any leaving in plan.handovers(gift.keepsake, place) {
      leaving.deed == :leaves(place)
        and leaving.instant < taking.instant
        and feeds(fate, leaving, taking)
    }
  }

  spec chosen = plan.handovers(gift.keepsake, place)
  spec legs = fate.legs()
  prove every lying in legs {
    if lying.ends_with(taking) { lying.source != :found and chosen.has(taking) }
  }

  prove every lying in legs {
    if lying.ends_with(taking) {
      any left in legs { passes(left, lying) }
    }
  }

  prove every leaving in chosen {
    if chosen.has(taking) and leaving.instant == taking.instant { leaving == taking }
  }

  prove every lying in legs {
    every left in legs {
      every leaving in chosen {
        if lying.ends_with(taking) and passes(left, lying) and left.ends_with(leaving) {
          lying.begins_with(leaving)
            and leaving.deed == :leaves(place)
            and leaving.instant < taking.instant
            and feeds(fate, leaving, taking)
        }
      }
    }
  }
}

// No keepsake is doubled: one leaving feeds one taking at most, and so for any other handover.
pub proof fn nothing_is_taken_twice(fate: Fate, leaving: Handover, one: Handover, other: Handover) {
  claim if feeds(fate, leaving, one) and feeds(fate, leaving, other) { one == other }

  spec legs = fate.journey.legs
  prove every i, leg in legs {
    if leg.begins_with(leaving) { i > 0 and legs[i - 1].ends_with(leaving) }
  }

  prove every circle in fate.leftovers.circles {
    every leg in circle.legs {
      if leg.begins_with(leaving) { circle.uses(leaving) }
    }
  }

  prove every i, first in legs {
    every j, second in legs {
      if first.ends_with(leaving) and second.ends_with(leaving) { i == j }
    }
  }

  prove every i, first in fate.leftovers.circles {
    every j, second in fate.leftovers.circles {
      if first.uses(leaving) and second.uses(leaving) { i == j }
    }
  }

  prove every first in legs {
    every circle in fate.leftovers.circles {
      not (first.begins_with(leaving) and circle.uses(leaving))
    }
  }

  prove every first in fate.legs() {
    every second in fate.legs() {
      if first.begins_with(leaving) and second.begins_with(leaving) { first == second }
    }
  }
}

// Whether `earlier` happens, and its taker keeps the keepsake until `later`.
spec fn feeds(fate: Fate, earlier: Handover, later: Handover) -> Bool {
  (any leg in fate.legs() { leg.ends_with(earlier) })
    and any leg in fate.legs() { leg.begins_with(earlier) and leg.ends_with(later) }
}
