import ./calendar { Instant }
import ./gifts { Errand, Gift }
import ./journey { Handover, Journey, Leg, follow }
import ./meetings { Meeting }
import ./paradox { Leftovers, find_circles }
import ./plan { Plan }
import ./route { Lines }

must only panic explicitly

// What becomes of one gift.
pub data Fate { gift: Gift, journey: Journey, leftovers: Leftovers }

pub fn fate_of(gift: Gift, plan: Plan) -> Fate {
  journey = follow(gift, plan.lines, plan.handovers(gift.keepsake))
  Fate { gift, leftovers: find_circles(journey.unused), journey }
}

pub fn Fate.is_paradox(self) -> Bool { not @leftovers.circles.is_empty() }

pub type Outcome = made | paradox | empty_handed

pub fn Fate.outcome(self, handover: Handover) -> Outcome {
  if @journey.legs.any(leg => leg.ends_with(handover)) { return :made }
  if @leftovers.circles.any(circle => circle.uses(handover)) { :paradox } else { :empty_handed }
}

pub fn Fate.circle_legs(self) -> List<Leg> {
  @leftovers.circles.flat_map(circle => circle.legs(@gift.keepsake))
}

pub fn Fate.legs(self) -> List<Leg> { @journey.legs + @circle_legs() }

// Only a gift that has no origin may get to its occasion by way of a paradox.
pub fn Fate.has_arrived(self, lines: Lines) -> Bool {
  if @gift.origin is not none { return @journey.is_delivered() }
  @circle_legs().any(leg => leg.attends(@gift, lines))
}

pub fn Fate.is_settled(self, lines: Lines) -> Bool {
  @has_arrived(lines) and (@gift.origin is none or not @is_paradox())
}

// The one week that both partners live through.
pub type Story {
  pub readonly lines: Lines,
  pub readonly meetings: List<Meeting>,
  pub readonly fates: List<Fate>,
  pub readonly errands: List<Errand>,
}
  claim every later in 0..@meetings.size {
    every earlier in 0..later { @meetings[earlier].last < @meetings[later].first }
  }

pub fn tell(gifts: [Gift], errands: [Errand], plan: Plan) -> Story {
  claim result.lines == plan.lines and result.meetings == plan.meetings()

  Story {
    lines: plan.lines,
    meetings: plan.meetings(),
    fates: gifts.map(gift => fate_of(gift, plan)),
    errands,
  }
}

pub fn Story.legs(self) -> List<Leg> { @fates.flat_map(fate => fate.legs()) }

pub fn Story.makes_sense(self) -> Bool {
  @fates.all(fate => fate.is_settled(@lines)) and @errands.all(it => it.spot.is_reached(@lines))
}

// A paradox can't stand in for a real gift: it has to be fetched, and brought to the occasion.
pub proof fn nothing_comes_free(gift: Gift, plan: Plan) {
  spec fate = fate_of(gift, plan)
  claim if gift.origin is some(origin) and fate.is_settled(plan.lines) {
    origin.is_reached(plan.lines)
      and gift.occasion.is_reached(plan.lines)
      and fate.leftovers.circles.is_empty()
  }
}

// Nothing is thrown across town, whether it has an origin or goes in a circle.
pub proof fn hands_touch(gift: Gift, plan: Plan) {
  spec fate = fate_of(gift, plan)
  claim every leg in fate.journey.legs {
    if leg.ending == :handed_over { are_together(plan.lines, leg.to) }
  }

  claim every circle in fate.leftovers.circles {
    are_together(plan.lines, circle.first) and are_together(plan.lines, circle.last)
  }
}

spec fn are_together(lines: Lines, instant: Instant) -> Bool {
  lines.ada.position(instant) == lines.otto.position(instant)
}
