// Handovers that are chosen for the wrong time, which the cards and the advice explain.
import ./calendar { Instant }
import ./gifts { Gift, Spot }
import ./holders { Holder }
import ./journey { Handover }
import ./meetings { Meeting, find_meetings }
import ./plan { Plan }
import ./spans { Span }
import ./story { Fate, fate_of }
import ./town { Place }
import ./visits { Visit }

must only panic explicitly

// When the giver fetches the gift, if that's later in their life than this handover.
pub fn later_fetch(fate: Fate, handover: Handover) -> Instant? {
  first = try fate.journey.legs.first()
  who = handover.giver()
  if first.holder == who and who.lived(handover.instant) < who.lived(first.from) {
    first.from
  } else {
    none
  }
}

// A handover is too early for the gift's origin, or too late for its occasion.
pub type Fault = too_early | too_late

// `marker` is the one that the handover misses. It may still fall within the span of the handover's
// meeting or visit.
pub data Mistiming { fault: Fault, handover: Handover, marker: Spot, is_marker_in_span: Bool }

pub fn find_mistiming(fate: Fate, meetings: [Meeting], visits: [Visit]) -> Mistiming? {
  given_too_early(fate, meetings, visits) else given_too_late(fate, meetings)
}

// The last handover or leaving before the fetch, if the gift then stays with its finder.
fn given_too_early(fate: Fate, meetings: [Meeting], visits: [Visit]) -> Mistiming? {
  origin = try fate.gift.origin
  if fate.journey.legs.first()?.ending != :kept { return none }
  handover = try fate.leftovers.empty_handed
    .filter(it => later_fetch(fate, it) is not none)
    .max_by(it => origin.who.lived(it.instant))
  Mistiming {
    fault: :too_early,
    handover,
    marker: origin,
    is_marker_in_span: meetings.any(it => takes_in(it, handover.instant, origin))
      or visits.any(it => takes_in(it.stay, handover.instant, origin)),
  }
}

fn given_too_late(fate: Fate, meetings: [Meeting]) -> Mistiming? {
  occasion = fate.gift.occasion
  who = occasion.who
  leg = try fate.journey.legs.first_where(leg => {
    leg.holder == Holder(who.other())
      and leg.ending == :handed_over(Holder(who))
      and who.lived(occasion.instant()) < who.lived(leg.to)
      and meetings.any(it => takes_in(it, leg.to, occasion))
  })

  handover = Handover { who: who.other(), instant: leg.to }
  Mistiming { fault: :too_late, handover, marker: occasion, is_marker_in_span: true }
}

fn takes_in(span: Span, handover: Instant, marker: Spot) -> Bool {
  span.middle() == handover and span.includes(marker.instant())
}

// A card is given a time exactly when its giver's line goes on through the gift's origin, and it's
// the origin's time.
pub proof fn fetch_is_on_the_chart(
  gift: Gift,
  plan: Plan,
  hiding_place: Place?,
  handover: Handover,
) {
  spec time = later_fetch(fate_of(gift, plan, hiding_place), handover)
  claim (time is not none)
    == (gift.origin is some(origin)
      and comes_before(handover, origin)
      and origin.is_reached(plan.lines))
  claim if time is some(instant) { gift.origin is some(origin) and instant == 2 * origin.hour }
}

// The advice is only given a handover that's chosen, and that's on the wrong side of its marker.
pub proof fn mistiming_is_on_the_chart(gift: Gift, plan: Plan, hiding_place: Place?) {
  spec found =
    find_mistiming(fate_of(gift, plan, hiding_place), plan.meetings(), plan.visits(hiding_place))
  claim if found is some(it) { plan.handovers(gift.keepsake, hiding_place).has(it.handover) }
  claim if found is some(it) and it.fault == :too_early {
    gift.origin == it.marker
      and it.marker.is_reached(plan.lines)
      and comes_before(it.handover, it.marker)
  }

  claim if found is some(it) and it.fault == :too_late {
    gift.occasion == it.marker
      and it.handover.who == it.marker.who.other()
      and it.handover.deed == :gives
      and if it.marker.who == :ada {
        2 * it.marker.hour < it.handover.instant
      } else {
        it.handover.instant < 2 * it.marker.hour
      }
  }

  claim if found is some(it) {
    it.is_marker_in_span
      == ((any meeting in plan.meetings() { spans_both(meeting, it) })
        or any visit in plan.visits(hiding_place) { spans_both(visit.stay, it) })
  }
}

spec fn spans_both(span: Span, found: Mistiming) -> Bool {
  span.middle() == found.handover.instant and span.first <= 2 * found.marker.hour <= span.last
}

spec fn comes_before(handover: Handover, marker: Spot) -> Bool {
  handover.giver() == Holder(marker.who)
    and if marker.who == :ada {
      handover.instant < 2 * marker.hour
    } else {
      2 * marker.hour < handover.instant
    }
}
