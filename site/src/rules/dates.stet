// When a diary tells of a keepsake. It changes hands at a meeting's middle, but that's told with
// the meeting, when the writer arrives, unless the diary would then contradict itself or mislead.
import ./calendar { Instant, Partner }
import ./holders { Holder }
import ./journey { Handover, Leg }
import ./story { Fate, Story }

must only panic explicitly

// When `who` arrived at the meeting whose middle this is, if it's a meeting's.
fn arrival_for(story: Story, who: Partner, middle: Instant) -> Instant {
  claim who.lived(result) <= who.lived(middle)
  claim every it in story.meetings {
    if it.middle() == middle { result == it.arrival(who) }
  }

  meeting = story.meetings.first_where(it => it.middle() == middle) else return middle
  meeting.arrival(who)
}

pub fn date_got(story: Story, who: Partner, leg: Leg) -> Instant {
  // A gift from the other partner is told on arriving, or at the middle if it's missed in between.
  // A fetch or a taking is told at its own time.
  claim if leg.giver() is some(:ada | :otto) {
    every it in story.meetings {
      if it.middle() == leg.from {
        result
          == if is_missed_since(story, who, leg, it.arrival(who)) {
            leg.from
          } else {
            it.arrival(who)
          }
      }
    }
  } else {
    result == leg.from
  }

  if leg.giver() is not some(:ada | :otto) { return leg.from }
  arrival = arrival_for(story, who, leg.from)
  if is_missed_since(story, who, leg, arrival) { leg.from } else { arrival }
}

// Whether `who` is at the keepsake's occasion and doesn't bring it, at `instant` or after that, but
// before the leg begins.
fn is_missed_since(story: Story, who: Partner, leg: Leg, instant: Instant) -> Bool {
  story.fates.any(fate => {
    occasion = fate.gift.occasion
    fate.gift.keepsake == leg.keepsake
      and occasion.who == who
      and who.lived(instant) <= who.lived(occasion.instant()) < who.lived(leg.from)
      and occasion.is_reached(story.lines)
      and not fate.has_arrived(story.lines)
  })
}

// The date of a leg's end. A giving waits for the middle if the keepsake has yet to be fetched, or
// to be brought to its occasion.
pub fn date_given(story: Story, who: Partner, leg: Leg) -> Instant {
  claim if leg.ending is not :handed_over(:ada | :otto) { result == leg.to }

  // A giving is told on arriving or at the middle. Outside a circle, it's on arriving whenever the
  // giver has the keepsake by then, and at the middle if they have yet to fetch it.
  claim every it in story.meetings {
    if leg.ending is :handed_over(:ada | :otto) and it.middle() == leg.to {
      has_it = who.lived(leg.from) <= who.lived(it.arrival(who))
      (result == it.arrival(who) or result == leg.to)
        and (if has_it and not leg.is_paradox() { result == it.arrival(who) })
        and (if not has_it and leg.source == :found { result == leg.to })
    }
  }

  // However a meeting's handovers are moved, nothing is given before it's got.
  claim if leg.holder == Holder(who) { who.lived(date_got(story, who, leg)) <= who.lived(result) }

  if leg.ending is not :handed_over(:ada | :otto) { return leg.to }
  arrival = arrival_for(story, who, leg.to)
  is_fetched_later = who.lived(arrival) < who.lived(date_got(story, who, leg))
  if is_fetched_later or is_needed_after(story, who, leg, arrival) { leg.to } else { arrival }
}

// Whether the occasion is still to come, and no other copy can be brought to it. Only a gift with
// no origin isn't used up there, and so can be given away afterward.
fn is_needed_after(story: Story, who: Partner, leg: Leg, instant: Instant) -> Bool {
  story.fates.any(fate => {
    gift = fate.gift
    gift.origin is none
      and who.lived(instant) < who.lived(gift.occasion.instant())
      and leg.attends(gift, story.lines)
      and fate.leftovers.circles.any(circle => circle.legs.has(leg))
      and fate.leftovers.circles.all(circle => {
        circle.legs.all(it => it == leg or not it.attends(gift, story.lines))
      })
  })
}

// The date of a handover that doesn't happen. Whoever arrives with the keepsake can't yet say that
// they didn't have it, so that waits for the middle.
pub fn date_tried(story: Story, fate: Fate, handover: Handover) -> Instant {
  who = handover.who
  arrival = arrival_for(story, who, handover.instant)
  arrives_with_it = fate.journey.legs.any(leg => {
    leg.holder == Holder(who) and who.lived(leg.from) <= who.lived(arrival) < who.lived(leg.to)
  })

  if handover.deed != :gives or arrives_with_it { handover.instant } else { arrival }
}
