// When a diary tells of a keepsake. It changes hands at a meeting's middle, but that's told with
// the meeting, when the writer arrives, unless the diary would then contradict itself.
import ./calendar { Instant, Partner }
import ./holders { Holder }
import ./journey { Handover, Leg }
import ./story { Fate, Story }

must only panic explicitly

// When `who` arrived at the meeting whose middle this is, if it's a meeting's.
fn arrival_for(story: Story, who: Partner, middle: Instant) -> Instant {
  meeting = story.meetings.first_where(it => it.middle() == middle) else return middle
  meeting.arrival(who)
}

pub fn date_got(story: Story, who: Partner, leg: Leg) -> Instant {
  if leg.giver() is some(:ada | :otto) { arrival_for(story, who, leg.from) } else { leg.from }
}

// The date of a leg's end. A giving waits for the middle if the keepsake has yet to be fetched, or
// to be brought to its occasion.
pub fn date_given(story: Story, who: Partner, leg: Leg) -> Instant {
  if leg.ending is not :handed_over(:ada | :otto) { return leg.to }
  arrival = arrival_for(story, who, leg.to)
  is_fetched_later = who.lived(arrival) < who.lived(date_got(story, who, leg))
  if is_fetched_later or is_needed_after(story, who, leg, arrival) { leg.to } else { arrival }
}

// A gift with no origin isn't used up at its occasion, and so can be given away after it.
fn is_needed_after(story: Story, who: Partner, leg: Leg, instant: Instant) -> Bool {
  story.fates.any(fate => {
    fate.gift.origin is none
      and who.lived(instant) < who.lived(fate.gift.occasion.instant())
      and fate.circle_legs().filter(it => it.attends(fate.gift, story.lines)) == [leg]
  })
}

// The date of a handover that doesn't happen. Whoever arrives with the keepsake can't yet say that
// they didn't have it, so that waits for the middle.
pub fn date_tried(story: Story, fate: Fate, handover: Handover) -> Instant {
  who = handover.who
  arrival = arrival_for(story, who, handover.instant)
  arrives_with_it = fate.journey.legs.any(leg => {
    leg.holder == Holder(who) and who.lived(leg.from) <= who.lived(arrival) < who.lived(leg.to)
  })

  if handover.deed != :gives or arrives_with_it { handover.instant } else { arrival }
}
