import ./calendar { Instant, Partner, last_instant }
import ./gifts { Errand, Gift, Keepsake }
import ./journey { Handover, Leg }
import ./meetings { Meeting }
import ./story { Story }

must only panic explicitly

// All that happens to one partner at one instant. It's told in the order of these fields.
pub data Entry {
  instant: Instant,
  meeting: Meeting?,
  got: List<Leg>,
  gave: List<Leg>,
  could_not_give: List<Keepsake>,
  occasions: List<Gift>,
  errands: List<Errand>,
}

fn Entry.is_blank(self) -> Bool {
  @meeting is none
    and @got.is_empty()
    and @gave.is_empty()
    and @could_not_give.is_empty()
    and @occasions.is_empty()
    and @errands.is_empty()
}

pub fn meetings_in(entries: [Entry]) -> List<Meeting> { entries.filter_map(entry => entry.meeting) }

// One partner's week, in the order that they lived it.
pub fn write_diary(story: Story, who: Partner) -> List<Entry> {
  claim meetings_in(result) == if who == :ada { story.meetings } else { story.meetings.reversed() }
  claim every later in 0..result.size {
    every earlier in 0..later {
      who.lived(result[earlier].instant) < who.lived(result[later].instant)
    }
  }

  // Whatever is given away was got in the same entry, or in an earlier one.
  claim every page in 0..result.size {
    every leg in result[page].gave {
      any earlier in 0..=page { result[earlier].got.has(leg) }
    }
  }

  entries = in_calendar_order(story, story.legs().filter(leg => leg.holder == who), who)
  proof reversing_reverses_meetings(entries)
  if who == :ada { entries } else { entries.reversed() }
}

fn in_calendar_order(story: Story, legs: [Leg], who: Partner) -> List<Entry> {
  claim meetings_in(result) == story.meetings
  claim every later in 0..result.size {
    every earlier in 0..later { result[earlier].instant < result[later].instant }
  }

  claim every entry in result {
    every leg in entry.gave { legs.has(leg) and leg.to == entry.instant }
  }

  claim every leg in legs {
    any entry in result { entry.instant == leg.from and entry.got.has(leg) }
  }

  var entries = List<Entry>(), met = 0
  for instant in 0..=last_instant {
    invariant 0 <= met <= story.meetings.size and meetings_in(entries) == story.meetings[..met]
    invariant met == story.meetings.size or story.meetings[met].middle() >= instant
    invariant every entry in entries { entry.instant < instant }
    invariant every leg in legs {
      if leg.from < instant {
        any entry in entries { entry.instant == leg.from and entry.got.has(leg) }
      }
    }

    var meeting: Meeting? = none
    if story.meetings.get(met) is some(next) and next.middle() == instant {
      meeting = next
      met += 1
    }

    entry = Entry {
      instant,
      meeting,
      got: legs.filter(leg => leg.from == instant),
      gave: legs.filter(leg => leg.to == instant and leg.ending != :kept),
      could_not_give: broken_promises(story, Handover { giver: who, instant }),
      occasions: occasions_at(story, who, instant),
      errands: errands_at(story, who, instant),
    }

    if not entry.is_blank() { entries.push(entry) }
  }

  entries
}

fn broken_promises(story: Story, handover: Handover) -> List<Keepsake> {
  story.fates.filter(fate => fate.leftovers.empty_handed.has(handover)).map(it => it.gift.keepsake)
}

fn occasions_at(story: Story, who: Partner, instant: Instant) -> List<Gift> {
  arrived = story.fates.filter(fate => fate.has_arrived(story.lines)).map(fate => fate.gift)
  arrived.filter(gift => gift.occasion.who == who and gift.occasion.instant() == instant)
}

fn errands_at(story: Story, who: Partner, instant: Instant) -> List<Errand> {
  story.errands.filter(errand => {
    errand.spot.who == who
      and errand.spot.instant() == instant
      and errand.spot.is_reached(story.lines)
  })
}

// Both diaries list the same meetings, in exactly opposite order.
pub proof fn diaries_mirror(story: Story) {
  claim meetings_in(write_diary(story, :otto)) == meetings_in(write_diary(story, :ada)).reversed()
}

proof fn reversing_reverses_meetings(entries: [Entry]) {
  claim meetings_in(entries.reversed()) == meetings_in(entries).reversed()

  if entries.size > 0 {
    reversing_reverses_meetings(entries[1..])
    prove identical(entries.reversed(), entries[1..].reversed() + [entries[0]])
  }
}
