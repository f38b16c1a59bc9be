import ./calendar { Instant, Partner, last_instant }
import ./dates { date_given, date_got, date_tried }
import ./gifts { Errand, Gift, Keepsake }
import ./holders { Holder }
import ./journey { Deed, Leg }
import ./meetings { Meeting }
import ./story { Story }

must only panic explicitly

// Something that a partner meant to do, and couldn't.
pub data Attempt { deed: Deed, keepsake: Keepsake }

// All that one diary tells at one instant. Taking counts as getting, and leaving as giving.
pub data Entry {
  instant: Instant,
  meeting: Meeting?,
  got: List<Leg>,
  gave: List<Leg>,
  could_not: List<Attempt>,
  occasions: List<Gift>,
  errands: List<Errand>,
}

// What one sentence of a diary tells.
pub type Event =
  | met(Meeting)
  | got(Leg)
  | gave(Leg)
  | could_not(Attempt)
  | brought(Gift)
  | ran(Errand)

pub fn Event.meeting(self) -> Meeting? {
  if self is :met(meeting) { meeting } else { none }
}

pub fn Event.is_paradox(self) -> Bool { self is :got(leg) | :gave(leg) and leg.is_paradox() }

// The entry's events, in the order that they're told. An occasion comes before the handovers, since
// its gift has to be in hand, and is used up there.
pub fn Entry.events(self) -> List<Event> {
  claim result.filter_map(event => event.meeting())
    == if @meeting is some(meeting) { [meeting] } else { [] }
  claim every event: Event {
    result.has(event) == match event {
      :met(meeting) => @meeting == meeting
      :got(leg) => @got.has(leg)
      :gave(leg) => @gave.has(leg) and leg.is_handed_over()
      :could_not(attempt) => @could_not.has(attempt)
      :brought(gift) => @occasions.has(gift)
      :ran(errand) => @errands.has(errand)
    }
  }

  // All that was got is told before anything is given away.
  claim every at, event in result {
    if event is :gave(_) {
      every leg in @got { result[..at].has(:got(leg)) }
    }
  }

  met: List<Event> = if @meeting is some(meeting) { [:met(meeting)] } else { [] }
  met
    + @got.map(leg => Event.got(leg))
    + @occasions.map(gift => Event.brought(gift))
    + @gave.filter(leg => leg.is_handed_over()).map(leg => Event.gave(leg))
    + @could_not.map(attempt => Event.could_not(attempt))
    + @errands.map(errand => Event.ran(errand))
}

fn Entry.is_blank(self) -> Bool {
  @meeting is none
    and @got.is_empty()
    and @gave.is_empty()
    and @could_not.is_empty()
    and @occasions.is_empty()
    and @errands.is_empty()
}

pub fn meetings_in(entries: [Entry]) -> List<Meeting> { entries.filter_map(entry => entry.meeting) }

// One partner's week, in the order that they lived it.
pub fn write_diary(story: Story, who: Partner) -> List<Entry> {
  claim meetings_in(result) == if who == :ada { story.meetings } else { story.meetings.reversed() }
  claim every later in 0..result.size {
    every earlier in 0..later {
      who.lived(result[earlier].instant) < who.lived(result[later].instant)
    }
  }

  claim every entry in result {
    if entry.meeting is some(it) { it.arrival(who) == entry.instant }
  }

  // Whatever is given away was got in the same entry, or in an earlier one.
  claim every page in 0..result.size {
    every leg in result[page].gave {
      any earlier in 0..=page { result[earlier].got.has(leg) }
    }
  }

  // It has its owner's legs, each at the dates of its beginning and its end, and no others.
  claim every entry in result {
    (every leg in entry.got {
      story.legs().has(leg)
        and leg.holder == Holder(who)
        and date_got(story, who, leg) == entry.instant
    })
      and every leg in entry.gave {
        story.legs().has(leg)
          and leg.holder == Holder(who)
          and date_given(story, who, leg) == entry.instant
      }
  }

  claim every leg in story.legs() {
    if leg.holder == Holder(who) {
      has_start(result, leg, date_got(story, who, leg))
        and has_end(result, leg, date_given(story, who, leg))
    }
  }

  entries = in_calendar_order(story, story.legs().filter(leg => leg.holder == Holder(who)), who)
  proof reversing_reverses_meetings(entries)
  spec by_the_calendar = entries
  diary = if who == :ada { entries } else { entries.reversed() }
  prove every entry in diary { by_the_calendar.has(entry) }
  prove every later in 0..diary.size {
    every earlier in 0..later {
      who.lived(diary[earlier].instant) < who.lived(diary[later].instant)
    }
  }

  // A leg's beginning is dated no later than its end, so the order of the entries does the rest.
  prove every entry in diary {
    every leg in entry.gave {
      has_start(diary, leg, date_got(story, who, leg))
        and who.lived(date_got(story, who, leg)) <= who.lived(entry.instant)
    }
  }

  diary
}

fn in_calendar_order(story: Story, legs: [Leg], who: Partner) -> List<Entry> {
  claim meetings_in(result) == story.meetings
  claim every entry in result {
    if entry.meeting is some(it) { it.arrival(who) == entry.instant }
  }

  claim every later in 0..result.size {
    every earlier in 0..later { result[earlier].instant < result[later].instant }
  }

  claim every entry in result {
    (every leg in entry.got { legs.has(leg) and date_got(story, who, leg) == entry.instant })
      and every leg in entry.gave {
        legs.has(leg) and date_given(story, who, leg) == entry.instant
      }
  }

  claim every leg in legs {
    has_start(result, leg, date_got(story, who, leg))
      and has_end(result, leg, date_given(story, who, leg))
  }

  var entries = List<Entry>(), met = 0
  for instant in 0..=last_instant {
    invariant 0 <= met <= story.meetings.size and meetings_in(entries) == story.meetings[..met]
    invariant met == story.meetings.size or story.meetings[met].arrival(who) >= instant
    invariant every entry in entries { entry.instant < instant }
    invariant every leg in legs {
      (if date_got(story, who, leg) < instant {
        has_start(entries, leg, date_got(story, who, leg))
      })
        and (if date_given(story, who, leg) < instant {
          has_end(entries, leg, date_given(story, who, leg))
        })
    }

    var meeting: Meeting? = none
    if story.meetings.get(met) is some(next) and next.arrival(who) == instant {
      meeting = next
      met += 1
    }

    entry = Entry {
      instant,
      meeting,
      got: legs.filter(leg => date_got(story, who, leg) == instant),
      gave: legs.filter(leg => date_given(story, who, leg) == instant and leg.ending != :kept),
      could_not: attempts_at(story, who, instant),
      occasions: occasions_at(story, who, instant),
      errands: errands_at(story, who, instant),
    }

    if not entry.is_blank() { entries.push(entry) }
  }

  entries
}

fn attempts_at(story: Story, who: Partner, instant: Instant) -> List<Attempt> {
  story.fates.flat_map(fate => {
    fate.leftovers.empty_handed
      .filter(handover => handover.who == who and date_tried(story, fate, handover) == instant)
      .map(handover => Attempt { deed: handover.deed, keepsake: fate.gift.keepsake })
  })
}

fn occasions_at(story: Story, who: Partner, instant: Instant) -> List<Gift> {
  arrived = story.fates.filter(fate => fate.has_arrived(story.lines)).map(fate => fate.gift)
  arrived.filter(gift => gift.occasion.who == who and gift.occasion.instant() == instant)
}

fn errands_at(story: Story, who: Partner, instant: Instant) -> List<Errand> {
  story.errands.filter(errand => {
    errand.spot.who == who
      and errand.spot.instant() == instant
      and errand.spot.is_reached(story.lines)
  })
}

proof fn reversing_reverses_meetings(entries: [Entry]) {
  claim meetings_in(entries.reversed()) == meetings_in(entries).reversed()

  if entries.size > 0 {
    reversing_reverses_meetings(entries[1..])
    prove identical(entries.reversed(), entries[1..].reversed() + [entries[0]])
  }
}

spec fn has_start(entries: [Entry], leg: Leg, date: Instant) -> Bool {
  any entry in entries { entry.instant == date and entry.got.has(leg) }
}

spec fn has_end(entries: [Entry], leg: Leg, date: Instant) -> Bool {
  leg.ending == :kept or any entry in entries { entry.instant == date and entry.gave.has(leg) }
}
