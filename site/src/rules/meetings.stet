import ./calendar { Instant, Partner, last_instant }
import ./route { Route }

must only panic explicitly

// A stretch of time that the two spend together, from its first instant to its last.
pub data Meeting { first: Instant, last: Instant } where first <= last

// The instant at which keepsakes change hands. It's the same for both, whichever way they live.
pub fn Meeting.middle(self) -> Instant {
  claim @first <= result <= @last
  claim 0 <= (@last - result) - (result - @first) <= 1

  (@first + @last) / 2
}

// The instant at which the meeting begins for one partner, in their own direction of time.
pub fn Meeting.arrival(self, who: Partner) -> Instant {
  claim @includes(result)
  claim every instant in @first..=@last { who.lived(result) <= who.lived(instant) }

  if who == :ada { @first } else { @last }
}

pub fn Meeting.includes(self, instant: Instant) -> Bool { @first <= instant <= @last }

pub fn Meeting.overlaps(self, other: Meeting) -> Bool {
  @first <= other.last and other.first <= @last
}

// Every place where the two lines touch, in the calendar's order.
pub fn find_meetings(ada: Route, otto: Route) -> List<Meeting> {
  claim every instant in 0..=last_instant {
    (ada.position(instant) == otto.position(instant))
      == any meeting in result { meeting.first <= instant <= meeting.last }
  }

  // They have to part before they can meet again.
  claim every later in 0..result.size {
    every earlier in 0..later { result[earlier].last + 1 < result[later].first }
  }

  var meetings = List<Meeting>()
  for instant in 0..=last_instant {
    if ada.position(instant) != otto.position(instant) { continue }
    if meetings.last() is some(latest) and latest.last + 1 == instant {
      meetings[meetings.size - 1] = Meeting { first: latest.first, last: instant }
    } else {
      meetings.push(Meeting { first: instant, last: instant })
    }
  }

  meetings
}

// The lines can't cross unnoticed: to get past each other, the two have to share a position.
pub proof fn nobody_slips_past(one: Route, other: Route, instant: Instant) {
  require instant < last_instant
  require one.position(instant) < other.position(instant)
  claim one.position(instant + 1) <= other.position(instant + 1)
}

pub spec fn are_separate(meetings: [Meeting]) -> Bool {
  every later in 0..meetings.size {
    every earlier in 0..later { meetings[earlier].last < meetings[later].first }
  }
}
