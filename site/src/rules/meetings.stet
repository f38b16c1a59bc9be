import ./calendar { Instant, last_instant }
import ./route { Route }
import ./spans { Span }

must only panic explicitly

// A span that the two spend together.
pub type Meeting = Span

// Every place where the two lines touch, in the calendar's order.
pub fn find_meetings(ada: Route, otto: Route) -> List<Meeting> {
  claim every instant in 0..=last_instant {
    (ada.position(instant) == otto.position(instant))
      == any meeting in result { meeting.first <= instant <= meeting.last }
  }

  // They have to part before they can meet again.
  claim every later in 0..result.size {
    every earlier in 0..later { result[earlier].last + 1 < result[later].first }
  }

  var meetings = List<Meeting>()
  for instant in 0..=last_instant {
    if ada.position(instant) != otto.position(instant) { continue }
    if meetings.last() is some(latest) and latest.last + 1 == instant {
      meetings[meetings.size - 1] = Meeting { first: latest.first, last: instant }
    } else {
      meetings.push(Meeting { first: instant, last: instant })
    }
  }

  meetings
}

// The lines can't cross unnoticed: to get past each other, the two have to share a position.
pub proof fn nobody_slips_past(one: Route, other: Route, instant: Instant) {
  require instant < last_instant
  require one.position(instant) < other.position(instant)
  claim one.position(instant + 1) <= other.position(instant + 1)
}
