import json { Json }
import ./calendar { Partner }
import ./gifts { Keepsake }
import ./journey { Handover, are_in_order }
import ./meetings { Meeting, find_meetings }
import ./promises { Promise, came_along, carry, giver_in, set_giver_in }
import ./route { Lines, Route }

must only panic explicitly

// All that the player decides. Everything else is worked out from it.
pub data Plan { lines: Lines, promises: List<Promise<Partner>> = [] }
pub Plan is Json

pub fn Plan.meetings(self) -> List<Meeting> { find_meetings(@lines.ada, @lines.otto) }

pub fn Plan.giver(self, meeting: Meeting, keepsake: Keepsake) -> Partner? {
  claim if result is some(who) {
    any it in @promises {
      it.giver == who and it.keepsake == keepsake and meeting.first <= it.instant <= meeting.last
    }
  } else {
    every it in @promises {
      it.keepsake != keepsake or it.instant < meeting.first or meeting.last < it.instant
    }
  }

  giver_in(@promises, meeting, keepsake)
}

// Says who gives a keepsake at a meeting, or with none, that nobody does.
pub fn Plan.set_giver(edit self, meeting: Meeting, keepsake: Keepsake, giver: Partner?) {
  claim @giver(meeting, keepsake) == giver
  claim @lines == old @lines

  // The choices about other keepsakes, and at other meetings, stay as they were.
  claim every other: Meeting {
    every thing: Keepsake {
      if thing != keepsake or other.last < meeting.first or meeting.last < other.first {
        @giver(other, thing) == (old self).giver(other, thing)
      }
    }
  }

  set_giver_in(edit @promises, meeting, keepsake, giver)
}

pub fn Plan.handovers(self, keepsake: Keepsake) -> List<Handover> {
  // Whatever was promised or saved, keepsakes only change hands where the lines meet.
  claim every handover in result {
    @lines.ada.position(handover.instant) == @lines.otto.position(handover.instant)
  }

  // They're just what the cards show as chosen, each at the middle of its meeting.
  claim every handover: Handover {
    result.has(handover) == any meeting in @meetings() {
      meeting.middle() == handover.instant
        and @giver(meeting, keepsake) == handover.who
        and handover.deed == :gives
    }
  }

  // A keepsake changes hands at most once at a meeting.
  claim are_in_order(result)

  var handovers = List<Handover>()
  for meeting in @meetings() {
    giver = @giver(meeting, keepsake) else continue
    handovers.push(Handover { who: giver, instant: meeting.middle() })
  }

  handovers
}

// The plan with one line replaced. Promises go along with a meeting that has only moved a little,
// and are dropped with one that's gone.
pub fn Plan.redrawn(self, who: Partner, route: Route) -> Plan {
  claim result.lines.of(who) == route and result.lines.of(who.other()) == @lines.of(who.other())

  // Drawing never promises a keepsake on someone's behalf.
  claim every promise in result.promises {
    any it in @promises {
      it.keepsake == promise.keepsake and it.giver == promise.giver
    }
  }

  // No choice is carried far: only to a meeting that overlaps its own, or is within a day of it.
  claim every promise in result.promises {
    came_along(@promises, @meetings(), result.meetings(), promise)
  }

  // A meeting that the new line leaves alone keeps just the choices that it had.
  claim every meeting in @meetings() {
    if result.meetings().has(meeting) {
      every keepsake: Keepsake { result.giver(meeting, keepsake) == @giver(meeting, keepsake) }
    }
  }

  lines = if who == :ada { Lines { ..@lines, ada: route } } else { Lines { ..@lines, otto: route } }
  Plan { promises: carry(@promises, @meetings(), find_meetings(lines.ada, lines.otto)), lines }
}
