import json { Json }
import ./calendar { Instant, Partner, instants_a_day }
import ./gifts { Keepsake }
import ./journey { Handover }
import ./meetings { Meeting, find_meetings }
import ./route { Lines, Route }

must only panic explicitly

// At the meeting that includes `instant`, `giver` means to hand over `keepsake`.
pub data Promise { keepsake: Keepsake, giver: Partner, instant: Instant }
pub Promise is Json

// All that the player decides. Everything else is worked out from it.
pub data Plan { lines: Lines, promises: List<Promise> = [] }
pub Plan is Json

pub fn Plan.meetings(self) -> List<Meeting> { find_meetings(@lines.ada, @lines.otto) }

fn Promise.is_about(self, meeting: Meeting, keepsake: Keepsake) -> Bool {
  @keepsake == keepsake and meeting.includes(@instant)
}

pub fn Plan.giver(self, meeting: Meeting, keepsake: Keepsake) -> Partner? {
  @promises.first_where(promise => promise.is_about(meeting, keepsake))?.giver
}

// Says who gives a keepsake at a meeting, or with none, that nobody does.
pub fn Plan.set_giver(edit self, meeting: Meeting, keepsake: Keepsake, giver: Partner?) {
  claim @giver(meeting, keepsake) == giver
  claim @lines == old @lines

  @promises.retain(promise => not promise.is_about(meeting, keepsake))
  if giver is some(who) {
    @promises.push(Promise { keepsake, giver: who, instant: meeting.middle() })
  }
}

pub fn Plan.handovers(self, keepsake: Keepsake) -> List<Handover> {
  // Whatever was promised or saved, keepsakes only change hands where the lines meet.
  claim every handover in result {
    @lines.ada.position(handover.instant) == @lines.otto.position(handover.instant)
  }

  var handovers = List<Handover>()
  for meeting in @meetings() {
    giver = @giver(meeting, keepsake) else continue
    handovers.push(Handover { giver, instant: meeting.middle() })
  }

  handovers
}

// The plan with one line replaced. Promises go along with a meeting that has only moved a little,
// and are dropped with one that's gone.
pub fn Plan.redrawn(self, who: Partner, route: Route) -> Plan {
  var plan = Plan {
    lines: if who == :ada {
      Lines { ..@lines, ada: route }
    } else {
      Lines { ..@lines, otto: route }
    },
  }

  earlier = @meetings()
  later = plan.meetings()
  for promise in @promises {
    meeting = earlier.first_where(it => it.includes(promise.instant)) else continue
    moved = successor(meeting, earlier, later) else continue
    plan.set_giver(moved, promise.keepsake, promise.giver)
  }

  plan
}

// What a meeting has turned into: one that overlaps it, or else a new one within a day of it.
fn successor(meeting: Meeting, earlier: [Meeting], later: [Meeting]) -> Meeting? {
  candidates = later.filter(other => {
    is_new = not earlier.any(it => it.overlaps(other))
    other.overlaps(meeting) or (is_new and distance(other, meeting) <= instants_a_day)
  })

  candidates.min_by(other => (not other.overlaps(meeting), distance(other, meeting)))
}

fn distance(one: Meeting, other: Meeting) -> Int { (one.middle() - other.middle()).abs() }
