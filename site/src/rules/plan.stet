import json { Json }
import ./calendar { Instant, Partner }
import ./gifts { Keepsake }
import ./journey { Handover, are_in_order }
import ./meetings { Meeting, find_meetings }
import ./moves { find_moves, is_near, successor }
import ./route { Lines, Route }

must only panic explicitly

// At the meeting that includes `instant`, `giver` means to hand over `keepsake`.
pub data Promise { keepsake: Keepsake, giver: Partner, instant: Instant }
pub Promise is Json

// All that the player decides. Everything else is worked out from it.
pub data Plan { lines: Lines, promises: List<Promise> = [] }
pub Plan is Json

pub fn Plan.meetings(self) -> List<Meeting> { find_meetings(@lines.ada, @lines.otto) }

fn Promise.is_about(self, meeting: Meeting, keepsake: Keepsake) -> Bool {
  @keepsake == keepsake and meeting.includes(@instant)
}

pub fn Plan.giver(self, meeting: Meeting, keepsake: Keepsake) -> Partner? {
  claim if result is some(who) {
    any it in @promises {
      it.giver == who and it.keepsake == keepsake and meeting.first <= it.instant <= meeting.last
    }
  } else {
    every it in @promises {
      it.keepsake != keepsake or it.instant < meeting.first or meeting.last < it.instant
    }
  }

  @promises.first_where(promise => promise.is_about(meeting, keepsake))?.giver
}

// Says who gives a keepsake at a meeting, or with none, that nobody does.
pub fn Plan.set_giver(edit self, meeting: Meeting, keepsake: Keepsake, giver: Partner?) {
  claim @giver(meeting, keepsake) == giver
  claim @lines == old @lines

  // The choices about other keepsakes, and at other meetings, stay as they were.
  claim every other: Meeting {
    every thing: Keepsake {
      if thing != keepsake or other.last < meeting.first or meeting.last < other.first {
        @giver(other, thing) == (old self).giver(other, thing)
      }
    }
  }

  @promises.retain(promise => not promise.is_about(meeting, keepsake))
  if giver is some(who) {
    @promises.push(Promise { keepsake, giver: who, instant: meeting.middle() })
  }
}

pub fn Plan.handovers(self, keepsake: Keepsake) -> List<Handover> {
  // Whatever was promised or saved, keepsakes only change hands where the lines meet.
  claim every handover in result {
    @lines.ada.position(handover.instant) == @lines.otto.position(handover.instant)
  }

  // They're just what the cards show as chosen, each at the middle of its meeting.
  claim every handover: Handover {
    result.has(handover) == any meeting in @meetings() {
      meeting.middle() == handover.instant
        and @giver(meeting, keepsake) == handover.who
        and handover.deed == :gives
    }
  }

  // A keepsake changes hands at most once at a meeting.
  claim are_in_order(result)

  var handovers = List<Handover>()
  for meeting in @meetings() {
    giver = @giver(meeting, keepsake) else continue
    handovers.push(Handover { who: giver, instant: meeting.middle() })
  }

  handovers
}

// The plan with one line replaced. Promises go along with a meeting that has only moved a little,
// and are dropped with one that's gone.
pub fn Plan.redrawn(self, who: Partner, route: Route) -> Plan {
  claim result.lines.of(who) == route and result.lines.of(who.other()) == @lines.of(who.other())

  // Drawing never promises a keepsake on someone's behalf.
  claim every promise in result.promises {
    any it in @promises {
      it.keepsake == promise.keepsake and it.giver == promise.giver
    }
  }

  // No choice is carried far: only to a meeting that overlaps its own, or is within a day of it.
  claim every promise in result.promises { came_along(self, result.meetings(), promise) }

  // A meeting that the new line leaves alone keeps just the choices that it had.
  claim every meeting in @meetings() {
    if result.meetings().has(meeting) {
      every keepsake: Keepsake { result.giver(meeting, keepsake) == @giver(meeting, keepsake) }
    }
  }

  var plan = Plan {
    lines: if who == :ada {
      Lines { ..@lines, ada: route }
    } else {
      Lines { ..@lines, otto: route }
    },
  }

  earlier = @meetings()
  later = plan.meetings()
  moves = find_moves(earlier, later)
  for done, promise in @promises {
    invariant every carried in plan.promises { came_along(self, later, carried) }
    invariant every kept in earlier {
      every keepsake: Keepsake {
        if later.has(kept) {
          plan.giver(kept, keepsake)
            == if @promises[..done].any(it => it.is_about(kept, keepsake)) {
              @giver(kept, keepsake)
            } else {
              none
            }
        }
      }
    }

    meeting = earlier.first_where(it => it.includes(promise.instant)) else continue
    own_move = moves.first_where(move => move.from == meeting)
    moved = own_move?.to else successor(meeting, earlier, later) else continue

    // Of meetings that merge, the one that's paired with the result has the last word. A save that
    // was edited by hand may promise one keepsake twice, so go by what the cards show.
    paired = moves.first_where(move => move.to == moved)?.from else meeting
    giver = @giver(paired, promise.keepsake) else @giver(meeting, promise.keepsake)

    // A meeting that's left alone takes its own promises, and nobody else's.
    prove if later.has(meeting) { moved == meeting and paired == meeting }
    prove every kept in earlier {
      if later.has(kept) and kept != meeting {
        not kept.overlaps(moved) and not kept.includes(promise.instant)
      }
    }

    prove earlier.has(meeting) and later.has(moved) and is_near(meeting, moved)

    spec before = plan
    plan.set_giver(moved, promise.keepsake, giver)
    prove every kept in earlier {
      every keepsake: Keepsake {
        if later.has(kept) and not promise.is_about(kept, keepsake) {
          plan.giver(kept, keepsake) == before.giver(kept, keepsake)
        }
      }
    }
  }

  plan
}

spec fn came_along(before: Plan, later: [Meeting], promise: Promise) -> Bool {
  any from in before.meetings() {
    before.giver(from, promise.keepsake) == promise.giver
      and any to in later { to.middle() == promise.instant and is_near(from, to) }
  }
}
