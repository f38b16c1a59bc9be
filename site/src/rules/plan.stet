import json { Json }
import ./calendar { Partner }
import ./gifts { Keepsake }
import ./journey { Handover, are_in_order }
import ./meetings { Meeting, find_meetings }
import ./promises { Promise, came_along, carry, giver_in, set_giver_in }
import ./route { Lines, Route }
import ./town { Place }
import ./visits { Side, Visit, find_stays, find_visits }

must only panic explicitly

// All that the player decides. Everything else is worked out from it.
pub data Plan {
  lines: Lines,
  promises: List<Promise<Partner>> = [],
  at_her_visits: List<Promise<Side>> = [],
  at_his_visits: List<Promise<Side>> = [],
}

// A plan with no visits takes no more room for them, since thousands nearly fill the storage.
pub Plan is Json { omits_defaults = true }

pub fn Plan.meetings(self) -> List<Meeting> { find_meetings(@lines.ada, @lines.otto) }

pub fn Plan.giver(self, meeting: Meeting, keepsake: Keepsake) -> Partner? {
  claim if result is some(who) {
    any it in @promises {
      it.giver == who and it.keepsake == keepsake and meeting.first <= it.instant <= meeting.last
    }
  } else {
    every it in @promises {
      it.keepsake != keepsake or it.instant < meeting.first or meeting.last < it.instant
    }
  }

  giver_in(@promises, meeting, keepsake)
}

// Says who gives a keepsake at a meeting, or with none, that nobody does.
pub fn Plan.set_giver(edit self, meeting: Meeting, keepsake: Keepsake, giver: Partner?) {
  claim @giver(meeting, keepsake) == giver
  claim @lines == old @lines

  // The choices about other keepsakes, and at other meetings, stay as they were.
  claim every other: Meeting {
    every thing: Keepsake {
      if thing != keepsake or other.last < meeting.first or meeting.last < other.first {
        @giver(other, thing) == (old self).giver(other, thing)
      }
    }
  }

  set_giver_in(edit @promises, meeting, keepsake, giver)
}

// The visits that have a card: Ada's, and then Otto's.
pub fn Plan.visits(self, hiding_place: Place?) -> List<Visit> {
  place = hiding_place else return []
  find_visits(@lines, :ada, place) + find_visits(@lines, :otto, place)
}

fn Plan.at_visits_of(self, who: Partner) -> edit List<Promise<Side>> {
  if who == :ada { @at_her_visits } else { @at_his_visits }
}

pub fn Plan.giving_side(self, visit: Visit, keepsake: Keepsake) -> Side? {
  giver_in(@at_visits_of(visit.who), visit.stay, keepsake)
}

// Says whether a keepsake is left or taken at a visit, or with none, that it's neither.
pub fn Plan.set_giving_side(edit self, visit: Visit, keepsake: Keepsake, giver: Side?) {
  set_giver_in(edit @at_visits_of(visit.who), visit.stay, keepsake, giver)
}

pub fn Plan.handovers(self, keepsake: Keepsake, hiding_place: Place? = none) -> List<Handover> {
  // Whatever was promised or saved, keepsakes only change hands where their holders' lines meet.
  claim every handover in result {
    handover.giver().route(@lines).position(handover.instant)
      == handover.taker().route(@lines).position(handover.instant)
  }

  // They're just what the cards show as chosen, each at the middle of its meeting or its visit.
  claim every handover: Handover {
    result.has(handover)
      == if handover.deed == :gives {
        any meeting in @meetings() {
          meeting.middle() == handover.instant and @giver(meeting, keepsake) == handover.who
        }
      } else {
        any visit in @visits(hiding_place) {
          @giving_side(visit, keepsake) is some(giver) and visit.handover(giver) == handover
        }
      }
  }

  // A keepsake changes hands at most once at any instant.
  claim are_in_order(result)

  var handovers = List<Handover>()
  for meeting in @meetings() {
    who = @giver(meeting, keepsake) else continue
    handovers.push(Handover { who, instant: meeting.middle() })
  }

  for visit in @visits(hiding_place) {
    giver = @giving_side(visit, keepsake) else continue
    handovers.push(visit.handover(giver))
  }

  handovers.sort_by(handover => handover.instant)
  handovers
}

// The plan with one line replaced. Promises go along with a meeting or a visit that has only moved
// a little, and are dropped with one that's gone.
pub fn Plan.redrawn(self, who: Partner, route: Route, hiding_place: Place? = none) -> Plan {
  claim result.lines.of(who) == route and result.lines.of(who.other()) == @lines.of(who.other())

  // Drawing never promises a keepsake on someone's behalf.
  claim every promise in result.promises {
    any it in @promises {
      it.keepsake == promise.keepsake and it.giver == promise.giver
    }
  }

  // No choice is carried far: only to a meeting that overlaps its own, or is within a day of it.
  claim every promise in result.promises {
    came_along(@promises, @meetings(), result.meetings(), promise)
  }

  // A meeting that the new line leaves alone keeps just the choices that it had.
  claim every meeting in @meetings() {
    if result.meetings().has(meeting) {
      every keepsake: Keepsake { result.giver(meeting, keepsake) == @giver(meeting, keepsake) }
    }
  }

  lines = if who == :ada {
    Lines { ..copy @lines, ada: route }
  } else {
    Lines { ..copy @lines, otto: route }
  }

  var plan = Plan {
    promises: carry(@promises, @meetings(), find_meetings(lines.ada, lines.otto)),
    lines,
  }

  if hiding_place is some(place) {
    plan.at_her_visits = @carried_among_visits(:ada, place, plan.lines)
    plan.at_his_visits = @carried_among_visits(:otto, place, plan.lines)
  }

  plan
}

// A visit with no card is still paired with what it becomes, so its neighbors' choices don't jump.
fn Plan.carried_among_visits(
  self,
  who: Partner,
  place: Place,
  lines: Lines,
) -> List<Promise<Side>> {
  shown = on_cards(@at_visits_of(who), find_visits(@lines, who, place))
  carried = carry(shown, find_stays(@lines.of(who), place), find_stays(lines.of(who), place))
  on_cards(carried, find_visits(lines, who, place))
}

fn on_cards(promises: [Promise<Side>], visits: [Visit]) -> List<Promise<Side>> {
  promises.filter(promise => visits.any(visit => visit.stay.includes(promise.instant)))
}
