import json { Json }
import ./calendar { Partner }
import ./choices {
  Choice, came_along, carry, carry_goes_by_the_cards, giver_in, is_not_lost, set_giver_in,
  show_the_same,
}
import ./gifts { Keepsake }
import ./holders { position_of }
import ./journey { Handover, are_in_order }
import ./meetings { Meeting, find_meetings }
import ./route { Lines, Route }
import ./town { Place }
import ./visits { Side, Visit, find_stays, find_visits, is_alone }

must only panic explicitly

// All that the player decides. Everything else is worked out from it.
pub data Plan {
  lines: Lines,
  at_meetings: List<Choice<Partner>> = [],
  at_her_visits: List<Choice<Side>> = [],
  at_his_visits: List<Choice<Side>> = [],
}

// A plan with no visits takes no more room for them, since thousands nearly fill the storage.
// People's saves call the choices at meetings "promises".
pub Plan is Json {
  omits_defaults = true
  at_meetings as "promises"
}

pub fn Plan.meetings(self) -> List<Meeting> { find_meetings(@lines.ada, @lines.otto) }

pub fn Plan.giver(self, meeting: Meeting, keepsake: Keepsake) -> Partner? {
  claim if result is some(who) {
    any it in @at_meetings {
      it.giver == who and it.keepsake == keepsake and meeting.first <= it.instant <= meeting.last
    }
  } else {
    every it in @at_meetings {
      it.keepsake != keepsake or it.instant < meeting.first or meeting.last < it.instant
    }
  }

  giver_in(@at_meetings, meeting, keepsake)
}

// Says who gives a keepsake at a meeting, or with none, that nobody does.
pub fn Plan.set_giver(edit self, meeting: Meeting, keepsake: Keepsake, giver: Partner?) {
  claim @giver(meeting, keepsake) == giver
  claim @lines == old @lines
  claim @at_her_visits == old @at_her_visits and @at_his_visits == old @at_his_visits

  // The choices about other keepsakes, and at other meetings, stay as they were.
  claim every other: Meeting {
    every thing: Keepsake {
      if thing != keepsake or other.last < meeting.first or meeting.last < other.first {
        @giver(other, thing) == (old self).giver(other, thing)
      }
    }
  }

  set_giver_in(edit @at_meetings, meeting, keepsake, giver)
}

// The visits that have a card: Ada's, and then Otto's.
pub fn Plan.visits(self, hiding_place: Place?) -> List<Visit> {
  claim every visit in result { hiding_place == visit.place and is_alone(visit, @lines) }
  claim every later in 0..result.size {
    every earlier in 0..later { result[earlier].stay.middle() != result[later].stay.middle() }
  }

  place = hiding_place else return []
  find_visits(@lines, :ada, place) + find_visits(@lines, :otto, place)
}

fn Plan.at_visits_of(self, who: Partner) -> edit List<Choice<Side>> {
  if who == :ada { @at_her_visits } else { @at_his_visits }
}

pub fn Plan.giving_side(self, visit: Visit, keepsake: Keepsake) -> Side? {
  giver_in(@at_visits_of(visit.who), visit.stay, keepsake)
}

// Says whether a keepsake is left or taken at a visit, or with none, that it's neither.
pub fn Plan.set_giving_side(edit self, visit: Visit, keepsake: Keepsake, giver: Side?) {
  claim @giving_side(visit, keepsake) == giver
  claim @lines == old @lines and @at_meetings == old @at_meetings

  // The choices about other keepsakes, and at other visits, stay as they were.
  claim every other: Visit {
    every thing: Keepsake {
      if thing != keepsake or other.who != visit.who or not other.stay.overlaps(visit.stay) {
        @giving_side(other, thing) == (old self).giving_side(other, thing)
      }
    }
  }

  set_giver_in(edit @at_visits_of(visit.who), visit.stay, keepsake, giver)
}

pub fn Plan.handovers(self, keepsake: Keepsake, hiding_place: Place?) -> List<Handover> {
  // Whatever was chosen or saved, keepsakes only change hands where their holders' lines meet.
  claim every handover in result {
    position_of(handover.giver(), @lines, handover.instant)
      == position_of(handover.taker(), @lines, handover.instant)
  }

  // They're just what the cards show as chosen, each at the middle of its meeting or its visit.
  claim every handover: Handover {
    result.has(handover)
      == if handover.deed == :gives {
        any meeting in @meetings() {
          meeting.middle() == handover.instant and @giver(meeting, keepsake) == handover.who
        }
      } else {
        any visit in @visits(hiding_place) {
          @giving_side(visit, keepsake) is some(giver) and visit.handover(giver) == handover
        }
      }
  }

  // A keepsake changes hands at most once at any instant.
  claim are_in_order(result)

  var handovers = List<Handover>()
  for meeting in @meetings() {
    who = @giver(meeting, keepsake) else continue
    handovers.push(Handover { who, instant: meeting.middle() })
  }

  spec given = handovers
  prove every handover: Handover {
    given.has(handover)
      == (handover.deed == :gives and any meeting in @meetings() {
        meeting.middle() == handover.instant and @giver(meeting, keepsake) == handover.who
      })
  }

  visits = @visits(hiding_place)
  for done, visit in visits {
    invariant every it in given { handovers.has(it) }
    invariant every it in handovers {
      given.has(it)
        or (it.deed != :gives and any at in visits {
          @giving_side(at, keepsake) is some(side) and at.handover(side) == it
        })
    }

    invariant every i in 0..done {
      if @giving_side(visits[i], keepsake) is some(side) { handovers.has(visits[i].handover(side)) }
    }

    invariant every it in handovers {
      every i in done..visits.size { it.instant != visits[i].stay.middle() }
    }

    invariant every i, one in handovers {
      every j, other in handovers { i == j or one.instant != other.instant }
    }

    giver = @giving_side(visit, keepsake) else continue
    handovers.push(visit.handover(giver))
  }

  spec unsorted = handovers
  handovers.sort_by(handover => handover.instant)
  prove every handover: Handover { handovers.has(handover) == unsorted.has(handover) }
  handovers
}

// The plan with one line replaced. Choices go along with a meeting or a visit that has only moved
// a little, and are dropped with one that's gone.
pub fn Plan.redrawn(self, who: Partner, route: Route, hiding_place: Place?) -> Plan {
  claim result.lines.of(who) == route and result.lines.of(who.other()) == @lines.of(who.other())

  // No choice is made up, or carried far. Each comes from a meeting that overlaps its new one, or
  // is within a day of it.
  claim every choice in result.at_meetings {
    came_along(@at_meetings, @meetings(), result.meetings(), choice)
  }

  // Nor is one lost while there's a new or changed meeting that near to take it.
  claim every meeting in @meetings() {
    every keepsake: Keepsake {
      is_not_lost(
        @at_meetings,
        result.at_meetings,
        @meetings(),
        result.meetings(),
        meeting,
        keepsake,
      )
    }
  }

  // A meeting that the new line leaves alone keeps just the choices that it had.
  claim every meeting in @meetings() {
    if result.meetings().has(meeting) {
      every keepsake: Keepsake { result.giver(meeting, keepsake) == @giver(meeting, keepsake) }
    }
  }

  // So does a visit that has a card both before and after.
  claim every visit in @visits(hiding_place) {
    if result.visits(hiding_place).has(visit) {
      every keepsake: Keepsake {
        result.giving_side(visit, keepsake) == @giving_side(visit, keepsake)
      }
    }
  }

  lines = if who == :ada {
    Lines { ..copy @lines, ada: route }
  } else {
    Lines { ..copy @lines, otto: route }
  }

  var plan = Plan {
    at_meetings: carry(@at_meetings, @meetings(), find_meetings(lines.ada, lines.otto)),
    lines,
  }

  if hiding_place is some(place) {
    plan.at_her_visits = @carried_among_visits(:ada, place, plan.lines)
    plan.at_his_visits = @carried_among_visits(:otto, place, plan.lines)
  }

  plan
}

// A visit with no card is still paired with what it becomes, so its neighbors' choices don't jump.
fn Plan.carried_among_visits(self, who: Partner, place: Place, lines: Lines) -> List<Choice<Side>> {
  claim every visit in find_visits(@lines, who, place) {
    if find_visits(lines, who, place).has(visit) {
      every keepsake: Keepsake {
        giver_in(result, visit.stay, keepsake) == @giving_side(visit, keepsake)
      }
    }
  }

  shown = on_cards(@at_visits_of(who), find_visits(@lines, who, place))
  carried = carry(shown, find_stays(@lines.of(who), place), find_stays(lines.of(who), place))
  prove every visit in find_visits(@lines, who, place) {
    if find_visits(lines, who, place).has(visit) {
      find_stays(@lines.of(who), place).has(visit.stay)
        and find_stays(lines.of(who), place).has(visit.stay)
        and every keepsake: Keepsake {
          giver_in(carried, visit.stay, keepsake) == giver_in(shown, visit.stay, keepsake)
        }
    }
  }

  on_cards(carried, find_visits(lines, who, place))
}

fn on_cards(choices: [Choice<Side>], visits: [Visit]) -> List<Choice<Side>> {
  claim every visit in visits {
    every keepsake: Keepsake {
      giver_in(result, visit.stay, keepsake) == giver_in(choices, visit.stay, keepsake)
    }
  }

  claim every choice in result {
    any visit in visits { visit.stay.includes(choice.instant) }
  }

  choices.filter(choice => visits.any(visit => visit.stay.includes(choice.instant)))
}

// What a redrawn line does to the choices depends on the cards and the lines alone, and not on the
// order of the clicks, or on anything else that a save holds.
pub proof fn only_the_cards_count(
  one: Plan,
  other: Plan,
  who: Partner,
  route: Route,
  hiding_place: Place?,
) {
  require look_alike(one, other, hiding_place)
  require one.redrawn(who, route, hiding_place) returns _
  require other.redrawn(who, route, hiding_place) returns _
  claim look_alike(
    one.redrawn(who, route, hiding_place),
    other.redrawn(who, route, hiding_place),
    hiding_place,
  )

  spec after = one.redrawn(who, route, hiding_place)
  prove identical(one.lines, other.lines)
  prove identical(after.lines, other.redrawn(who, route, hiding_place).lines)
  carry_goes_by_the_cards(one.at_meetings, other.at_meetings, one.meetings(), after.meetings())
  prove show_the_same(
    after.at_meetings,
    other.redrawn(who, route, hiding_place).at_meetings,
    after.meetings(),
  )
  if hiding_place is some(place) {
    visits_go_by_the_cards(one, other, :ada, place, after.lines)
    visits_go_by_the_cards(one, other, :otto, place, after.lines)
  }
}

proof fn visits_go_by_the_cards(one: Plan, other: Plan, who: Partner, place: Place, lines: Lines) {
  require identical(one.lines, other.lines)
  require every visit in find_visits(one.lines, who, place) {
    every keepsake: Keepsake {
      one.giving_side(visit, keepsake) == other.giving_side(visit, keepsake)
    }
  }

  require one.carried_among_visits(who, place, lines) returns _
  require other.carried_among_visits(who, place, lines) returns _
  claim every visit in find_visits(lines, who, place) {
    every keepsake: Keepsake {
      giver_in(one.carried_among_visits(who, place, lines), visit.stay, keepsake)
        == giver_in(other.carried_among_visits(who, place, lines), visit.stay, keepsake)
    }
  }

  spec visits = find_visits(one.lines, who, place)
  spec stays = find_stays(one.lines.of(who), place)
  spec ones = on_cards(one.at_visits_of(who), visits)
  spec others = on_cards(other.at_visits_of(who), visits)

  // A stay that has no card has no choices in either plan.
  prove every stay in stays {
    every visit in visits { visit.stay == stay or not visit.stay.overlaps(stay) }
  }

  carry_goes_by_the_cards(ones, others, stays, find_stays(lines.of(who), place))
}

spec fn look_alike(one: Plan, other: Plan, hiding_place: Place?) -> Bool {
  one.lines == other.lines and every keepsake: Keepsake {
    (every it in one.meetings() { one.giver(it, keepsake) == other.giver(it, keepsake) })
      and every it in one.visits(hiding_place) {
        one.giving_side(it, keepsake) == other.giving_side(it, keepsake)
      }
  }
}
