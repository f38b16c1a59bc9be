import json { Json }
import ./calendar { Partner }
import ./choices {
  Choice, came_along, carry, carry_goes_by_the_cards, giver_in, is_not_lost, set_giver_in,
  show_the_same,
}
import ./gifts { Keepsake }
import ./holders { position_of }
import ./journey { Handover, are_in_order }
import ./meetings { Meeting, find_meetings }
import ./route { Lines, Route }
import ./spans { Span }
import ./town { Place }
import ./visits { Side, Visit, find_stays, find_visits, is_alone }

part plan/cards, plan/redrawing, plan/redrawing_proofs

must only panic explicitly

// All that the player decides. Everything else is worked out from it.
pub data Plan {
  lines: Lines,
  at_meetings: List<Choice<Partner>> = [],
  at_her_visits: List<Choice<Side>> = [],
  at_his_visits: List<Choice<Side>> = [],
}

// A plan with no visits takes no more room for them, since thousands nearly fill the storage.
// People's saves call the choices at meetings "promises".
pub Plan is Json {
  omits_defaults = true
  at_meetings as "promises"
}

pub fn Plan.meetings(self) -> List<Meeting> { find_meetings(@lines.ada, @lines.otto) }

// The visits that have a card: Ada's, and then Otto's.
pub fn Plan.visits(self, hiding_place: Place?) -> List<Visit> {
  claim every visit in result { hiding_place == visit.place and is_alone(visit, @lines) }
  claim every later in 0..result.size {
    every earlier in 0..later { result[earlier].stay.middle() != result[later].stay.middle() }
  }

  place = hiding_place else return []
  find_visits(@lines, :ada, place) + find_visits(@lines, :otto, place)
}

pub fn Plan.handovers(self, keepsake: Keepsake, hiding_place: Place?) -> List<Handover> {
  // Whatever was chosen or saved, keepsakes only change hands where their holders' lines meet.
  claim every handover in result {
    position_of(handover.giver(), @lines, handover.instant)
      == position_of(handover.taker(), @lines, handover.instant)
  }

  // They're just what the cards show as chosen, each at the middle of its meeting or its visit.
  claim every handover: Handover {
    result.has(handover)
      == if handover.deed == :gives {
        any meeting in @meetings() {
          meeting.middle() == handover.instant and @giver(meeting, keepsake) == handover.who
        }
      } else {
        any visit in @visits(hiding_place) {
          @giving_side(visit, keepsake) is some(giver) and visit.handover(giver) == handover
        }
      }
  }

  // A keepsake changes hands at most once at any instant.
  claim are_in_order(result)

  var handovers = List<Handover>()
  for meeting in @meetings() {
    who = @giver(meeting, keepsake) else continue
    handovers.push(Handover { who, instant: meeting.middle() })
  }

  spec given = handovers
  prove every handover: Handover {
    given.has(handover)
      == (handover.deed == :gives and any meeting in @meetings() {
        meeting.middle() == handover.instant and @giver(meeting, keepsake) == handover.who
      })
  }

  visits = @visits(hiding_place)
  for done, visit in visits {
    invariant every it in given { handovers.has(it) }
    invariant every it in handovers {
      given.has(it)
        or (it.deed != :gives and any at in visits {
          @giving_side(at, keepsake) is some(side) and at.handover(side) == it
        })
    }

    invariant every i in 0..done {
      if @giving_side(visits[i], keepsake) is some(side) { handovers.has(visits[i].handover(side)) }
    }

    invariant every it in handovers {
      every i in done..visits.size { it.instant != visits[i].stay.middle() }
    }

    invariant every i, one in handovers {
      every j, other in handovers { i == j or one.instant != other.instant }
    }

    giver = @giving_side(visit, keepsake) else continue
    handovers.push(visit.handover(giver))
  }

  spec unsorted = handovers
  handovers.sort_by(handover => handover.instant)
  prove every handover: Handover { handovers.has(handover) == unsorted.has(handover) }
  handovers
}
