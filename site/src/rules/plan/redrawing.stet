// What becomes of a plan's choices when one of its lines is redrawn.
part of plan

// The plan with one line replaced. Choices go along with a meeting or a visit that has only moved
// a little, and are dropped with one that's gone.
pub fn Plan.redrawn(self, who: Partner, route: Route, hiding_place: Place?) -> Plan {
  claim result.lines.of(who) == route and result.lines.of(who.other()) == @lines.of(who.other())

  // No choice is made up, or carried far. Each comes from a meeting that overlaps its new one, or
  // is within a day of it.
  claim every choice in result.at_meetings {
    came_along(@at_meetings, @meetings(), result.meetings(), choice)
  }

  // Nor is one lost while there's a new or changed meeting that near to take it.
  claim every meeting in @meetings() {
    every keepsake: Keepsake {
      is_not_lost(
        @at_meetings,
        result.at_meetings,
        @meetings(),
        result.meetings(),
        meeting,
        keepsake,
      )
    }
  }

  // A meeting that the new line leaves alone keeps just the choices that it had.
  claim every meeting in @meetings() {
    if result.meetings().has(meeting) {
      every keepsake: Keepsake { result.giver(meeting, keepsake) == @giver(meeting, keepsake) }
    }
  }

  // So does a visit that has a card both before and after.
  claim every visit in @visits(hiding_place) {
    if result.visits(hiding_place).has(visit) {
      every keepsake: Keepsake {
        result.giving_side(visit, keepsake) == @giving_side(visit, keepsake)
      }
    }
  }

  lines = if who == :ada {
    Lines { ..copy @lines, ada: route }
  } else {
    Lines { ..copy @lines, otto: route }
  }

  var plan = Plan {
    at_meetings: carry(@at_meetings, @meetings(), find_meetings(lines.ada, lines.otto)),
    lines,
  }

  if hiding_place is some(place) {
    plan.at_her_visits = @carried_among_visits(:ada, place, plan.lines)
    plan.at_his_visits = @carried_among_visits(:otto, place, plan.lines)
  }

  plan
}

// A visit with no card is still paired with what it becomes, so its neighbors' choices don't jump.
fn Plan.carried_among_visits(self, who: Partner, place: Place, lines: Lines) -> List<Choice<Side>> {
  claim every visit in find_visits(@lines, who, place) {
    if find_visits(lines, who, place).has(visit) {
      every keepsake: Keepsake {
        giver_in(result, visit.stay, keepsake) == @giving_side(visit, keepsake)
      }
    }
  }

  shown = on_cards(@at_visits_of(who), find_visits(@lines, who, place))
  carried = carry(shown, find_stays(@lines.of(who), place), find_stays(lines.of(who), place))
  prove every visit in find_visits(@lines, who, place) {
    if find_visits(lines, who, place).has(visit) {
      find_stays(@lines.of(who), place).has(visit.stay)
        and find_stays(lines.of(who), place).has(visit.stay)
        and every keepsake: Keepsake {
          giver_in(carried, visit.stay, keepsake) == giver_in(shown, visit.stay, keepsake)
        }
    }
  }

  on_cards(carried, find_visits(lines, who, place))
}

fn on_cards(choices: [Choice<Side>], visits: [Visit]) -> List<Choice<Side>> {
  claim every visit in visits {
    every keepsake: Keepsake {
      giver_in(result, visit.stay, keepsake) == giver_in(choices, visit.stay, keepsake)
    }
  }

  claim every choice in result {
    any visit in visits { visit.stay.includes(choice.instant) }
  }

  choices.filter(choice => visits.any(visit => visit.stay.includes(choice.instant)))
}
