// The proof that the order of the clicks never counts in a redrawing.
part of plan

// What a redrawn line does to the choices depends on the cards and the lines alone, and not on the
// order of the clicks, or on anything else that a save holds.
pub proof fn only_the_cards_count(
  one: Plan,
  other: Plan,
  who: Partner,
  route: Route,
  hiding_place: Place?,
) {
  require look_alike(one, other, hiding_place)
  require one.redrawn(who, route, hiding_place) returns _
  require other.redrawn(who, route, hiding_place) returns _
  claim look_alike(
    one.redrawn(who, route, hiding_place),
    other.redrawn(who, route, hiding_place),
    hiding_place,
  )

  spec after = one.redrawn(who, route, hiding_place)
  prove identical(one.lines, other.lines)
  prove identical(after.lines, other.redrawn(who, route, hiding_place).lines)
  carry_goes_by_the_cards(one.at_meetings, other.at_meetings, one.meetings(), after.meetings())
  prove show_the_same(
    after.at_meetings,
    other.redrawn(who, route, hiding_place).at_meetings,
    after.meetings(),
  )
  if hiding_place is some(place) {
    visits_go_by_the_cards(one, other, :ada, place, after.lines)
    visits_go_by_the_cards(one, other, :otto, place, after.lines)
  }
}

proof fn visits_go_by_the_cards(one: Plan, other: Plan, who: Partner, place: Place, lines: Lines) {
  require identical(one.lines, other.lines)
  require every visit in find_visits(one.lines, who, place) {
    every keepsake: Keepsake {
      one.giving_side(visit, keepsake) == other.giving_side(visit, keepsake)
    }
  }

  require one.carried_among_visits(who, place, lines) returns _
  require other.carried_among_visits(who, place, lines) returns _
  claim every visit in find_visits(lines, who, place) {
    every keepsake: Keepsake {
      giver_in(one.carried_among_visits(who, place, lines), visit.stay, keepsake)
        == giver_in(other.carried_among_visits(who, place, lines), visit.stay, keepsake)
    }
  }

  spec visits = find_visits(one.lines, who, place)
  spec stays = find_stays(one.lines.of(who), place)
  spec ones = on_cards(one.at_visits_of(who), visits)
  spec others = on_cards(other.at_visits_of(who), visits)

  // A stay that has no card has no choices in either plan.
  prove every stay in stays {
    every visit in visits { visit.stay == stay or not visit.stay.overlaps(stay) }
  }

  carry_goes_by_the_cards(ones, others, stays, find_stays(lines.of(who), place))
}

spec fn look_alike(one: Plan, other: Plan, hiding_place: Place?) -> Bool {
  one.lines == other.lines and every keepsake: Keepsake {
    (every it in one.meetings() { one.giver(it, keepsake) == other.giver(it, keepsake) })
      and every it in one.visits(hiding_place) {
        one.giving_side(it, keepsake) == other.giving_side(it, keepsake)
      }
  }
}
