// A visit is a partner's unbroken stay at the hiding place.
import json { Json }
import ./calendar { Partner, last_instant }
import ./journey { Handover }
import ./meetings { find_meetings }
import ./route { Lines, Route }
import ./spans { Span }
import ./town { Place }

must only panic explicitly

pub data Visit { who: Partner, place: Place, stay: Span }

// The two sides of a visit. A leaving is given by the visitor, and a taking by the place.
pub type Side = visitor | place
pub Side is Json

pub fn Visit.handover(self, giver: Side) -> Handover {
  Handover {
    who: @who,
    deed: if giver == :visitor { :leaves(@place) } else { :takes(@place) },
    instant: @stay.middle(),
  }
}

// Every unbroken stay at a place, however short, in the calendar's order.
pub fn find_stays(route: Route, place: Place) -> List<Span> {
  claim every instant in 0..=last_instant {
    (route.position(instant) == 2 * Int(place))
      == any stay in result { stay.first <= instant <= stay.last }
  }

  claim every later in 0..result.size {
    every earlier in 0..later { result[earlier].last + 1 < result[later].first }
  }

  // It's as if the partner met someone who never leaves that place.
  find_meetings(route, Route.staying_at(Int(place)))
}

// One partner's visits that have a card, which takes being alone at the middle.
pub fn find_visits(lines: Lines, who: Partner, place: Place) -> List<Visit> {
  claim every visit: Visit {
    result.has(visit)
      == (visit.who == who
        and visit.place == place
        and find_stays(lines.of(who), place).has(visit.stay)
        and is_alone(visit, lines))
  }

  claim every later in 0..result.size {
    every earlier in 0..later { result[earlier].stay.last < result[later].stay.first }
  }

  find_stays(lines.of(who), place)
    .filter(stay => lines.ada.position(stay.middle()) != lines.otto.position(stay.middle()))
    .map(stay => Visit { who, place, stay })
}

// At the visit's middle, its partner is at the hiding place, and the other isn't.
pub spec fn is_alone(visit: Visit, lines: Lines) -> Bool {
  lines.of(visit.who).position(visit.stay.middle()) == 2 * Int(visit.place)
    and lines.of(visit.who.other()).position(visit.stay.middle()) != 2 * Int(visit.place)
}
