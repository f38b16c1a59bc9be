// A visit is kept as a meeting between a partner and the hiding place, whose line is straight.
import json { Json }
import ./calendar { Partner }
import ./journey { Handover }
import ./meetings { Meeting, find_meetings }
import ./route { Lines, Route }
import ./town { Place }

must only panic explicitly

pub data Visit { who: Partner, place: Place, stay: Meeting }

// The two sides of a visit. A leaving is given by the visitor, and a taking by the place.
pub type Side = visitor | place
pub Side is Json

pub fn Visit.handover(self, giver: Side) -> Handover {
  Handover {
    who: @who,
    deed: if giver == :visitor { :leaves(@place) } else { :takes(@place) },
    instant: @stay.middle(),
  }
}

// Every unbroken stay at a place, however short, in the calendar's order.
pub fn find_stays(route: Route, place: Place) -> List<Meeting> {
  find_meetings(route, Route.staying_at(Int(place)))
}

// One partner's visits that have a card, which takes being alone at the middle.
pub fn find_visits(lines: Lines, who: Partner, place: Place) -> List<Visit> {
  find_stays(lines.of(who), place)
    .filter(stay => lines.ada.position(stay.middle()) != lines.otto.position(stay.middle()))
    .map(stay => Visit { who, place, stay })
}
