import ./calendar { Instant, Partner, last_instant }
import ./route { Lines, Route }
import ./town { Place }

must only panic explicitly

// Whoever has a keepsake, or wherever it lies.
pub type Holder = ada | otto | hiding_place(Place)

pub fn Holder.new(who: Partner) -> Holder {
  if who == :ada { :ada } else { :otto }
}

// How much of the week this holder has been through. The town's time runs as Ada's does.
pub fn Holder.lived(self, instant: Instant) -> Instant {
  claim if self == :otto { result + instant == last_instant } else { result == instant }

  if self == :otto { last_instant - instant } else { instant }
}

pub fn Holder.route(self, lines: Lines) -> Route {
  match self {
    :ada => lines.ada
    :otto => lines.otto
    :hiding_place(place) => Route.staying_at(Int(place))
  }
}

pub spec fn position_of(holder: Holder, lines: Lines, instant: Instant) -> Int {
  match holder {
    :ada => lines.ada.position(instant)
    :otto => lines.otto.position(instant)
    :hiding_place(place) => 2 * Int(place)
  }
}
