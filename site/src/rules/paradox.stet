import ./calendar { Instant }
import ./gifts { Keepsake }
import ./journey { Handover, Leg, are_in_order, next_handover }

must only panic explicitly

// Otto gives Ada a keepsake at `first`, she carries it forward and gives it to him at `last`, and
// he carries it back to `first`. Each got it before giving it, and yet it came from nowhere.
pub data Circle { first: Instant, last: Instant } where first <= last

pub fn Circle.legs(self, keepsake: Keepsake) -> List<Leg> {
  forward = Leg {
    keepsake,
    holder: :ada,
    from: @first,
    to: @last,
    source: :nowhere,
    ending: :handed_over,
  }

  [forward, Leg { ..forward, holder: :otto, from: @last, to: @first }]
}

pub fn Circle.uses(self, handover: Handover) -> Bool {
  handover.instant == if handover.giver == :otto { @first } else { @last }
}

// What becomes of the handovers that a keepsake never reaches from its origin. They either feed
// each other in circles, or find the giver empty-handed and don't happen.
pub data Leftovers { circles: List<Circle>, empty_handed: List<Handover> }

// A longer circle is always several of these short ones, since it has to turn at both ends.
pub fn find_circles(handovers: [Handover]) -> Leftovers {
  // Each handover is either in one circle or empty-handed, and no circle is made up.
  claim every handover: Handover {
    result.circles.count(circle => circle.uses(handover))
        + result.empty_handed.count(it => it == handover)
      == handovers.count(it => it == handover)
  }

  claim every circle in result.circles {
    handovers.has(Handover { giver: :otto, instant: circle.first })
      and handovers.has(Handover { giver: :ada, instant: circle.last })
  }

  // No circle goes unflagged among the rest.
  claim every back in result.empty_handed {
    every forth in result.empty_handed {
      if back.giver == :otto and forth.giver == :ada { forth.instant < back.instant }
    }
  }

  // Nobody is found empty-handed in the middle of a circle, when they have it.
  claim if are_in_order(handovers) {
    every handover in result.empty_handed { is_outside(result.circles, handover) }
  }

  var circles = List<Circle>(), stranded = List<Handover>()
  var from_otto = handovers.filter(handover => handover.giver == :otto)
  for done, handover in handovers {
    invariant every back in from_otto { back.giver == :otto }
    invariant every each: Handover {
      circles.count(circle => circle.uses(each)) + (stranded + from_otto).count(it => it == each)
        == (if each.giver == :otto { handovers } else { handovers[..done] }).count(it => it == each)
    }

    // Ada is only stranded when Otto has nothing left to give at or before that instant.
    invariant every forth in stranded {
      forth.giver == :ada and every back in from_otto { forth.instant < back.instant }
    }

    // A circle takes Otto's nearest handover and Ada's earliest, so it leaves none inside it.
    invariant every back in from_otto { is_outside(circles, back) }

    // Nor does it leave a stranded one inside it. A fresh search doesn't find this by itself.
    invariant if are_in_order(handovers) {
      every forth in stranded { is_outside(circles, forth) }
    }

    invariant if are_in_order(handovers) and done < handovers.size {
      every circle in circles { circle.last < handovers[done].instant }
    }

    if handover.giver == :otto { continue }
    if next_handover(from_otto, :otto, handover.instant) is some(index) {
      circles.push(Circle { first: from_otto.remove(index).instant, last: handover.instant })
    } else {
      stranded.push(handover)
    }
  }

  Leftovers { circles, empty_handed: stranded + from_otto }
}

pub spec fn is_outside(circles: [Circle], handover: Handover) -> Bool {
  every circle in circles {
    handover.instant <= circle.first or circle.last <= handover.instant
  }
}
