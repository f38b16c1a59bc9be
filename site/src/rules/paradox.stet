import ./gifts { Keepsake }
import ./journey { Handover, Leg, are_in_order, are_linked, carries_past, next_handover }

must only panic explicitly

// Legs that each end where the next begins, and the last where the first does. Each holder got the
// keepsake before parting with it, and yet it came from nowhere.
pub data Circle { legs: List<Leg> }

pub fn Circle.uses(self, handover: Handover) -> Bool { @legs.any(leg => leg.ends_with(handover)) }

// What becomes of the handovers that a keepsake never reaches from its origin. They either feed
// each other in circles, or find the giver empty-handed and don't happen.
pub data Leftovers { circles: List<Circle>, empty_handed: List<Handover> }

// A circle uses its handovers up, which may let a wider one close around it.
pub fn find_circles(keepsake: Keepsake, handovers: [Handover]) -> Leftovers {
  proved require are_in_order(handovers)

  // Each handover is either in one circle or empty-handed, and no circle is made up.
  claim every handover: Handover {
    result.circles.count(circle => circle.uses(handover))
        + result.empty_handed.count(it => it == handover)
      == handovers.count(it => it == handover)
  }

  claim every circle in result.circles { is_closed(circle, keepsake) }

  // There's a circle just when some of them feed each other, and none goes unflagged among the
  // rest.
  claim result.circles.is_empty() == not has_ring(handovers)
  claim not has_ring(result.empty_handed)

  // Nobody is found empty-handed in the middle of a circle, when they have it.
  claim every handover in result.empty_handed { is_outside(result.circles, handover) }

  var circles = List<Circle>(), rest: List<Handover> = handovers
  loop {
    circle = first_circle(keepsake, rest) else return Leftovers { circles, empty_handed: rest }
    rest.retain(handover => not circle.uses(handover))
    circles.push(circle)
  }
}

fn first_circle(keepsake: Keepsake, handovers: [Handover]) -> Circle? {
  for start in handovers {
    if circle_after(start, keepsake, handovers) is some(circle) { return circle }
  }

  none
}

// Follows a keepsake on from `start`, until it's kept or comes to a handover for the second time.
fn circle_after(start: Handover, keepsake: Keepsake, handovers: [Handover]) -> Circle? {
  var legs = List<Leg>(), got = start
  loop {
    gave = handovers[try next_handover(handovers, got.taker(), got.instant)]
    legs.push(Leg {
      keepsake,
      holder: got.taker(),
      from: got.instant,
      to: gave.instant,
      source: :nowhere(got.giver()),
      ending: :handed_over(gave.taker()),
    })

    if legs.find_where(leg => leg.begins_with(gave)) is some(first) {
      return Circle { legs: legs[first..] }
    }

    got = gave
  }
}

pub spec fn is_closed(circle: Circle, keepsake: Keepsake) -> Bool {
  not circle.legs.is_empty() and are_linked(circle.legs) and every leg in circle.legs {
    leg.keepsake == keepsake and leg.is_paradox() and leg.is_handed_over()
  }
}

// Whether some of these handovers only lead to each other, however many that takes.
pub spec fn has_ring(handovers: [Handover]) -> Bool {
  any ring: List<Handover> { not ring.is_empty() and feed_each_other(ring, handovers) }
}

spec fn feed_each_other(ring: [Handover], handovers: [Handover]) -> Bool {
  every one in ring {
    handovers.has(one) and any next in ring { leads_to(one, next, handovers) }
  }
}

// Whether `next` is the first of `handovers` that's come to by whoever gets a keepsake at `one`.
spec fn leads_to(one: Handover, next: Handover, handovers: [Handover]) -> Bool {
  holder = one.taker()
  next.giver() == holder
    and holder.lived(one.instant) <= holder.lived(next.instant)
    and every other in handovers {
      other.giver() != holder
        or not holder.lived(one.instant) <= holder.lived(other.instant) < holder.lived(next.instant)
    }
}

pub spec fn is_outside(circles: [Circle], handover: Handover) -> Bool {
  every circle in circles {
    every leg in circle.legs { not carries_past(leg, handover) }
  }
}
