import ./gifts { Keepsake }
import ./journey { Handover, Leg, are_in_order, are_linked, carries_past, next_handover, passes }

must only panic explicitly

// Legs that each end where the next begins, and the last where the first does. Each holder got the
// keepsake before parting with it, and yet it came from nowhere.
pub data Circle { legs: List<Leg> }

pub fn Circle.uses(self, handover: Handover) -> Bool { @legs.any(leg => leg.ends_with(handover)) }

// What becomes of the handovers that a keepsake never reaches from its origin. They either feed
// each other in circles, or find the giver empty-handed and don't happen.
pub data Leftovers { circles: List<Circle>, empty_handed: List<Handover> }

// A circle uses its handovers up, which may let a wider one close around it.
pub fn find_circles(keepsake: Keepsake, handovers: [Handover]) -> Leftovers {
  proved require are_in_order(handovers)

  // Each handover is either in one circle or empty-handed, and no circle is made up.
  claim every handover: Handover {
    result.circles.count(circle => circle.uses(handover))
        + result.empty_handed.count(it => it == handover)
      == handovers.count(it => it == handover)
  }

  claim every circle in result.circles {
    is_closed(circle, keepsake) and is_among(circle, handovers)
  }

  // There's a circle just when some of them feed each other, and none goes unflagged among the
  // rest.
  claim result.circles.is_empty() == not has_ring(handovers)
  claim not has_ring(result.empty_handed)

  // Nobody is found empty-handed in the middle of a circle, when they have it.
  claim every handover in result.empty_handed { is_outside(result.circles, handover) }

  var circles = List<Circle>(), rest: List<Handover> = handovers
  loop {
    invariant every handover in rest { handovers.has(handover) }
    invariant if circles.is_empty() { identical(rest[..], handovers) } else { has_ring(handovers) }

    ring = first_ring(rest) else return Leftovers { circles, empty_handed: rest }
    circle = circle_of(ring, keepsake, rest)
    spec before = rest
    rest.retain(handover => not ring.has(handover))
    prove every handover: Handover {
      rest.count(it => it == handover) + Int(circle.uses(handover))
        == before.count(it => it == handover)
    }

    circles.push(circle)
  }
}

fn first_ring(handovers: [Handover]) -> List<Handover>? {
  proved require are_in_order(handovers)
  claim if result is some(ring) { not ring.is_empty() and goes_round(ring, handovers) }
  claim (result is not none) == has_ring(handovers)

  for done, start in handovers {
    invariant every ring: List<Handover> {
      if feed_each_other(ring, handovers) {
        every it in handovers[..done] { not ring.has(it) }
      }
    }

    if ring_after(start, handovers) is some(ring) { return ring }
  }

  none
}

// Follows a keepsake on from `start`, until it's kept or comes to a handover for the second time.
fn ring_after(start: Handover, handovers: [Handover]) -> List<Handover>? {
  proved require are_in_order(handovers) and handovers.has(start)
  claim if result is some(ring) { not ring.is_empty() and goes_round(ring, handovers) }
  claim if result is none {
    every ring: List<Handover> { not (feed_each_other(ring, handovers) and ring.has(start)) }
  }

  var path: List<Handover> = [start], last = start
  loop {
    invariant path.size > 0 and path[path.size - 1] == last
    invariant every i in 1..path.size { leads_to(path[i - 1], path[i], handovers) }
    invariant every ring: List<Handover> {
      if feed_each_other(ring, handovers) and ring.has(start) { ring.has(last) }
    }

    next = try handover_after(last, handovers)
    if path.find(next) is some(first) {
      proof a_closed_path_goes_round(path[first..], handovers)
      return path[first..]
    }

    path.push(next)
    last = next
  }
}

fn handover_after(one: Handover, handovers: [Handover]) -> Handover? {
  proved require are_in_order(handovers)
  claim every next: Handover {
    (result == next) == (handovers.has(next) and leads_to(one, next, handovers))
  }

  handovers[try next_handover(handovers, one.taker(), one.instant)]
}

fn circle_of(ring: [Handover], keepsake: Keepsake, handovers: [Handover]) -> Circle {
  proved require are_in_order(handovers) and not ring.is_empty() and goes_round(ring, handovers)
  claim every handover: Handover { result.uses(handover) == ring.has(handover) }
  claim never panics
  claim is_closed(result, keepsake)
  claim is_among(result, handovers)
  claim every leg in result.legs {
    every handover in handovers { not carries_past(leg, handover) }
  }

  var legs = List<Leg>()
  for done, got in ring {
    invariant legs.size == done
    invariant every i, leg in legs {
      leg.keepsake == keepsake
        and leg.is_paradox()
        and leg.begins_with(ring[i])
        and any gave in ring { leads_to(ring[i], gave, handovers) and leg.ends_with(gave) }
    }

    invariant every i, leg in legs {
      every gave in ring {
        if leads_to(ring[i], gave, handovers) { leg.ends_with(gave) }
      }
    }

    gave = handover_after(got, handovers) else panic("a ring goes on for ever")
    legs.push(Leg {
      keepsake,
      holder: got.taker(),
      from: got.instant,
      to: gave.instant,
      source: :nowhere(got.giver()),
      ending: :handed_over(gave.taker()),
    })
  }

  prove every gave in ring {
    any leg in legs { leg.ends_with(gave) }
  }

  Circle { legs }
}

proof fn a_closed_path_goes_round(path: [Handover], handovers: [Handover]) {
  require path.size > 0 and leads_to(path[path.size - 1], path[0], handovers)
  require every it in path { handovers.has(it) }
  require every i in 1..path.size { leads_to(path[i - 1], path[i], handovers) }
  claim goes_round(path, handovers)
}

// Where nothing is hidden, a ring only takes a handover of Otto's and a later one of Ada's.
pub proof fn two_make_a_ring(handovers: [Handover]) {
  require every it in handovers { it.deed == :gives }
  claim has_ring(handovers) == any back in handovers {
    any forth in handovers {
      back.who == :otto and forth.who == :ada and back.instant <= forth.instant
    }
  }

  prove every back in handovers {
    if back.who == :otto
        and any forth in handovers { forth.who == :ada and back.instant <= forth.instant } {
      has_ring(handovers)
    }
  } by {
    if next_handover(handovers, :ada, back.instant) is some(hers)
        and next_handover(handovers, :otto, handovers[hers].instant) is some(his) {
      is_a_ring([handovers[his], handovers[hers]], handovers)
    }
  }
}

proof fn is_a_ring(ring: List<Handover>, handovers: [Handover]) {
  require not ring.is_empty() and feed_each_other(ring, handovers)
  claim has_ring(handovers)
}

pub spec fn is_closed(circle: Circle, keepsake: Keepsake) -> Bool {
  not circle.legs.is_empty() and are_linked(circle.legs) and every leg in circle.legs {
    leg.keepsake == keepsake
      and leg.is_paradox()
      and leg.is_handed_over()
      and every other in circle.legs { other.from != leg.from or other == leg }
  }
}

pub spec fn is_among(circle: Circle, handovers: [Handover]) -> Bool {
  every leg in circle.legs {
    any handover in handovers { leg.ends_with(handover) }
  }
}

spec fn goes_round(ring: [Handover], handovers: [Handover]) -> Bool {
  feed_each_other(ring, handovers) and every one in ring {
    any previous in ring { leads_to(previous, one, handovers) }
  }
}

// Whether some of these handovers only lead to each other, however many that takes.
pub spec fn has_ring(handovers: [Handover]) -> Bool {
  any ring: List<Handover> { not ring.is_empty() and feed_each_other(ring, handovers) }
}

spec fn feed_each_other(ring: [Handover], handovers: [Handover]) -> Bool {
  every one in ring {
    handovers.has(one) and any next in ring { leads_to(one, next, handovers) }
  }
}

// Whether `next` is the first of `handovers` that's come to by whoever gets a keepsake at `one`.
spec fn leads_to(one: Handover, next: Handover, handovers: [Handover]) -> Bool {
  holder = one.taker()
  next.giver() == holder
    and holder.lived(one.instant) <= holder.lived(next.instant)
    and every other in handovers {
      other.giver() != holder
        or not holder.lived(one.instant) <= holder.lived(other.instant) < holder.lived(next.instant)
    }
}

pub spec fn is_outside(circles: [Circle], handover: Handover) -> Bool {
  every circle in circles {
    every leg in circle.legs { not carries_past(leg, handover) }
  }
}
