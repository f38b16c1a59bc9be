import ./calendar { Instant, Partner, last_instant }
import ./gifts { Gift, Keepsake, allows }
import ./route { Lines }

must only panic explicitly

// A partner's intention to give one keepsake to the other. It only happens if they have it.
pub data Handover { giver: Partner, instant: Instant }

// A keepsake that goes in a circle is received too, but comes from nowhere.
pub type Source = found | received | nowhere
pub type Ending = handed_over | delivered | kept

// One partner's turn at carrying a keepsake. Nobody can part with it before they got it, in their
// own direction of time.
pub data Leg {
  keepsake: Keepsake,
  holder: Partner,
  from: Instant,
  to: Instant,
  source: Source,
  ending: Ending,
} where holder.lived(from) <= holder.lived(to)

pub fn Leg.length(self) -> Size {
  // A keepsake ages by as much as its holder does.
  claim result == @holder.lived(@to) - @holder.lived(@from)

  (@to - @from).abs()
}

pub fn Leg.includes(self, instant: Instant) -> Bool {
  min(@from, @to) <= instant <= max(@from, @to)
}

pub fn Leg.begins_with(self, handover: Handover) -> Bool {
  @source != :found and @holder != handover.giver and @from == handover.instant
}

pub fn Leg.ends_with(self, handover: Handover) -> Bool {
  @ending == :handed_over and @holder == handover.giver and @to == handover.instant
}

// The life of a keepsake from its origin on, and the handovers that had no part in it.
pub data Journey { legs: List<Leg>, unused: List<Handover> }

pub fn Journey.age(self) -> Int {
  claim result == @legs.sum(leg => leg.holder.lived(leg.to) - leg.holder.lived(leg.from))

  @legs.sum(leg => leg.length())
}

pub fn Journey.is_delivered(self) -> Bool { @legs.last()?.ending == :delivered }

// The position in `handovers` of the first that `holder` comes to, living on from `from`.
pub fn next_handover(handovers: [Handover], holder: Partner, from: Instant) -> Size? {
  claim if result is some(found) {
    found < handovers.size and is_ahead(handovers[found], holder, from)
  }

  claim every other in handovers {
    if is_ahead(other, holder, from) {
      result is some(found)
        and holder.lived(handovers[found].instant) <= holder.lived(other.instant)
    }
  }

  var nearest: Size? = none
  for index, handover in handovers {
    if not is_ahead(handover, holder, from) { continue }
    if nearest is some(best) and not is_ahead(handovers[best], holder, handover.instant) {
      continue
    }

    nearest = index
  }

  nearest
}

fn is_ahead(handover: Handover, holder: Partner, from: Instant) -> Bool {
  handover.giver == holder and holder.lived(from) <= holder.lived(handover.instant)
}

// Follows a gift from hand to hand, until it's delivered or someone's week ends.
pub fn follow(gift: Gift, lines: Lines, handovers: [Handover]) -> Journey {
  // It exists if, and only if, its finder went to get it, and that's where its journey starts.
  claim result.legs.is_empty() == not (gift.origin is some(origin) and origin.is_reached(lines))
  claim if result.legs.first() is some(first) {
    gift.origin is some(origin)
      and first.holder == origin.who
      and first.from == 2 * origin.hour
      and first.source == :found
  }

  // From there, it only ever moves by being handed to the other partner.
  claim every i in 1..result.legs.size { hands_on(result.legs[i - 1], result.legs[i]) }
  claim if result.legs.last() is some(last) {
    last.ending == :delivered
      or (last.ending == :kept and last.holder.lived(last.to) == last_instant)
  }

  // No handover is made up, made twice or forgotten.
  claim every handover: Handover {
    result.legs.count(leg => leg.ends_with(handover)) + result.unused.count(it => it == handover)
      == handovers.count(it => it == handover)
  }

  claim every leg in result.legs {
    leg.keepsake == gift.keepsake
      and if leg.ending == :handed_over {
        handovers.has(Handover { giver: leg.holder, instant: leg.to })
      }
  }

  claim every handover in result.unused { handovers.has(handover) }
  claim if are_in_order(handovers) { are_in_order(result.unused) }

  // Nobody carries it past a handover of theirs that's left unused.
  claim every leg in result.legs {
    every handover in result.unused { not carries_past(leg, handover) }
  }

  // A delivery takes the right person, at the right place and hour, with a gift of the right age.
  claim if result.legs.last() is some(last) and last.ending == :delivered {
    last.holder == gift.occasion.who
      and last.to == 2 * gift.occasion.hour
      and gift.occasion.is_reached(lines)
      and is_of_age(gift, result.age())
  }

  // If it comes to its occasion at the right age, it's delivered there and then.
  claim every i, leg in result.legs {
    if is_due(gift, lines, leg, result.legs[..i]) { leg.ending == :delivered }
  }

  claim terminates

  var legs = List<Leg>(), unused: List<Handover> = handovers
  origin = gift.origin else return Journey { legs, unused }
  if not origin.is_reached(lines) { return Journey { legs, unused } }

  var holder = origin.who, from = origin.instant()
  loop {
    next = next_handover(unused, holder, from)
    source: Source = if legs.is_empty() { :found } else { :received }
    to = if next is some(index) { unused[index].instant } else { holder.final_instant() }
    leg = Leg { keepsake: gift.keepsake, holder, from, to, source, ending: :kept }
    if can_deliver(gift, lines, leg, legs) {
      legs.push(Leg { ..leg, to: gift.occasion.instant(), ending: :delivered })
      return Journey { legs, unused }
    }

    index = next else {
      legs.push(leg)
      return Journey { legs, unused }
    }

    _ = unused.remove(index)
    legs.push(Leg { ..leg, ending: :handed_over })
    holder = holder.other()
    from = to
  }
}

// Whether a leg passes through the gift's occasion, whatever the gift's age is by then.
pub fn Leg.attends(self, gift: Gift, lines: Lines) -> Bool {
  occasion = gift.occasion
  @holder == occasion.who and @includes(occasion.instant()) and occasion.is_reached(lines)
}

fn can_deliver(gift: Gift, lines: Lines, leg: Leg, earlier: [Leg]) -> Bool {
  age = earlier.sum(it => it.length()) + (gift.occasion.instant() - leg.from).abs()
  leg.attends(gift, lines) and allows(gift.age_limit, age)
}

pub spec fn hands_on(earlier: Leg, later: Leg) -> Bool {
  earlier.ending == :handed_over
    and later.source == :received
    and later.from == earlier.to
    and later.holder != earlier.holder
}

// Whatever one partner hands over, the other gets at that instant, and nothing else is received.
pub spec fn are_linked(legs: [Leg]) -> Bool {
  every leg in legs {
    (if leg.ending == :handed_over {
      any next in legs { passes(leg, next) }
    })
      and if leg.source != :found {
        any previous in legs { passes(previous, leg) }
      }
  }
}

pub spec fn passes(given: Leg, got: Leg) -> Bool {
  given.ending == :handed_over
    and got.source != :found
    and given.keepsake == got.keepsake
    and given.holder != got.holder
    and given.to == got.from
    and (given.source == :nowhere) == (got.source == :nowhere)
}

pub spec fn are_in_order(handovers: [Handover]) -> Bool {
  every later in 0..handovers.size {
    every earlier in 0..later { handovers[earlier].instant < handovers[later].instant }
  }
}

// Whether the giver has the keepsake when a handover is due, and goes on with it. One who keeps it
// to the end of their week has it at that instant too.
pub spec fn carries_past(leg: Leg, handover: Handover) -> Bool {
  who = leg.holder
  who == handover.giver
    and who.lived(leg.from) <= who.lived(handover.instant)
    and (who.lived(handover.instant) < who.lived(leg.to) or leg.ending == :kept)
}

// Whether a leg that follows `earlier` has the gift at its occasion, at the right age.
spec fn is_due(gift: Gift, lines: Lines, leg: Leg, earlier: [Leg]) -> Bool {
  who = gift.occasion.who
  due = who.lived(gift.occasion.instant())
  leg.holder == who
    and who.lived(leg.from) <= due <= who.lived(leg.to)
    and gift.occasion.is_reached(lines)
    and is_of_age(gift, earlier.sum(it => it.length()) + due - who.lived(leg.from))
}

pub spec fn is_of_age(gift: Gift, age: Int) -> Bool {
  (if gift.age_limit is :at_most(oldest) { age <= oldest })
    and (if gift.age_limit is :at_least(least) { age >= least })
}
