import ./calendar { Instant, Partner, last_instant }
import ./gifts { Gift, Keepsake, allows }
import ./holders { Holder }
import ./route { Lines }
import ./town { Place }

must only panic explicitly

pub type Deed = gives | leaves(Place) | takes(Place)

// A partner's intention to give one keepsake to the other, to leave it hidden, or to take it from
// there. It only happens if its giver has it, and the giver of a taking is the hiding place.
pub data Handover { who: Partner, deed: Deed = :gives, instant: Instant }

pub fn Handover.giver(self) -> Holder {
  if @deed is :takes(place) { :hiding_place(place) } else { Holder(@who) }
}

pub fn Handover.taker(self) -> Holder {
  match @deed {
    :gives => Holder(@who.other())
    :leaves(place) => :hiding_place(place)
    :takes(_) => Holder(@who)
  }
}

// These name the holder before and the holder after. A keepsake that goes in a circle is received
// too, but comes from nowhere.
pub type Source = found | received(Holder) | nowhere(Holder)
pub type Ending = handed_over(Holder) | delivered | kept

// One holder's turn with a keepsake. The `where` is the brief's second rule: nobody can part with
// it before they got it, in their own direction of time.
pub data Leg {
  keepsake: Keepsake,
  holder: Holder,
  from: Instant,
  to: Instant,
  source: Source,
  ending: Ending,
} where holder.lived(from) <= holder.lived(to)

pub fn Leg.length(self) -> Size {
  // A keepsake ages by as much as its holder does.
  claim result == @holder.lived(@to) - @holder.lived(@from)

  (@to - @from).abs()
}

pub fn Leg.includes(self, instant: Instant) -> Bool {
  min(@from, @to) <= instant <= max(@from, @to)
}

pub fn Leg.giver(self) -> Holder? {
  if @source is :received(giver) | :nowhere(giver) { giver } else { none }
}

pub fn Leg.is_paradox(self) -> Bool { @source is :nowhere(_) }

pub fn Leg.is_handed_over(self) -> Bool { @ending is :handed_over(_) }

pub fn Leg.begins_with(self, handover: Handover) -> Bool {
  @giver() == handover.giver() and @holder == handover.taker() and @from == handover.instant
}

pub fn Leg.ends_with(self, handover: Handover) -> Bool {
  @holder == handover.giver()
    and @ending == :handed_over(handover.taker())
    and @to == handover.instant
}

// The life of a keepsake from its origin on, and the handovers that had no part in it.
pub data Journey { legs: List<Leg>, unused: List<Handover> }

pub fn Journey.age(self) -> Int {
  claim result == @legs.sum(leg => leg.holder.lived(leg.to) - leg.holder.lived(leg.from))

  @legs.sum(leg => leg.length())
}

pub fn Journey.is_delivered(self) -> Bool { @legs.last()?.ending == :delivered }

// The position in `handovers` of the first that `holder` comes to, living on from `from`.
pub fn next_handover(handovers: [Handover], holder: Holder, from: Instant) -> Size? {
  claim if result is some(found) {
    found < handovers.size and is_ahead(handovers[found], holder, from)
  }

  claim every other in handovers {
    if is_ahead(other, holder, from) {
      result is some(found)
        and holder.lived(handovers[found].instant) <= holder.lived(other.instant)
    }
  }

  var nearest: Size? = none
  for index, handover in handovers {
    if not is_ahead(handover, holder, from) { continue }
    if nearest is some(best) and not is_ahead(handovers[best], holder, handover.instant) {
      continue
    }

    nearest = index
  }

  nearest
}

pub fn is_ahead(handover: Handover, holder: Holder, from: Instant) -> Bool {
  handover.giver() == holder and holder.lived(from) <= holder.lived(handover.instant)
}

// Follows a gift from hand to hand, until it's delivered or someone's week ends.
pub fn follow(gift: Gift, lines: Lines, handovers: [Handover]) -> Journey {
  // It exists if, and only if, its finder went to get it, and that's where its journey starts.
  claim result.legs.is_empty() == not (gift.origin is some(origin) and origin.is_reached(lines))
  claim if result.legs.first() is some(first) {
    gift.origin is some(origin)
      and first.holder == Holder(origin.who)
      and first.from == 2 * origin.hour
      and first.source == :found
  }

  // From there, it only ever moves by being handed to another holder.
  claim every i in 1..result.legs.size { hands_on(result.legs[i - 1], result.legs[i]) }
  claim if result.legs.last() is some(last) {
    last.ending == :delivered
      or (last.ending == :kept and last.holder.lived(last.to) == last_instant)
  }

  // No handover is made up, made twice or forgotten.
  claim every handover: Handover {
    result.legs.count(leg => leg.ends_with(handover)) + result.unused.count(it => it == handover)
      == handovers.count(it => it == handover)
  }

  claim every leg in result.legs {
    leg.keepsake == gift.keepsake
      and if leg.is_handed_over() {
        any handover in handovers { leg.ends_with(handover) }
      }
  }

  claim every handover in result.unused { handovers.has(handover) }
  claim if are_in_order(handovers) { are_in_order(result.unused) }

  // Nobody carries it past a handover of theirs that's left unused.
  claim every leg in result.legs {
    every handover in result.unused { not carries_past(leg, handover) }
  }

  // A delivery takes the right person, at the right place and hour, with a gift of the right age.
  claim if result.legs.last() is some(last) and last.ending == :delivered {
    last.holder == Holder(gift.occasion.who)
      and last.to == 2 * gift.occasion.hour
      and gift.occasion.is_reached(lines)
      and is_of_age(gift, result.age())
  }

  // If it comes to its occasion at the right age, it's delivered there and then.
  claim every i, leg in result.legs {
    if is_due(gift, lines, leg, result.legs[..i]) { leg.ending == :delivered }
  }

  claim terminates

  var legs = List<Leg>(), unused: List<Handover> = handovers
  origin = gift.origin else return Journey { legs, unused }
  if not origin.is_reached(lines) { return Journey { legs, unused } }

  var holder = Holder(origin.who), from = origin.instant(), source = Source.found
  loop {
    invariant every i, it in legs { not is_due(gift, lines, it, legs[..i]) }
    invariant every it in legs {
      every handover in unused { not carries_past(it, handover) }
    }

    invariant every handover: Handover {
      legs.count(it => it.ends_with(handover)) + unused.count(it => it == handover)
        == handovers.count(it => it == handover)
    }

    next = next_handover(unused, holder, from)
    to = if next is some(index) { unused[index].instant } else { holder.lived(last_instant) }
    leg = Leg { keepsake: gift.keepsake, holder, from, to, source, ending: :kept }
    prove every handover in unused {
      not carries_past(
        Leg { ..leg, ending: if next is none { :kept } else { :delivered } },
        handover,
      )
    }

    if can_deliver(gift, lines, leg, legs) {
      legs.push(Leg { ..leg, to: gift.occasion.instant(), ending: :delivered })
      return Journey { legs, unused }
    }

    prove not is_due(gift, lines, leg, legs)
    index = next else {
      legs.push(leg)
      return Journey { legs, unused }
    }

    taker = unused.remove(index).taker()
    legs.push(Leg { ..leg, ending: :handed_over(taker) })
    source = :received(holder)
    holder = taker
    from = to
  }
}

// Whether a leg passes through the gift's occasion, whatever the gift's age is by then.
pub fn Leg.attends(self, gift: Gift, lines: Lines) -> Bool {
  occasion = gift.occasion
  @holder == Holder(occasion.who) and @includes(occasion.instant()) and occasion.is_reached(lines)
}

fn can_deliver(gift: Gift, lines: Lines, leg: Leg, earlier: [Leg]) -> Bool {
  age = earlier.sum(it => it.length()) + (gift.occasion.instant() - leg.from).abs()
  leg.attends(gift, lines) and allows(gift.age_limit, age)
}

pub spec fn hands_on(earlier: Leg, later: Leg) -> Bool {
  earlier.ending == :handed_over(later.holder)
    and later.source == :received(earlier.holder)
    and later.from == earlier.to
    and later.holder != earlier.holder
}

// Whatever one holder hands over, another gets at that instant, and nothing else is received.
pub spec fn are_linked(legs: [Leg]) -> Bool {
  every leg in legs {
    (if leg.is_handed_over() {
      any next in legs { passes(leg, next) }
    })
      and if leg.source != :found {
        any previous in legs { passes(previous, leg) }
      }
  }
}

pub spec fn passes(given: Leg, got: Leg) -> Bool {
  given.ending == :handed_over(got.holder)
    and got.giver() == given.holder
    and given.keepsake == got.keepsake
    and given.holder != got.holder
    and given.to == got.from
    and given.is_paradox() == got.is_paradox()
}

pub spec fn are_in_order(handovers: [Handover]) -> Bool {
  every later in 0..handovers.size {
    every earlier in 0..later { handovers[earlier].instant < handovers[later].instant }
  }
}

// Whether the giver has the keepsake when a handover is due, and goes on with it. One who keeps it
// to the end of their week has it at that instant too.
pub spec fn carries_past(leg: Leg, handover: Handover) -> Bool {
  who = leg.holder
  who == handover.giver()
    and who.lived(leg.from) <= who.lived(handover.instant)
    and (who.lived(handover.instant) < who.lived(leg.to) or leg.ending == :kept)
}

// Whether a leg that follows `earlier` has the gift at its occasion, at the right age.
spec fn is_due(gift: Gift, lines: Lines, leg: Leg, earlier: [Leg]) -> Bool {
  who = gift.occasion.who
  due = who.lived(gift.occasion.instant())
  leg.holder == Holder(who)
    and who.lived(leg.from) <= due <= who.lived(leg.to)
    and gift.occasion.is_reached(lines)
    and is_of_age(gift, earlier.sum(it => it.length()) + due - who.lived(leg.from))
}

pub spec fn is_of_age(gift: Gift, age: Int) -> Bool {
  (if gift.age_limit is :at_most(oldest) { age <= oldest })
    and (if gift.age_limit is :at_least(least) { age >= least })
}
