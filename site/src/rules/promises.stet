// What's chosen on a row of cards. Each card is known by its span, so a row may be the meetings, or
// one partner's visits.
import json { Json }
import ./calendar { Instant }
import ./gifts { Keepsake }
import ./moves { Move, find_moves, is_near }
import ./spans { Span, are_separate }

must only panic explicitly

// At the span that includes `instant`, `giver` means to hand over `keepsake`.
pub data Promise<Giver> { keepsake: Keepsake, giver: Giver, instant: Instant }
pub Promise<Giver: Json> is Json

fn Promise.is_about(self, span: Span, keepsake: Keepsake) -> Bool {
  @keepsake == keepsake and span.includes(@instant)
}

pub fn giver_in<Giver: Equal + Copy>(
  promises: [Promise<Giver>],
  span: Span,
  keepsake: Keepsake,
) -> Giver? {
  claim if result is some(who) {
    any it in promises {
      it.giver == who and it.keepsake == keepsake and span.first <= it.instant <= span.last
    }
  } else {
    every it in promises {
      it.keepsake != keepsake or it.instant < span.first or span.last < it.instant
    }
  }

  promises.first_where(promise => promise.is_about(span, keepsake))?.giver
}

// Says who gives a keepsake at a span, or with none, that nobody does.
pub fn set_giver_in<Giver: Equal + Copy>(
  edit promises: List<Promise<Giver>>,
  span: Span,
  keepsake: Keepsake,
  giver: Giver?,
) {
  from giver

  claim giver_in(promises, span, keepsake) == giver

  // The choices about other keepsakes, and at other spans, stay as they were.
  claim every other: Span {
    every thing: Keepsake {
      if thing != keepsake or other.last < span.first or span.last < other.first {
        giver_in(promises, other, thing) == giver_in(old promises, other, thing)
      }
    }
  }

  promises.retain(promise => not promise.is_about(span, keepsake))
  if giver is some(who) {
    promises.push(Promise { keepsake, giver: who, instant: span.middle() })
  }
}

// The promises once the spans have changed from `earlier` to `later`. They go along with a
// span that has only moved a little, and are dropped with one that's gone.
pub fn carry<Giver: Equal + Copy>(
  promises: [Promise<Giver>],
  earlier: [Span],
  later: [Span],
) -> List<Promise<Giver>> {
  proved require are_separate(earlier) and are_separate(later)
  claim every promise in result { came_along(promises, earlier, later, promise) }
  claim every span in earlier {
    every keepsake: Keepsake {
      is_not_lost(promises, result, earlier, later, span, keepsake)
    }
  }

  claim every span in earlier {
    if later.has(span) {
      every keepsake: Keepsake {
        giver_in(result, span, keepsake) == giver_in(promises, span, keepsake)
      }
    }
  }

  claim every span in later {
    every keepsake: Keepsake {
      giver_in(result, span, keepsake)
        == inherited(promises, find_moves(earlier, later), span, keepsake)
    }
  }

  // Going by the promises keeps their order, so a line that's drawn where it was changes nothing.
  var carried = List<Promise<Giver>>()
  moves = find_moves(earlier, later)
  for done, promise in promises {
    invariant every it in carried { came_along(promises, earlier, later, it) }
    invariant every span in later {
      every keepsake: Keepsake {
        giver_in(carried, span, keepsake) is none
          or giver_in(carried, span, keepsake) == inherited(promises, moves, span, keepsake)
      }
    }

    invariant every it in promises[..done] {
      every move in moves {
        if move.from.includes(it.instant) { giver_in(carried, move.to, it.keepsake) is not none }
      }
    }

    move = moves.first_where(it => it.from.includes(promise.instant)) else continue
    giver = inherited(promises, moves, move.to, promise.keepsake)
    set_giver_in(edit carried, move.to, promise.keepsake, giver)
  }

  carried
}

// Who gives a keepsake at a span, going by the cards of those that have become it.
fn inherited<Giver: Equal + Copy>(
  promises: [Promise<Giver>],
  moves: [Move],
  span: Span,
  keepsake: Keepsake,
) -> Giver? {
  claim (result is none) == every move in moves {
    move.to != span or giver_in(promises, move.from, keepsake) is none
  }

  // Of those that have a choice, it follows the one whose middle moved least, or else the earlier.
  claim if result is some(giver) {
    any winner in moves {
      winner.to == span
        and giver_in(promises, winner.from, keepsake) == giver
        and every rival in moves {
          if rival.to == span and giver_in(promises, rival.from, keepsake) is not none {
            winner.length() < rival.length()
              or (winner.length() == rival.length() and winner.from.first <= rival.from.first)
          }
        }
    }
  }

  rivals = moves.filter(it => it.to == span and giver_in(promises, it.from, keepsake) is not none)
  winner = try rivals.min_by(it => (it.length(), it.from.first))
  giver_in(promises, winner.from, keepsake)
}

pub proof fn carry_goes_by_the_cards<Giver: Equal + Copy>(
  one: [Promise<Giver>],
  other: [Promise<Giver>],
  earlier: [Span],
  later: [Span],
) {
  require are_separate(earlier) and are_separate(later) and show_the_same(one, other, earlier)
  require carry(one, earlier, later) returns _ and carry(other, earlier, later) returns _
  claim show_the_same(carry(one, earlier, later), carry(other, earlier, later), later)
}

pub spec fn show_the_same<Giver: Equal + Copy>(
  one: [Promise<Giver>],
  other: [Promise<Giver>],
  spans: [Span],
) -> Bool {
  every span in spans {
    every keepsake: Keepsake {
      giver_in(one, span, keepsake) == giver_in(other, span, keepsake)
    }
  }
}

pub spec fn came_along<Giver: Equal + Copy>(
  before: [Promise<Giver>],
  earlier: [Span],
  later: [Span],
  promise: Promise<Giver>,
) -> Bool {
  any from in earlier {
    giver_in(before, from, promise.keepsake) == promise.giver
      and any to in later { to.middle() == promise.instant and is_near(from, to) }
  }
}

// If a span with a choice changes, and a new or changed one is near it, then one of those still
// has a choice about that keepsake.
pub spec fn is_not_lost<Giver: Equal + Copy>(
  before: [Promise<Giver>],
  after: [Promise<Giver>],
  earlier: [Span],
  later: [Span],
  from: Span,
  keepsake: Keepsake,
) -> Bool {
  nearby = later.filter(to => not earlier.has(to) and is_near(from, to))
  later.has(from)
    or giver_in(before, from, keepsake) is none
    or nearby.is_empty()
    or any to in nearby { giver_in(after, to, keepsake) is not none }
}
