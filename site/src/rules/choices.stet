// What's chosen on a row of cards. Each card is known by its span, so a row may be the meetings, or
// one partner's visits.
import json { Json }
import ./calendar { Instant }
import ./gifts { Keepsake }
import ./moves { Move, find_moves, is_near }
import ./spans { Span, are_separate }

must only panic explicitly

// At the span that includes `instant`, `giver` means to hand over `keepsake`.
pub data Choice<Giver> { keepsake: Keepsake, giver: Giver, instant: Instant }
pub Choice<Giver: Json> is Json

fn Choice.is_about(self, span: Span, keepsake: Keepsake) -> Bool {
  @keepsake == keepsake and span.includes(@instant)
}

pub fn giver_in<Giver: Equal + Copy>(
  choices: [Choice<Giver>],
  span: Span,
  keepsake: Keepsake,
) -> Giver? {
  claim if result is some(who) {
    any it in choices {
      it.giver == who and it.keepsake == keepsake and span.first <= it.instant <= span.last
    }
  } else {
    every it in choices {
      it.keepsake != keepsake or it.instant < span.first or span.last < it.instant
    }
  }

  choices.first_where(choice => choice.is_about(span, keepsake))?.giver
}

// Says who gives a keepsake at a span, or with none, that nobody does.
pub fn set_giver_in<Giver: Equal + Copy>(
  edit choices: List<Choice<Giver>>,
  span: Span,
  keepsake: Keepsake,
  giver: Giver?,
) {
  from giver

  claim giver_in(choices, span, keepsake) == giver

  // The choices about other keepsakes, and at other spans, stay as they were.
  claim every other: Span {
    every thing: Keepsake {
      if thing != keepsake or other.last < span.first or span.last < other.first {
        giver_in(choices, other, thing) == giver_in(old choices, other, thing)
      }
    }
  }

  choices.retain(choice => not choice.is_about(span, keepsake))
  if giver is some(who) {
    choices.push(Choice { keepsake, giver: who, instant: span.middle() })
  }
}

// The choices once the spans have changed from `earlier` to `later`. They go along with a
// span that has only moved a little, and are dropped with one that's gone.
pub fn carry<Giver: Equal + Copy>(
  choices: [Choice<Giver>],
  earlier: [Span],
  later: [Span],
) -> List<Choice<Giver>> {
  proved require are_separate(earlier) and are_separate(later)
  claim every choice in result { came_along(choices, earlier, later, choice) }
  claim every span in earlier {
    every keepsake: Keepsake { is_not_lost(choices, result, earlier, later, span, keepsake) }
  }

  claim every span in earlier {
    if later.has(span) {
      every keepsake: Keepsake {
        giver_in(result, span, keepsake) == giver_in(choices, span, keepsake)
      }
    }
  }

  claim every span in later {
    every keepsake: Keepsake {
      giver_in(result, span, keepsake)
        == inherited(choices, find_moves(earlier, later), span, keepsake)
    }
  }

  // Going by the choices keeps their order, so a line that's drawn where it was changes nothing.
  var carried = List<Choice<Giver>>()
  moves = find_moves(earlier, later)
  for done, choice in choices {
    invariant every it in carried { came_along(choices, earlier, later, it) }
    invariant every span in later {
      every keepsake: Keepsake {
        giver_in(carried, span, keepsake) is none
          or giver_in(carried, span, keepsake) == inherited(choices, moves, span, keepsake)
      }
    }

    invariant every it in choices[..done] {
      every move in moves {
        if move.from.includes(it.instant) { giver_in(carried, move.to, it.keepsake) is not none }
      }
    }

    move = moves.first_where(it => it.from.includes(choice.instant)) else continue
    giver = inherited(choices, moves, move.to, choice.keepsake)
    set_giver_in(edit carried, move.to, choice.keepsake, giver)
  }

  carried
}

// Who gives a keepsake at a span, going by the cards of those that have become it.
fn inherited<Giver: Equal + Copy>(
  choices: [Choice<Giver>],
  moves: [Move],
  span: Span,
  keepsake: Keepsake,
) -> Giver? {
  claim (result is none) == every move in moves {
    move.to != span or giver_in(choices, move.from, keepsake) is none
  }

  // Of those that have a choice, it follows the one whose middle moved least, or else the earlier.
  claim if result is some(giver) {
    any winner in moves {
      winner.to == span
        and giver_in(choices, winner.from, keepsake) == giver
        and every rival in moves {
          if rival.to == span and giver_in(choices, rival.from, keepsake) is not none {
            winner.length() < rival.length()
              or (winner.length() == rival.length() and winner.from.first <= rival.from.first)
          }
        }
    }
  }

  rivals = moves.filter(it => it.to == span and giver_in(choices, it.from, keepsake) is not none)
  winner = try rivals.min_by(it => (it.length(), it.from.first))
  giver_in(choices, winner.from, keepsake)
}

pub proof fn carry_goes_by_the_cards<Giver: Equal + Copy>(
  one: [Choice<Giver>],
  other: [Choice<Giver>],
  earlier: [Span],
  later: [Span],
) {
  require are_separate(earlier) and are_separate(later) and show_the_same(one, other, earlier)
  require carry(one, earlier, later) returns _ and carry(other, earlier, later) returns _
  claim show_the_same(carry(one, earlier, later), carry(other, earlier, later), later)
}

pub spec fn show_the_same<Giver: Equal + Copy>(
  one: [Choice<Giver>],
  other: [Choice<Giver>],
  spans: [Span],
) -> Bool {
  every span in spans {
    every keepsake: Keepsake {
      giver_in(one, span, keepsake) == giver_in(other, span, keepsake)
    }
  }
}

pub spec fn came_along<Giver: Equal + Copy>(
  before: [Choice<Giver>],
  earlier: [Span],
  later: [Span],
  choice: Choice<Giver>,
) -> Bool {
  any from in earlier {
    giver_in(before, from, choice.keepsake) == choice.giver
      and any to in later { to.middle() == choice.instant and is_near(from, to) }
  }
}

// If a span with a choice changes, and a new or changed one is near it, then one of those still
// has a choice about that keepsake.
pub spec fn is_not_lost<Giver: Equal + Copy>(
  before: [Choice<Giver>],
  after: [Choice<Giver>],
  earlier: [Span],
  later: [Span],
  from: Span,
  keepsake: Keepsake,
) -> Bool {
  nearby = later.filter(to => not earlier.has(to) and is_near(from, to))
  later.has(from)
    or giver_in(before, from, keepsake) is none
    or nearby.is_empty()
    or any to in nearby { giver_in(after, to, keepsake) is not none }
}
