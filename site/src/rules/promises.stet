// What's chosen on the cards of a list of meetings.
import json { Json }
import ./calendar { Instant }
import ./gifts { Keepsake }
import ./meetings { Meeting, are_separate }
import ./moves { Move, find_moves, is_near }

must only panic explicitly

// At the meeting that includes `instant`, `giver` means to hand over `keepsake`.
pub data Promise<Giver> { keepsake: Keepsake, giver: Giver, instant: Instant }
pub Promise<Giver: Json> is Json

fn Promise.is_about(self, meeting: Meeting, keepsake: Keepsake) -> Bool {
  @keepsake == keepsake and meeting.includes(@instant)
}

pub fn giver_in<Giver: Equal + Copy>(
  promises: [Promise<Giver>],
  meeting: Meeting,
  keepsake: Keepsake,
) -> Giver? {
  claim if result is some(who) {
    any it in promises {
      it.giver == who and it.keepsake == keepsake and meeting.first <= it.instant <= meeting.last
    }
  } else {
    every it in promises {
      it.keepsake != keepsake or it.instant < meeting.first or meeting.last < it.instant
    }
  }

  promises.first_where(promise => promise.is_about(meeting, keepsake))?.giver
}

// Says who gives a keepsake at a meeting, or with none, that nobody does.
pub fn set_giver_in<Giver: Equal + Copy>(
  edit promises: List<Promise<Giver>>,
  meeting: Meeting,
  keepsake: Keepsake,
  giver: Giver?,
) {
  from giver

  claim giver_in(promises, meeting, keepsake) == giver

  // The choices about other keepsakes, and at other meetings, stay as they were.
  claim every other: Meeting {
    every thing: Keepsake {
      if thing != keepsake or other.last < meeting.first or meeting.last < other.first {
        giver_in(promises, other, thing) == giver_in(old promises, other, thing)
      }
    }
  }

  promises.retain(promise => not promise.is_about(meeting, keepsake))
  if giver is some(who) {
    promises.push(Promise { keepsake, giver: who, instant: meeting.middle() })
  }
}

// The promises once the meetings have changed from `earlier` to `later`. They go along with a
// meeting that has only moved a little, and are dropped with one that's gone.
pub fn carry<Giver: Equal + Copy>(
  promises: [Promise<Giver>],
  earlier: [Meeting],
  later: [Meeting],
) -> List<Promise<Giver>> {
  proved require are_separate(earlier) and are_separate(later)
  claim every promise in result { came_along(promises, earlier, later, promise) }
  claim every meeting in earlier {
    every keepsake: Keepsake {
      is_not_lost(promises, result, earlier, later, meeting, keepsake)
    }
  }

  claim every meeting in earlier {
    if later.has(meeting) {
      every keepsake: Keepsake {
        giver_in(result, meeting, keepsake) == giver_in(promises, meeting, keepsake)
      }
    }
  }

  claim every meeting in later {
    every keepsake: Keepsake {
      giver_in(result, meeting, keepsake)
        == inherited(promises, find_moves(earlier, later), meeting, keepsake)
    }
  }

  // Going by the promises keeps their order, so a line that's drawn where it was changes nothing.
  var carried = List<Promise<Giver>>()
  moves = find_moves(earlier, later)
  for done, promise in promises {
    invariant every it in carried { came_along(promises, earlier, later, it) }
    invariant every meeting in later {
      every keepsake: Keepsake {
        giver_in(carried, meeting, keepsake) is none
          or giver_in(carried, meeting, keepsake) == inherited(promises, moves, meeting, keepsake)
      }
    }

    invariant every it in promises[..done] {
      every move in moves {
        if move.from.includes(it.instant) { giver_in(carried, move.to, it.keepsake) is not none }
      }
    }

    move = moves.first_where(it => it.from.includes(promise.instant)) else continue
    giver = inherited(promises, moves, move.to, promise.keepsake)
    set_giver_in(edit carried, move.to, promise.keepsake, giver)
  }

  carried
}

// Who gives a keepsake at a meeting, going by the cards of those that have become it.
fn inherited<Giver: Equal + Copy>(
  promises: [Promise<Giver>],
  moves: [Move],
  meeting: Meeting,
  keepsake: Keepsake,
) -> Giver? {
  claim (result is none) == every move in moves {
    move.to != meeting or giver_in(promises, move.from, keepsake) is none
  }

  // Of those that have a choice, it follows the one whose middle moved least, or else the earlier.
  claim if result is some(giver) {
    any winner in moves {
      winner.to == meeting
        and giver_in(promises, winner.from, keepsake) == giver
        and every rival in moves {
          if rival.to == meeting and giver_in(promises, rival.from, keepsake) is not none {
            winner.length() < rival.length()
              or (winner.length() == rival.length() and winner.from.first <= rival.from.first)
          }
        }
    }
  }

  rivals =
    moves.filter(it => it.to == meeting and giver_in(promises, it.from, keepsake) is not none)
  winner = try rivals.min_by(it => (it.length(), it.from.first))
  giver_in(promises, winner.from, keepsake)
}

pub proof fn carry_goes_by_the_cards<Giver: Equal + Copy>(
  one: [Promise<Giver>],
  other: [Promise<Giver>],
  earlier: [Meeting],
  later: [Meeting],
) {
  require are_separate(earlier) and are_separate(later) and show_the_same(one, other, earlier)
  require carry(one, earlier, later) returns _ and carry(other, earlier, later) returns _
  claim show_the_same(carry(one, earlier, later), carry(other, earlier, later), later)
}

pub spec fn show_the_same<Giver: Equal + Copy>(
  one: [Promise<Giver>],
  other: [Promise<Giver>],
  meetings: [Meeting],
) -> Bool {
  every meeting in meetings {
    every keepsake: Keepsake {
      giver_in(one, meeting, keepsake) == giver_in(other, meeting, keepsake)
    }
  }
}

pub spec fn came_along<Giver: Equal + Copy>(
  before: [Promise<Giver>],
  earlier: [Meeting],
  later: [Meeting],
  promise: Promise<Giver>,
) -> Bool {
  any from in earlier {
    giver_in(before, from, promise.keepsake) == promise.giver
      and any to in later { to.middle() == promise.instant and is_near(from, to) }
  }
}

// If a meeting with a choice changes, and a new or changed one is near it, then one of those still
// has a choice about that keepsake.
pub spec fn is_not_lost<Giver: Equal + Copy>(
  before: [Promise<Giver>],
  after: [Promise<Giver>],
  earlier: [Meeting],
  later: [Meeting],
  from: Meeting,
  keepsake: Keepsake,
) -> Bool {
  nearby = later.filter(to => not earlier.has(to) and is_near(from, to))
  later.has(from)
    or giver_in(before, from, keepsake) is none
    or nearby.is_empty()
    or any to in nearby { giver_in(after, to, keepsake) is not none }
}
