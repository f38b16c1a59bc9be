// Works out what has become of each span when a line is redrawn. The spans are either the meetings,
// or one partner's stays at the hiding place.
import ./calendar { instants_a_day }
import ./spans { Span, are_separate }

must only panic explicitly

pub data Move { from: Span, to: Span }

pub fn Move.length(self) -> Int {
  claim result == (@to.middle() - @from.middle()).abs()

  distance(@from, @to)
}

// What has become of each earlier span, unless it's gone. Several may have become the same one.
pub fn find_moves(earlier: [Span], later: [Span]) -> List<Move> {
  proved require are_separate(earlier) and are_separate(later)
  claim every move in result {
    earlier.has(move.from) and later.has(move.to) and is_near(move.from, move.to)
  }

  claim every one in result {
    every other in result { one.from != other.from or one == other }
  }

  // A span that doesn't change stays itself, and no other joins it.
  claim every move in result {
    if later.has(move.from) or earlier.has(move.to) { move.from == move.to }
  }

  // One is only gone if no new or changed span is near it.
  claim every from in earlier {
    if later.has(from) or any to in later { not earlier.has(to) and is_near(from, to) } {
      any move in result { move.from == from }
    }
  }

  pairs = pair_off(earlier, later)
  var moves = List<Move>()
  for done, from in earlier {
    invariant every move in moves { earlier[..done].has(move.from) }

    to = pairs.first_where(it => it.from == from)?.to
      else successor(from, earlier, later)
      else continue
    moves.push(Move { from, to })
  }

  moves
}

// Pairs the spans that have changed with what they've changed into, one to one and in order.
// Sending each to its nearest wouldn't do, since two that move together may have the same nearest.
fn pair_off(earlier: [Span], later: [Span]) -> List<Move> {
  claim every move in result {
    not later.has(move.from) and later.has(move.to) and not earlier.has(move.to)
  }

  claim every move in result { earlier.has(move.from) and is_near(move.from, move.to) }

  arrived = later.filter(span => not earlier.has(span))

  // `best[n]` is the best way to pair the earlier spans so far with the first n that arrived.
  var best = List.filled(arrived.size + 1, List<Move>())
  for from in earlier.filter(span => not later.has(span)) {
    without = copy best
    for n, to in arrived {
      if cost(best[n]) <= cost(without[n + 1]) { best[n + 1] = best[n] }
      paired = without[n] + [Move { from, to }]
      if is_near(from, to) and cost(paired) < cost(best[n + 1]) { best[n + 1] = paired }
    }
  }

  best[arrived.size]
}

// It's best to pair as many as possible, then to pair those that overlap, and then to move them
// least.
fn cost(moves: [Move]) -> (Int, Int, Int) {
  (
    -moves.size,
    moves.count(move => not move.to.overlaps(move.from)),
    moves.sum(move => move.length()),
  )
}

// Where a span that isn't paired belongs: with one that overlaps it, which may be itself, or
// else with a new one within a day of it, or else with a changed one that's as near.
fn successor(span: Span, earlier: [Span], later: [Span]) -> Span? {
  claim if later.any(other => other.overlaps(span)) {
    result is some(found) and found.overlaps(span)
  }

  claim if later.any(other => not earlier.has(other) and is_near(span, other)) {
    result is not none
  }

  // It never takes over a different span that hasn't changed.
  claim if result is some(found) {
    later.has(found) and is_near(span, found) and (found.overlaps(span) or not earlier.has(found))
  }

  candidates = later.filter(other => {
    other.overlaps(span) or (not earlier.has(other) and is_near(span, other))
  })

  candidates.min_by(other => {
    is_new = not earlier.any(it => it.overlaps(other))
    (not other.overlaps(span), not is_new, distance(other, span))
  })
}

pub fn is_near(one: Span, other: Span) -> Bool {
  // A day is eight instants.
  claim result
    == ((one.first <= other.last and other.first <= one.last)
      or -8 <= one.middle() - other.middle() <= 8)

  one.overlaps(other) or distance(one, other) <= instants_a_day
}

fn distance(one: Span, other: Span) -> Int { (one.middle() - other.middle()).abs() }
