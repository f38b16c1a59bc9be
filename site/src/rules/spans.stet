import ./calendar { Instant, Partner }

must only panic explicitly

// The time that a meeting or a visit takes, from its first instant to its last.
pub data Span { first: Instant, last: Instant } where first <= last

// The instant at which keepsakes change hands. It's the same for both, whichever way they live.
pub fn Span.middle(self) -> Instant {
  claim @first <= result <= @last
  claim 0 <= (@last - result) - (result - @first) <= 1

  (@first + @last) / 2
}

// The instant at which the span begins for one partner, in their own direction of time.
pub fn Span.arrival(self, who: Partner) -> Instant {
  claim @includes(result)
  claim every instant in @first..=@last { who.lived(result) <= who.lived(instant) }

  if who == :ada { @first } else { @last }
}

pub fn Span.includes(self, instant: Instant) -> Bool { @first <= instant <= @last }

pub fn Span.overlaps(self, other: Span) -> Bool { @first <= other.last and other.first <= @last }

pub spec fn are_separate(spans: [Span]) -> Bool {
  every later in 0..spans.size {
    every earlier in 0..later { spans[earlier].last < spans[later].first }
  }
}
