import json { Json }
import ./calendar { Hour, Instant, Partner }
import ./route { Lines }
import ./town { Place }

// `verb` is how someone first comes by it.
pub table Keepsake | title: Str  | verb: Str {
  bouquet          | "Bouquet"   | "picked"
  newspaper        | "Newspaper" | "bought"
  ring             | "Ring"      | "bought"
  cake             | "Cake"      | "baked"
  umbrella         | "Umbrella"  | "found"
  cheese           | "Cheese"    | "bought"
  key              | "Key"       | "found"
  fish             | "Fish"      | "bought"
  letter           | "Letter"    | "wrote"
  sapling          | "Sapling"   | "potted"
  watch            | "Watch"     | "made"
}

pub Keepsake is Json

// A point on the chart that one partner's line has to pass through.
pub data Spot { who: Partner, hour: Hour, place: Place }

pub fn Spot.instant(self) -> Instant { 2 * @hour }

pub fn Spot.is_reached(self, lines: Lines) -> Bool {
  // It counts when the line that's drawn is at the marker, and only the line of the marker's owner.
  claim if @who == :ada {
    result == (lines.ada.position(@instant()) == 2 * Int(@place))
  }

  claim if @who == :otto {
    result == (lines.otto.position(@instant()) == 2 * Int(@place))
  }

  lines.of(@who).stops[@hour] == Int(@place)
}

// A keepsake grows older whichever way it's carried. Its age is counted in instants.
pub type AgeLimit = unlimited | at_most(Int) | at_least(Int)

pub table allows(limit: AgeLimit, age: Int) -> Bool {
  :unlimited       | _ => true
  :at_most(oldest) | _ => age <= oldest
  :at_least(least) | _ => age >= least
}

// A keepsake, where it comes from, and where it's wanted. One with no origin can only ever exist
// as a paradox. `purpose` ends a sentence, as in "for the quiz".
pub data Gift {
  keepsake: Keepsake,
  origin: Spot?,
  occasion: Spot,
  purpose: Text,
  age_limit: AgeLimit = :unlimited,
}

// Somewhere that a partner has promised to be. `task` follows "to", as in "wind the lamp".
pub data Errand { spot: Spot, task: Text }
