// What the tests of the rules share.
import codec
import sha256 { Sha256 }
import ./advice { age_rule }
import ./calendar { Instant, Partner }
import ./gifts { Spot }
import ./journey { Handover }
import ./phrases { where_and_when }
import ./week { Week }

pub fn by_ada(instant: Instant) -> Handover { Handover { who: :ada, instant } }
pub fn by_otto(instant: Instant) -> Handover { Handover { who: :otto, instant } }

pub fn leaves(who: Partner, instant: Instant) -> Handover {
  Handover { who, deed: :leaves(:market), instant }
}

pub fn takes(who: Partner, instant: Instant) -> Handover {
  Handover { who, deed: :takes(:market), instant }
}

fn marker(spot: Spot) -> Text { "{spot.who.title} {where_and_when(spot)}" }

// A week's markers and age limits, in words.
pub fn markers_of(week: Week) -> List<Text> {
  gifts = week.gifts.map(gift => {
    from = gift.origin.map(origin => marker(origin)) else "nowhere"
    "{gift.keepsake.name}: {from} > {marker(gift.occasion)}. {age_rule(gift.age_limit) else "Any age"}"
  })

  gifts + week.errands.map(errand => marker(errand.spot))
}

// A short stand-in for texts that are too long to write out in a test.
pub fn fingerprint(texts: [Text]) -> Text {
  var hash = Sha256()
  for text in texts { hash.add(text) }
  codec.hex(hash.digest()[..8])
}
