// Says how a gift is getting on, and what's in its way.
import ./calendar { Partner, instant_name, length_name }
import ./gifts { AgeLimit, Spot }
import ./holders { Holder }
import ./journey { Handover }
import ./mistiming { Mistiming, find_mistiming, later_fetch }
import ./phrases { where_and_when }
import ./route { Lines }
import ./story { Fate, MeetingLimit, Story }

pub table age_rule(limit: AgeLimit) -> Text? {
  :unlimited       => none
  :at_most(oldest) => "At most {length_name(oldest)} old"
  :at_least(least) => "At least {length_name(least)} old"
}

pub table meeting_rule(limit: MeetingLimit) -> Str? {
  :unlimited   => none
  :one_meeting => "They may meet once at most"
  :no_meetings => "They must never meet"
}

pub fn advice(fate: Fate, story: Story) -> Text {
  gift = fate.gift
  lines = story.lines
  origin = gift.origin else return circle_advice(fate, lines)
  if fate.is_settled(lines) { return "Delivered, {length_name(fate.journey.age())} old." }
  if fate.is_paradox() { return paradox_advice(fate) }

  last = fate.journey.legs.last() else return directions(origin)
  if not gift.occasion.is_reached(lines) { return directions(gift.occasion) }
  if age_complaint(fate, lines) is some(complaint) { return complaint }
  if find_mistiming(fate, story.meetings, story.visits) is some(mistiming) {
    return timing_advice(mistiming)
  }

  match last.holder {
    :ada => carrying_advice(:ada, gift.occasion, story)
    :otto => carrying_advice(:otto, gift.occasion, story)
    :hiding_place(place) =>
      "It has lain at {place.mention} since {instant_name(last.from)}, and nobody comes for it."
  }
}

fn paradox_advice(fate: Fate) -> Text {
  circle = if fate.circle_legs().any(leg => leg.holder is :hiding_place(_)) {
    "it's only left because it was taken"
  } else {
    "each got it from the other"
  }

  "Paradox: {circle}, and nobody ever {fate.gift.keepsake.verb} that one."
}

// For a gift that `holder` carries to the end of their week.
fn carrying_advice(holder: Partner, occasion: Spot, story: Story) -> Text {
  other = holder.other()
  if holder != occasion.who {
    remedy = match story.hiding_place {
      none => "give it to {other.title} at a meeting"
      some(place) if story.limit == :no_meetings => "leave it for {other.title} at {place.mention}"
      some(place) =>
        "leave it for {other.title} at {place.mention}, or give it to {other.them} at a meeting"
    }

    return "{holder.title} still has it when {holder.their} week ends. Have {holder.them} {remedy}."
  }

  missed =
    "By the time {holder.title} has it, {instant_name(occasion.instant())} is behind {holder.them}."
  if holder == :ada { return "{missed} Only Otto can carry it back." }
  place = story.hiding_place else return "{missed} Only Ada can carry it forward."
  "{missed} It only goes forward with Ada, or by lying at {place.mention}."
}

// What a card says of a handover that doesn't happen.
pub fn excuse(fate: Fate, handover: Handover) -> Text {
  who = handover.who
  if handover.deed is :takes(_) { return "{who.title} can't: it isn't there then." }
  plain = "{who.title} can't: {who.they} doesn't have it then."
  fetched = later_fetch(fate, handover) else return plain

  // One who's handed it before they fetch it doesn't only get it then.
  if fate.legs()
      .any(leg => leg.holder == Holder(who) and who.lived(leg.from) < who.lived(fetched)) {
    return "{plain} {who.title} fetches it on {instant_name(fetched)}."
  }

  "{who.title} can't: {who.they} only gets it on {instant_name(fetched)}."
}

fn timing_advice(mistiming: Mistiming) -> Text {
  (handover, marker) = (mistiming.handover.instant, mistiming.marker)
  deed = if mistiming.fault == :too_early { "only gets it" } else { "needs it" }
  way = if handover < marker.instant() { "Sunday" } else { "Monday" }
  (choice, rule) = if mistiming.handover.deed == :gives {
    ("handover", "Things change hands halfway through a meeting")
  } else {
    ("visit", "Things are left halfway through a visit")
  }

  remedy =
    "{marker.who.title} {deed} on {instant_name(marker.instant())}. Move the {choice} toward {way}."
  if not mistiming.is_marker_in_span { return remedy }
  "{rule}, on {instant_name(handover)}, but {remedy}"
}

fn directions(spot: Spot) -> Text {
  "Draw {spot.who.title}'s line through the marker {where_and_when(spot)}."
}

// Reports the nearest miss, if the gift passes through its occasion at the wrong age.
fn age_complaint(fate: Fate, lines: Lines) -> Text? {
  var ages = List<Int>(), age = 0
  for leg in fate.journey.legs {
    if leg.attends(fate.gift, lines) {
      ages.push(age + (fate.gift.occasion.instant() - leg.from).abs())
    }

    age += leg.length()
  }

  match fate.gift.age_limit {
    :unlimited => none
    :at_most(_) => "It gets there {length_name(try ages.min())} old. Find it a shorter way."
    :at_least(_) =>
      "It gets there only {length_name(try ages.max())} old. Send it a longer way round."
  }
}

fn circle_advice(fate: Fate, lines: Lines) -> Text {
  occasion = fate.gift.occasion
  if fate.has_arrived(lines) { return "A paradox, and right on time." }
  if not fate.is_paradox() {
    return "It needs a circle: Otto gives it at one meeting, and Ada at a later one."
  }

  if not occasion.is_reached(lines) { return directions(occasion) }
  "The circle has to take in {instant_name(occasion.instant())}."
}
