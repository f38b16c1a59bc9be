// Puts a diary's entries into its owner's words.
import ./calendar { Instant, Partner, instant_name, length_name }
import ./diary { Entry, write_diary }
import ./journey { Leg }
import ./meetings { Meeting }
import ./phrases { meeting_place, ordinal, the }
import ./story { Story }
import ./town { whereabouts }

pub data Passage {
  instant: Instant,
  text: Text,
  is_meeting: Bool = false,
  is_paradox: Bool = false,
}

// Two sides of the same small thing: first as it's told by the one who has had fewer meetings so
// far, and then by the one who has had more. THEY stands for the other partner.
const incidents: List<(Text, Text)> = [
  ("THEY held my hand for much too long.", "I held on for as long as I could."),
  ("THEY laughed at a joke that I haven't told yet.", "I laughed too early at the joke."),
  ("THEY already knew how I take my tea.", "I brought tea, and forgot to ask how."),
  ("THEY hummed a tune, and said that I'd taught it.", "I hummed our tune, and got a blank look."),
  ("THEY forgave me, and wouldn't say what for.", "I said that it was all forgiven."),
]

pub fn passages(story: Story, who: Partner) -> List<Passage> {
  entries = write_diary(story, who).map(entry => Passage {
    instant: entry.instant,
    text: sentences(story, who, entry).join(" "),
    is_meeting: entry.meeting is not none,
    is_paradox: (entry.got + entry.gave).any(leg => leg.source == :nowhere),
  })

  [opening(story, who)] + entries + [closing(story, who)]
}

fn opening(story: Story, who: Partner) -> Passage {
  instant = who.other().final_instant()
  place = whereabouts(story.lines.of(who).position(instant))
  Passage { instant, text: "Began my week {place}, with all of it ahead of me." }
}

fn closing(story: Story, who: Partner) -> Passage {
  instant = who.final_instant()
  place = whereabouts(story.lines.of(who).position(instant))
  kept = story.legs()
    .filter(leg => leg.holder == who and leg.ending == :kept)
    .map(leg => the(leg.keepsake))
  luggage = if kept.is_empty() { "" } else { ", still carrying {kept.join(" and ")}" }
  thought = if story.meetings.is_empty() {
    "I keep feeling that I missed someone."
  } else {
    "{who.other().title} is just beginning, and has it all to come."
  }

  Passage { instant, text: "Ended my week {place}{luggage}. {thought}" }
}

fn sentences(story: Story, who: Partner, entry: Entry) -> List<Text> {
  them = who.other().them
  var told = List<Text>()
  if entry.meeting is some(meeting) { told.push(about_meeting(story, who, meeting)) }
  for leg in entry.got { told.push(about_getting(story, leg)) }
  for leg in entry.gave {
    if leg.ending != :handed_over { continue }
    reason = if leg.source == :nowhere {
      ", so that {who.other().they} would have it to give to me"
    } else {
      ""
    }

    told.push("I gave {them} {the(leg.keepsake)}{reason}.")
  }

  for keepsake in entry.could_not_give {
    told.push("I meant to give {them} {the(keepsake)}, but I didn't have it.")
  }

  for gift in entry.occasions {
    told.push("Brought {the(gift.keepsake)} to {gift.occasion.place.mention}, {gift.purpose}.")
  }

  for errand in entry.errands {
    told.push("Went to {errand.spot.place.mention} to {errand.task}.")
  }

  told
}

fn about_meeting(story: Story, who: Partner, meeting: Meeting) -> Text {
  other = who.other()
  count = story.meetings.size
  mine = story.meetings.count(it => who.lived(it.middle()) <= who.lived(meeting.middle()))
  theirs = count + 1 - mine
  length = if meeting.first == meeting.last {
    ""
  } else {
    ", and we had {length_name(meeting.last - meeting.first)} together"
  }

  met = "Met {other.title} {meeting_place(meeting, story.lines.ada)}{length}."
  if count == 1 {
    return "{met} It was the only time, so hello had to do for goodbye as well."
  }

  if mine == theirs {
    return "{met} It was the {ordinal(mine)} time for us both. For once, we knew each other equally well."
  }

  (early, late) = incidents[(min(mine, theirs) - 1) % incidents.size]
  incident = if mine < theirs { early.replace("THEY", capitalized(other.they)) } else { late }
  "{met} For me it was our {rank(mine, count)} meeting, and for {other.them} our {rank(theirs, count)}. {incident}"
}

fn rank(number: Int, count: Int) -> Text {
  if number == 1 { "first" } else if number == count { "last" } else { ordinal(number) }
}

fn about_getting(story: Story, leg: Leg) -> Text {
  gave = "{capitalized(leg.holder.other().they)} gave me {the(leg.keepsake)}"
  has_its_twin = story.legs().any(other => {
    other != leg
      and other.keepsake == leg.keepsake
      and other.holder == leg.holder
      and other.includes(leg.from)
  })

  match leg.source {
    :found => {
      place = whereabouts(story.lines.of(leg.holder).position(leg.from))
      "{capitalized(leg.keepsake.verb)} {the(leg.keepsake)} {place}."
    }
    :received if has_its_twin => "{gave}, and now I have it twice."
    :received => "{gave}."
    :nowhere => "{gave}, which nobody ever {leg.keepsake.verb}."
  }
}

fn capitalized(word: Str) -> Text {
  word.first_bytes(1).upper_ascii() + (word.strip_prefix(word.first_bytes(1)) else word)
}

// Both diaries as plain text, to keep.
pub fn transcript(title: Str, story: Story) -> Text {
  var text = "{title}\n"
  for who in Partner.all {
    text.add("\n{who.title}'s diary\n")
    for passage in passages(story, who) {
      flag = if passage.is_paradox { " [Paradox]" } else { "" }
      text.add("{instant_name(passage.instant)}: {passage.text}{flag}\n")
    }
  }

  text
}
