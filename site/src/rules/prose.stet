// Puts a diary's entries into its owner's words.
import ./calendar { Instant, Partner, instant_name, length_name }
import ./dates { date_given, date_got }
import ./diary { Attempt, Entry, Event, meetings_in, write_diary }
import ./holders { Holder }
import ./journey { Leg, passes }
import ./meetings { Meeting }
import ./phrases { ordinal, the }
import ./story { Fate, Story }
import ./town { whereabouts }

pub data Passage {
  instant: Instant,
  events: List<Event> = [],
  text: Text,
  is_meeting: Bool = false,
  is_paradox: Bool = false,
}

// Two sides of the same small thing: first as it's told by the one who has had fewer meetings so
// far, and then by the one who has had more. THEY stands for the other partner.
const incidents: List<(Text, Text)> = [
  ("THEY held my hand for much too long.", "I held on for as long as I could."),
  ("THEY laughed at a joke that I haven't told yet.", "I laughed too early at the joke."),
  ("THEY already knew how I take my tea.", "I brought tea, and forgot to ask how."),
  ("THEY hummed a tune, and said that I'd taught it.", "I hummed our tune, and got a blank look."),
  ("THEY forgave me, and wouldn't say what for.", "I said that it was all forgiven."),
]

// A diary as the page shows it.
pub fn passages(story: Story, who: Partner) -> List<Passage> {
  claim meetings_told(result)
    == if who == :ada { story.meetings } else { story.meetings.reversed() }
  claim every later in 0..result.size {
    every earlier in 0..later {
      who.lived(result[earlier].instant) <= who.lived(result[later].instant)
    }
  }

  // The brief's second rule, as it's read: whatever a sentence gives away, an earlier sentence got.
  claim every page, passage in result {
    every at, event in passage.events {
      if event is :gave(leg) {
        passage.events[..at].has(:got(leg))
          or any earlier in result[..page] { earlier.events.has(:got(leg)) }
      }
    }
  }

  // It tells of every keepsake that its owner got or handed over, at its date, and of no other.
  claim every leg: Leg {
    every instant: Instant {
      is_theirs = story.legs().has(leg) and leg.holder == Holder(who)
      tells(result, instant, :got(leg)) == (is_theirs and date_got(story, who, leg) == instant)
        and tells(result, instant, :gave(leg))
          == (is_theirs and date_given(story, who, leg) == instant and leg.is_handed_over())
    }
  }

  // A meeting is told when the diary's owner arrives, and has a heart.
  claim every passage in result {
    passage.is_meeting == (any event in passage.events { event is :met(_) })
      and every event in passage.events {
        if event is :met(meeting) {
          passage.instant == if who == :ada { meeting.first } else { meeting.last }
        }
      }
  }

  // A passage is flagged exactly when it tells of a keepsake from nowhere.
  claim every passage in result {
    passage.is_paradox
      == any event in passage.events { event is :got(leg) | :gave(leg) and leg.is_paradox() }
  }

  // Between the opening and the closing, the words are a sentence for each event, in that order.
  claim every page in 1..result.size - 1 {
    events = result[page].events
    if every event in events { sentence(story, who, event) returns _ } {
      result[page].text == events.map(event => sentence(story, who, event)).join(" ")
    }
  }

  entries = write_diary(story, who)
  told = [opening(story, who)] + entries.map(entry => passage_for(story, who, entry))
  prove every n in 0..=entries.size { meetings_told(told[..n + 1]) == meetings_in(entries[..n]) }
  diary = told + [closing(story, who)]

  // Entry `i` is passage `i + 1`, so what's known of the entries carries over.
  prove diary.size == entries.size + 2
    and diary[0].events.is_empty()
    and diary[entries.size + 1].events.is_empty()
  prove every i, entry in entries {
    diary[i + 1].instant == entry.instant and diary[i + 1].events == entry.events()
  }

  prove every page in 1..=entries.size {
    diary[page].instant == entries[page - 1].instant
      and diary[page].events == entries[page - 1].events()
  }

  prove every i, entry in entries {
    every leg: Leg {
      diary[i + 1].events.has(:got(leg)) == entry.got.has(leg)
        and diary[i + 1].events.has(:gave(leg)) == (entry.gave.has(leg) and leg.is_handed_over())
    }
  }

  prove every leg in story.legs() {
    if leg.holder == Holder(who) { tells(diary, date_got(story, who, leg), :got(leg)) }
  }

  prove every leg in story.legs() {
    if leg.holder == Holder(who) and leg.is_handed_over() {
      tells(diary, date_given(story, who, leg), :gave(leg))
    }
  }

  diary
}

fn passage_for(story: Story, who: Partner, entry: Entry) -> Passage {
  events = entry.events()
  Passage {
    instant: entry.instant,
    text: events.map(event => sentence(story, who, event)).join(" "),
    is_meeting: entry.meeting is not none,
    is_paradox: events.any(event => event.is_paradox()),
    events,
  }
}

fn opening(story: Story, who: Partner) -> Passage {
  instant = who.other().final_instant()
  place = whereabouts(story.lines.of(who).position(instant))
  Passage { instant, text: "Began my week {place}, with all of it ahead of me." }
}

fn closing(story: Story, who: Partner) -> Passage {
  instant = who.final_instant()
  place = whereabouts(story.lines.of(who).position(instant))
  kept = story.legs()
    .filter(leg => leg.holder == Holder(who) and leg.ending == :kept)
    .map(leg => the(leg.keepsake))
  luggage = if kept.is_empty() { "" } else { ", still carrying {kept.join(" and ")}" }
  thought = if story.meetings.is_empty() {
    "I keep feeling that I missed someone."
  } else {
    "{who.other().title} is just beginning, and has it all to come."
  }

  Passage { instant, text: "Ended my week {place}{luggage}. {thought}" }
}

fn sentence(story: Story, who: Partner, event: Event) -> Text {
  match event {
    :met(meeting) => about_meeting(story, who, meeting)
    :got(leg) => about_getting(story, who, leg)
    :gave(leg) => about_giving(story, who, leg)
    :could_not(attempt) => about_trying(who, attempt)
    :brought(gift) =>
      "Brought {the(gift.keepsake)} to {gift.occasion.place.mention}, {gift.purpose}."
    :ran(errand) => "Went to {errand.spot.place.mention} to {errand.task}."
  }
}

fn about_meeting(story: Story, who: Partner, meeting: Meeting) -> Text {
  other = who.other()
  count = story.meetings.size
  mine = story.meetings.count(it => who.lived(it.middle()) <= who.lived(meeting.middle()))
  theirs = count + 1 - mine
  length = if meeting.first == meeting.last {
    ""
  } else {
    ", and we had {length_name(meeting.last - meeting.first)} together"
  }

  place = whereabouts(story.lines.of(who).position(meeting.arrival(who)))
  met = "Met {other.title} {place}{length}."
  if count == 1 {
    return "{met} It was the only time, so hello had to do for goodbye as well."
  }

  if mine == theirs {
    return "{met} It was the {ordinal(mine)} time for us both. For once, we knew each other equally well."
  }

  (early, late) = incidents[(min(mine, theirs) - 1) % incidents.size]
  incident = if mine < theirs { early.replace("THEY", capitalized(other.they)) } else { late }
  "{met} For me it was our {rank(mine, count)} meeting, and for {other.them} our {rank(theirs, count)}. {incident}"
}

fn rank(number: Int, count: Int) -> Text {
  if number == 1 { "first" } else if number == count { "last" } else { ordinal(number) }
}

fn about_getting(story: Story, who: Partner, leg: Leg) -> Text {
  (name, verb) = (the(leg.keepsake), leg.keepsake.verb)
  got = if leg.giver() is some(:hiding_place(place)) {
    "Took {name} from its hiding place at {place.mention}"
  } else {
    "{capitalized(who.other().they)} gave me {name}"
  }

  // A meeting's gift counts from the arrival, along with the others that are in hand by then.
  date = date_got(story, who, leg)
  held = story.legs().count(it => {
    it.keepsake == leg.keepsake and it.holder == leg.holder and (it == leg or it.includes(date))
  })

  match leg.source {
    :found => "{capitalized(verb)} {name} {whereabouts(story.lines.of(who).position(leg.from))}."
    :received(_) if held > 2 => "{got}, and now I have it {held} times."
    :received(_) if held == 2 => "{got}, and now I have it twice."
    :received(_) => "{got}."
    :nowhere(:hiding_place(_)) => "{got}, though nobody ever {verb} that one."
    :nowhere(_) => "{got}, which nobody ever {verb}."
  }
}

fn about_giving(story: Story, who: Partner, leg: Leg) -> Text {
  if leg.ending is :handed_over(:hiding_place(place)) {
    reason = if leg.is_paradox() { ", so that it would be there to take" } else { "" }
    return "Left {the(leg.keepsake)} hidden at {place.mention}{reason}."
  }

  other = who.other()
  gave = "I gave {other.them} {the(leg.keepsake)}"
  if not leg.is_paradox() { return "{gave}." }
  is_given_back = story.legs().any(next => {
    next.keepsake == leg.keepsake
      and next.from == leg.to
      and next.is_paradox()
      and next.ending == :handed_over(leg.holder)
  })

  "{gave}, so that {other.they} would have it to {if is_given_back { "give to me" } else { "hide" }}."
}

fn about_trying(who: Partner, attempt: Attempt) -> Text {
  name = the(attempt.keepsake)
  match attempt.deed {
    :gives => "I meant to give {who.other().them} {name}, but I didn't have it."
    :leaves(place) => "I meant to leave {name} at {place.mention}, but I didn't have it."
    :takes(place) => "I meant to take {name} from {place.mention}, but it wasn't there."
  }
}

fn capitalized(word: Str) -> Text {
  word.first_bytes(1).upper_ascii() + (word.strip_prefix(word.first_bytes(1)) else word)
}

// Both diaries as plain text, to keep.
pub fn transcript(title: Str, story: Story) -> Text {
  var text = "{title}\n"
  for who in Partner.all {
    text.add("\n{who.title}'s diary\n")
    for passage in passages(story, who) {
      flag = if passage.is_paradox { " [Paradox]" } else { "" }
      text.add("{instant_name(passage.instant)}: {passage.text}{flag}\n")
    }
  }

  text
}

// The two diaries on the page tell the same week.
pub proof fn diaries_agree(story: Story, who: Partner) {
  require passages(story, who) returns _ and passages(story, who.other()) returns _

  spec mine = passages(story, who)
  spec theirs = passages(story, who.other())

  // The brief's first rule: both diaries list the same meetings, in exactly opposite order.
  claim meetings_told(mine) == meetings_told(theirs).reversed()

  // What one says was given, the other says was got, and the other way round.
  claim every given: Leg {
    if tells(mine, date_given(story, who, given), :gave(given))
        and given.ending is not :handed_over(:hiding_place(_)) {
      any got in story.legs() {
        passes(given, got) and tells(theirs, date_got(story, who.other(), got), :got(got))
      }
    }
  }

  claim every got: Leg {
    if tells(mine, date_got(story, who, got), :got(got)) and got.giver() is some(:ada | :otto) {
      any given in story.legs() {
        passes(given, got) and tells(theirs, date_given(story, who.other(), given), :gave(given))
      }
    }
  }
}

// If someone is at an occasion without its gift, and only gets it afterward, then neither diary has
// them get it by then.
pub proof fn late_gifts_are_told_late(story: Story, fate: Fate, leg: Leg, date: Instant) {
  spec who = fate.gift.occasion.who
  spec due = who.lived(2 * fate.gift.occasion.hour)

  require story.fates.has(fate) and leg.keepsake == fate.gift.keepsake
  require fate.gift.occasion.is_reached(story.lines) and not fate.has_arrived(story.lines)
  require passages(story, who) returns _ and passages(story, who.other()) returns _

  claim if due < who.lived(leg.from) and tells(passages(story, who), date, :got(leg)) {
    due < who.lived(date)
  }

  claim if due < who.lived(leg.to) and tells(passages(story, who.other()), date, :gave(leg)) {
    due < who.lived(date)
  }
}

spec fn meetings_told(diary: [Passage]) -> [Meeting] {
  diary.flat_map(passage => passage.events.filter_map(event => event.meeting()))
}

spec fn tells(diary: [Passage], instant: Instant, event: Event) -> Bool {
  any passage in diary { passage.instant == instant and passage.events.has(event) }
}
