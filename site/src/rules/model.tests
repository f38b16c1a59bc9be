// A slow, plain model of a week, written from the rules in README.md. It reads the stops, the
// promises and the markers, and calls none of the code that it checks.
import ./advice { advice, excuse }
import ./calendar { Partner, instant_name }
import ./gifts { Gift, Spot }
import ./plan { Plan }
import ./prose { passages }
import ./samples { Kind, Sample }
import ./town { Place }
import ./week { Week }

// Within an instant, a diary tells things in this order.
type Stage = meeting | getting | occasion | giving | failing | errand

data Note { who: Partner, instant: Int, stage: Stage, words: Text }

// Here none stands for the hiding place.
data Choice { from: Partner?, to: Partner? }

data Model {
  hiding_place: Place?,
  has_lain_since: Int? = none,
  notes: List<Note> = [],
  datings: List<Dating> = [],
  circles: Int = 0,
  makes_sense: Bool = true,
  has_passed_occasion: Bool = false,
}

fn stops_of(plan: Plan, who: Partner) -> List<Int> {
  (if who == :ada { plan.lines.ada.stops } else { plan.lines.otto.stops }).map(stop => Int(stop))
}

fn is_at(plan: Plan, spot: Spot) -> Bool { stops_of(plan, spot.who)[spot.hour] == Int(spot.place) }

fn where_is(plan: Plan, who: Partner, instant: Int) -> Text {
  stops = stops_of(plan, who)
  (one, other) = (stops[instant / 2], stops[(instant + 1) / 2])
  if one == other { return "at {Place.all[one].mention}" }
  "between {Place.all[min(one, other)].mention} and {Place.all[max(one, other)].mention}"
}

fn are_together(plan: Plan, instant: Int) -> Bool {
  if not 0 <= instant <= 54 { return false }
  (hers, his) = (stops_of(plan, :ada), stops_of(plan, :otto))
  hour = instant / 2
  if instant % 2 == 0 { return hers[hour] == his[hour] }
  walk_together = hers[hour] == his[hour] and hers[hour + 1] == his[hour + 1]
  walk_together or (hers[hour] == his[hour + 1] and hers[hour + 1] == his[hour])
}

// The first and last instants of each meeting.
fn spans(plan: Plan) -> List<(Int, Int)> { stretches(instant => are_together(plan, instant)) }

fn stretches(holds: fn(Int) -> Bool) -> List<(Int, Int)> {
  instants = List.filled_by(55, instant => instant).filter(it => holds(it))
  lasts = instants.filter(it => not holds(it + 1))
  firsts = instants.filter(it => not holds(it - 1))
  List.filled_by(firsts.size, index => (Int(firsts[index]), Int(lasts[index])))
}

// The same for each of a partner's visits that has a card.
fn stays(plan: Plan, who: Partner, hiding_place: Place?) -> List<(Int, Int)> {
  stop = Int(hiding_place else return [])
  stops = stops_of(plan, who)
  stretches(now => 0 <= now <= 54 and stops[now / 2] == stop and stops[(now + 1) / 2] == stop)
    .filter(((first, last)) => not are_together(plan, (first + last) / 2))
}

// What's chosen for a gift at each instant.
fn choices_for(gift: Gift, plan: Plan, hiding_place: Place?) -> List<Choice?> {
  var choices = List.filled(55, List<Choice>().first())
  for (first, last) in spans(plan) {
    promise = plan.promises.first_where(
      it => it.keepsake == gift.keepsake and first <= it.instant <= last
    ) else continue
    choices[(first + last) / 2] = Choice {
      from: promise.giver,
      to: if promise.giver == :ada { Partner.otto } else { Partner.ada },
    }
  }

  for who in Partner.all {
    promises = if who == :ada { plan.at_her_visits } else { plan.at_his_visits }
    for (first, last) in stays(plan, who, hiding_place) {
      promise = promises.first_where(
        it => it.keepsake == gift.keepsake and first <= it.instant <= last
      ) else continue
      choices[(first + last) / 2] = if promise.giver == :visitor {
        Choice { from: who, to: none }
      } else {
        Choice { from: none, to: who }
      }
    }
  }

  choices
}

// The instants of the circle that the choice at `start` is in, if it's in one.
fn circle_through(start: Int, choices: [Choice?]) -> List<Int>? {
  var circle = List<Int>(), now = start
  while not circle.has(now) {
    circle.push(now)
    holder = (try choices[now]).to
    loop {
      now += if holder == Partner.otto { -1 } else { 1 }
      if not 0 <= now <= 54 { return none }
      if choices[now] is some(choice) and choice.from == holder { break }
    }
  }

  if now == start { circle } else { none }
}

fn Model.note(edit self, who: Partner, instant: Int, stage: Stage, words: Str) {
  @notes.push(Note { who, instant, stage, words })
}

fn Model.hand_over(edit self, gift: Gift, giver: Partner, instant: Int, is_paradox: Bool) {
  (taker, they, them) = if giver == :ada {
    (Partner.otto, "She", "him")
  } else {
    (Partner.ada, "He", "her")
  }

  name = gift.keepsake.name
  @note(giver, instant, :giving, "I gave {them} the {name}{if is_paradox { ", so" } else { "" }}")
  @note(
    taker,
    instant,
    :getting,
    "{they} gave me the {name}{if is_paradox { ", which" } else { "" }}",
  )
}

fn Model.make(edit self, gift: Gift, choice: Choice, instant: Int, is_paradox: Bool) {
  name = gift.keepsake.name
  place = "{@hiding_place?.mention else ""}{if is_paradox { "," } else { "" }}"
  match (choice.from, choice.to) {
    (some(who), some(_)) => @hand_over(gift, who, instant, is_paradox)
    (some(who), none) => @note(who, instant, :giving, "Left the {name} hidden at {place}")
    (none, some(who)) =>
      @note(who, instant, :getting, "Took the {name} from its hiding place at {place}")
    (none, none) => panic("somebody chose it")
  }
}

fn Model.bring(edit self, gift: Gift) {
  words = "Brought the {gift.keepsake.name} to {gift.occasion.place.mention}, {gift.purpose}"
  @note(gift.occasion.who, 2 * gift.occasion.hour, :occasion, words)
}

// Moves a gift one instant at a time, using up the handovers that it comes to. Says if it arrives.
fn Model.walk(edit self, gift: Gift, plan: Plan, edit choices: List<Choice?>) -> Bool {
  origin = gift.origin else return false
  if not is_at(plan, origin) { return false }
  var holder: Partner? = origin.who, now = 2 * Int(origin.hour), age = 0, since = 0
  @note(
    origin.who,
    now,
    :getting,
    "{gift.keepsake.verb} the {gift.keepsake.name} at {origin.place.mention}",
  )
  while 0 <= now <= 54 {
    is_ripe = match gift.age_limit {
      :unlimited => true
      :at_most(oldest) => age <= oldest
      :at_least(least) => age >= least
    }

    occasion = gift.occasion
    if holder == occasion.who and now == 2 * occasion.hour and is_at(plan, occasion) {
      @has_passed_occasion = true
      if is_ripe { return true }
    }

    if choices[now] is some(choice) and choice.from == holder {
      @make(gift, choice, now, false)
      holder = choice.to
      choices[now] = none
      since = now
    } else {
      now += if holder == Partner.otto { -1 } else { 1 }
      age += 1
    }
  }

  if holder is none { @has_lain_since = since }
  false
}

fn Model.add_gift(edit self, gift: Gift, plan: Plan) {
  var choices = choices_for(gift, plan, @hiding_place)
  var has_arrived = @walk(gift, plan, edit choices)
  var start = 0
  while start <= 54 {
    circle = circle_through(start, choices) else {
      start += 1
      continue
    }

    for now in circle {
      @make(gift, choices[now].take() else panic("it's chosen"), now, true)
    }

    @circles += 1
    due = 2 * gift.occasion.hour
    if gift.origin is not none {
      @makes_sense = false
    } else if start <= due and circle.any(now => due <= now) and is_at(plan, gift.occasion) {
      has_arrived = true
    }

    start = 0
  }

  (name, place) = (gift.keepsake.name, @hiding_place?.mention else "")
  for now, left_over in choices {
    choice = left_over else continue
    match (choice.from, choice.to) {
      (some(who), some(_)) => @note(
        who,
        now,
        :failing,
        "I meant to give {if who == :ada { "him" } else { "her" }} the {name}",
      )
      (some(who), none) => @note(who, now, :failing, "I meant to leave the {name} at {place}")
      (none, some(who)) => @note(who, now, :failing, "I meant to take the {name} from {place}")
      (none, none) => panic("somebody chose it")
    }
  }

  if has_arrived { @bring(gift) } else { @makes_sense = false }
}

// How many of a gift someone has by the end of an instant, going by that gift's notes.
fn held_after(notes: [Note], gift: Gift, who: Partner, instant: Int) -> Int {
  so_far = notes.filter(it => it.who == who and not lives_earlier(who, instant, it.instant))
  so_far.count(it => it.stage == :getting)
    - so_far.count(it => it.stage == :giving or (it.stage == :occasion and gift.origin is not none))
}

// Why a diary tells a sentence about a gift when it does.
type Dating =
  | in_its_own_time
  | on_arriving
  | fetched_since
  | brought_since
  | used_up_since
  | missed_since

// That reason, and the date. `notes` are the gift's, at the times when things really happen.
fn dating(note: Note, notes: [Note], gift: Gift, plan: Plan) -> (Dating, Int) {
  (who, middle) = (note.who, note.instant)
  if not ["gave", "to give"].any(it => note.words.contains(it)) {
    return (:in_its_own_time, middle)
  }

  (first, last) =
    spans(plan).first_where(span => span.0 <= middle <= span.1) else panic("it's at a meeting")
  arrival = if who == :ada { first } else { last }
  meanwhile = notes.filter(it => {
    it.who == who
      and lives_earlier(who, arrival, it.instant)
      and not lives_earlier(who, middle, it.instant)
  })

  if note.stage == :failing and held_after(notes, gift, who, arrival) > 0 {
    return (:used_up_since, middle)
  }

  due = 2 * Int(gift.occasion.hour)
  if note.stage == :getting
      and gift.occasion.who == who
      and is_at(plan, gift.occasion)
      and not lives_earlier(who, due, arrival)
      and lives_earlier(who, due, middle)
      and not notes.any(it => it.stage == :occasion) {
    return (:missed_since, middle)
  }

  if note.stage != :giving { return (:on_arriving, arrival) }
  if not note.words.ends_with(", so") and meanwhile.any(it => it.stage == :getting) {
    return (:fetched_since, middle)
  }

  if gift.origin is none
      and meanwhile.any(it => it.stage == :occasion)
      and held_after(notes, gift, who, middle) == 0 {
    return (:brought_since, middle)
  }

  (:on_arriving, arrival)
}

fn model_of(week: Week, plan: Plan) -> Model {
  var model = Model { hiding_place: week.hiding_place }
  if week.limit != :unlimited and spans(plan).size > Int(week.limit == :one_meeting) {
    model.makes_sense = false
  }

  for (first, last) in spans(plan) {
    model.note(:ada, first, :meeting, "Met Otto {where_is(plan, :ada, first)}")
    model.note(:otto, last, :meeting, "Met Ada {where_is(plan, :otto, last)}")
  }

  for gift in week.gifts {
    start = model.notes.size
    model.add_gift(gift, plan)
    notes: List<Note> = model.notes[start..]
    for index, note in notes {
      (reason, date) = dating(note, notes, gift, plan)
      model.notes[start + index].instant = date
      model.datings.push(reason)
    }
  }

  for errand in week.errands {
    spot = errand.spot
    if is_at(plan, spot) {
      model.note(spot.who, 2 * spot.hour, :errand, "Went to {spot.place.mention} to {errand.task}")
    } else {
      model.makes_sense = false
    }
  }

  model
}

// The instant and the words of each sentence that tells of a deed, without the small talk.
fn deeds_in_diary(week: Week, plan: Plan, who: Partner) -> List<(Int, Text)> {
  diary = passages(week.story(plan), who)
  var deeds = List<(Int, Text)>()
  for passage in diary[1..diary.size - 1] {
    for told in passage.text.split_text(". ") {
      has_keepsake = week.gifts.any(gift => told.contains("the {gift.keepsake.name}"))
      if has_keepsake or told.starts_with("Met ") or told.starts_with("Went ") {
        deeds.push((passage.instant, "{told}"))
      }
    }
  }

  deeds
}

test "the diaries and the verdict agree with the plain model" {
  set_time_limit(2m)
  kind = each(Kind.plain, :close, :apart)
  for seed in 0..5000 {
    drawn = kind.sample(seed)
    model = model_of(drawn.week, drawn.plan)
    story = drawn.story()
    circles = story.fates.sum(fate => fate.leftovers.circles.size)
    expect (seed, story.makes_sense(), circles) == (seed, model.makes_sense, model.circles)
    for who in Partner.all {
      notes = model.notes.filter(note => note.who == who).sorted_by(note => {
        (if who == :ada { note.instant } else { -note.instant }, Int(note.stage))
      })

      deeds = deeds_in_diary(drawn.week, drawn.plan, who)
      expect (seed, deeds.map(deed => deed.0)) == (seed, notes.map(note => note.instant))
      for index, note in notes {
        expect deeds[index].1.lower_ascii().starts_with(note.words.lower_ascii())
      }
    }
  }
}

// Otherwise a change to the samples could leave the tests that use them with nothing to find.
test "the samples have the awkward cases" {
  stories = List.filled_by(1000, seed => Kind.plain.sample(seed).story())
  fates = stories.flat_map(story => story.fates)
  legs = stories.flat_map(story => story.legs())
  expect stories.count(story => story.makes_sense()) >= 10
  expect fates.count(fate => fate.leftovers.circles.size > 1) >= 10
  expect fates.count(fate => fate.journey.legs.size > 3) >= 10
  handed_over = legs.filter(leg => leg.is_handed_over())
  expect handed_over.count(leg => leg.from == leg.to) >= 10
  expect handed_over.count(leg => leg.to == 0) >= 10
    and handed_over.count(leg => leg.to == 54) >= 10
}

test "the close samples have each reason for a sentence's date" {
  set_time_limit(2m)
  var datings = List<Dating>()
  for seed in 0..5000 {
    drawn = Kind.close.sample(seed)
    datings.extend(model_of(drawn.week, drawn.plan).datings)
  }

  expect Dating.all.filter(reason => datings.count(it => it == reason) < 10) == []
}

test "the samples of weeks apart have their own awkward cases" {
  set_time_limit(2m)
  stories = List.filled_by(5000, seed => Kind.apart.sample(seed).story())
  fates = stories.flat_map(story => story.fates)
  circles = fates.flat_map(fate => fate.leftovers.circles)
  expect stories.count(story => story.makes_sense()) >= 10
  expect stories.count(
    it => not it.is_within_limit() and it.fates.all(fate => fate.is_settled(it.lines))
  ) >= 10
  expect fates.count(fate => fate.leftovers.circles.size > 1) >= 10
  expect fates.count(fate => fate.journey.legs.count(leg => leg.holder is :hiding_place(_)) > 1)
    >= 10
  expect circles.count(circle => circle.legs.size > 3) >= 10
  expect circles.count(circle => circle.legs.all(leg => leg.holder != :ada)) >= 10
}

fn model_of_gift(gift: Gift, drawn: Sample) -> Model {
  var model = Model { hiding_place: drawn.week.hiding_place }
  model.add_gift(gift, drawn.plan)
  model
}

fn lives_earlier(who: Partner, one: Int, other: Int) -> Bool {
  if who == :ada { one < other } else { one > other }
}

fn share_a_meeting(plan: Plan, one: Int, other: Int) -> Bool {
  spans(plan).any(((first, last)) => first <= one <= last and first <= other <= last)
}

// What a card should say of a handover that doesn't happen.
pub fn modeled_excuse(gift: Gift, drawn: Sample, instant: Int) -> Text {
  plan = drawn.plan
  choice = choices_for(gift, plan, drawn.week.hiding_place)[instant] else panic("it's chosen")
  giver = choice.from
    else return "{if choice.to == Partner.ada { "Ada" } else { "Otto" }} can't: it isn't there then."
  (name, they) = if giver == :ada { ("Ada", "she") } else { ("Otto", "he") }
  plain = "{name} can't: {they} doesn't have it then."
  origin = gift.origin else return plain
  fetched = 2 * origin.hour
  if origin.who != giver or not is_at(plan, origin) or not lives_earlier(giver, instant, fetched) {
    return plain
  }

  gets_it_sooner = model_of_gift(gift, drawn).notes.any(note => {
    note.who == giver and note.stage == :getting and lives_earlier(giver, note.instant, fetched)
  })

  if gets_it_sooner {
    return "{plain} {name} fetches it on {instant_name(fetched)}."
  }

  "{name} can't: {they} only gets it on {instant_name(fetched)}."
}

type Lesson =
  | something_else
  | no_handover
  | before_the_meeting
  | before_the_middle
  | too_late
  | never_taken

// What the advice should be about, the times that it should name in turn, and the way to move.
fn modeled_advice(gift: Gift, drawn: Sample) -> (Lesson, List<Int>, Text) {
  plan = drawn.plan
  model = model_of_gift(gift, drawn)
  origin = gift.origin else return (:something_else, [], "")
  if model.has_passed_occasion
      or model.circles > 0
      or not is_at(plan, origin)
      or not is_at(plan, gift.occasion) {
    return (:something_else, [], "")
  }

  (finder, fetched) = (origin.who, 2 * Int(origin.hour))
  (needer, due) = (gift.occasion.who, 2 * Int(gift.occasion.hour))
  given = model.notes.filter(note => note.stage == :giving)
  too_early = model.notes.filter(note => {
    note.stage == :failing
      and not note.words.contains("to take")
      and note.who == finder
      and lives_earlier(finder, note.instant, fetched)
  })

  if given.is_empty() and not too_early.is_empty() {
    way = if finder == :ada { "toward Sunday" } else { "toward Monday" }
    cards = spans(plan) + stays(plan, finder, drawn.week.hiding_place)
    note = too_early.first_where(
      it => cards.any(
        ((first, last)) => (first + last) / 2 == it.instant and first <= fetched <= last
      )
    ) else return (:before_the_meeting, [fetched], way)
    return (:before_the_middle, [note.instant, fetched], way)
  }

  late = given.first_where(it => {
    it.who != needer
      and lives_earlier(needer, due, it.instant)
      and share_a_meeting(plan, it.instant, due)
  }) else {
    since = model.has_lain_since else return (:no_handover, [], "")
    return (:never_taken, [since], "")
  }

  (:too_late, [late.instant, due], if needer == :ada { "toward Monday" } else { "toward Sunday" })
}

fn times_named(words: Str) -> List<Int> {
  List
    .filled_by(55, instant => Int(instant))
    .filter(instant => words.contains(instant_name(instant)))
    .sorted_by(instant => words.bytes.find_bytes(instant_name(instant)) else panic("it's named"))
}

test "the advice explains a mistimed handover just where the plain model finds one" {
  set_time_limit(2m)
  var seen = Map<(Lesson, Text), Int>()
  kind = each(Kind.lingering, :apart)
  for seed in 0..5000 {
    drawn = kind.sample(seed)
    story = drawn.story()
    for fate in story.fates {
      words = advice(fate, story)
      (lesson, times, way) = modeled_advice(fate.gift, drawn)
      seen.get_or_insert((lesson, way), 0) += 1
      is_general = words.contains("still has it when") or words.starts_with("By the time")
      expect (seed, is_general) == (seed, lesson == :no_handover)
      expect words.contains("halfway") == (lesson is :before_the_middle | :too_late)
      expect words.contains("toward") == not way.is_empty()
      expect words.contains("has lain") == (lesson == :never_taken)
      if not times.is_empty() { expect words.contains(way) and times_named(words) == times }
    }
  }

  // Each of the three mistimings came up, for each partner. A week apart has few meetings to be
  // late in, but has gifts that are never taken.
  if kind == :apart { seen.retain((found, _) => found.0 != :too_late) }
  expect seen.size == (if kind == :apart { 7 } else { 8 })
  expect seen.all((_, count) => count >= 10)
}

test "a card says when its giver gets the gift, just where the plain model does" {
  set_time_limit(2m)
  var excuses = List<Text>()
  kind = each(Kind.lingering, :apart)
  for seed in 0..5000 {
    drawn = kind.sample(seed)
    for fate in drawn.story().fates {
      for handover in fate.leftovers.empty_handed {
        words = excuse(fate, handover)
        expect (seed, words) == (seed, modeled_excuse(fate.gift, drawn, handover.instant))
        excuses.push(words)
      }
    }
  }

  for phrase in ["only gets it", "fetches it"] {
    expect excuses.count(it => it.contains(phrase)) >= 10
  }
}
