// A slow, plain model of a week, written from the rules in README.md. It reads the stops, the
// promises and the markers, and calls none of the code that it checks.
import ./advice { advice, excuse }
import ./calendar { Partner, instant_name }
import ./gifts { Gift, Spot }
import ./plan { Plan }
import ./prose { passages }
import ./samples { lingering_sample, sample }
import ./week { Week }

// Within an instant, a diary tells things in this order.
type Stage = meeting | getting | occasion | giving | failing | errand

data Note { who: Partner, instant: Int, stage: Stage, words: Text }

data Model {
  notes: List<Note> = [],
  circles: Int = 0,
  makes_sense: Bool = true,
  has_passed_occasion: Bool = false,
}

fn stops_of(plan: Plan, who: Partner) -> List<Int> {
  (if who == :ada { plan.lines.ada.stops } else { plan.lines.otto.stops }).map(stop => Int(stop))
}

fn is_at(plan: Plan, spot: Spot) -> Bool { stops_of(plan, spot.who)[spot.hour] == Int(spot.place) }

fn are_together(plan: Plan, instant: Int) -> Bool {
  if not 0 <= instant <= 54 { return false }
  (hers, his) = (stops_of(plan, :ada), stops_of(plan, :otto))
  hour = instant / 2
  if instant % 2 == 0 { return hers[hour] == his[hour] }
  walk_together = hers[hour] == his[hour] and hers[hour + 1] == his[hour + 1]
  walk_together or (hers[hour] == his[hour + 1] and hers[hour + 1] == his[hour])
}

// The first and last instants of each meeting.
fn spans(plan: Plan) -> List<(Int, Int)> {
  together = List.filled_by(55, instant => instant).filter(it => are_together(plan, it))
  lasts = together.filter(it => not are_together(plan, it + 1))
  firsts = together.filter(it => not are_together(plan, it - 1))
  List.filled_by(firsts.size, index => (Int(firsts[index]), Int(lasts[index])))
}

fn Model.note(edit self, who: Partner, instant: Int, stage: Stage, words: Str) {
  @notes.push(Note { who, instant, stage, words })
}

fn Model.hand_over(edit self, gift: Gift, giver: Partner, instant: Int, is_paradox: Bool) {
  (taker, they, them) = if giver == :ada {
    (Partner.otto, "She", "him")
  } else {
    (Partner.ada, "He", "her")
  }

  name = gift.keepsake.name
  @note(giver, instant, :giving, "I gave {them} the {name}{if is_paradox { ", so" } else { "" }}")
  @note(
    taker,
    instant,
    :getting,
    "{they} gave me the {name}{if is_paradox { ", which" } else { "" }}",
  )
}

fn Model.bring(edit self, gift: Gift) {
  words = "Brought the {gift.keepsake.name} to {gift.occasion.place.mention}, {gift.purpose}"
  @note(gift.occasion.who, 2 * gift.occasion.hour, :occasion, words)
}

// Moves a gift one instant at a time, using up the handovers that it comes to. Says if it arrives.
fn Model.walk(edit self, gift: Gift, plan: Plan, edit givers: List<Partner?>) -> Bool {
  origin = gift.origin else return false
  if not is_at(plan, origin) { return false }
  var holder = origin.who, now = 2 * Int(origin.hour), age = 0
  @note(
    holder,
    now,
    :getting,
    "{gift.keepsake.verb} the {gift.keepsake.name} at {origin.place.mention}",
  )
  while 0 <= now <= 54 {
    is_ripe = match gift.age_limit {
      :unlimited => true
      :at_most(oldest) => age <= oldest
      :at_least(least) => age >= least
    }

    occasion = gift.occasion
    if holder == occasion.who and now == 2 * occasion.hour and is_at(plan, occasion) {
      @has_passed_occasion = true
      if is_ripe { return true }
    }

    if givers[now] == holder {
      givers[now] = none
      @hand_over(gift, holder, now, false)
      holder = if holder == :ada { :otto } else { :ada }
    } else {
      now += if holder == :ada { 1 } else { -1 }
      age += 1
    }
  }

  false
}

fn Model.add_gift(edit self, gift: Gift, plan: Plan) {
  var givers = List.filled_by(55, _ => Partner.all.get(2))
  for (first, last) in spans(plan) {
    promise =
      plan.promises.first_where(it => it.keepsake == gift.keepsake and first <= it.instant <= last)
    givers[(first + last) / 2] = promise?.giver
  }

  var has_arrived = @walk(gift, plan, edit givers)

  // What's left pairs up like brackets, which Otto opens and Ada closes.
  var open = List<Int>()
  for now in 0..=54 {
    if givers[now] == Partner.otto { open.push(now) }
    if givers[now] != Partner.ada { continue }
    first = open.pop() else continue
    (givers[first], givers[now]) = (none, none)
    @hand_over(gift, :otto, first, true)
    @hand_over(gift, :ada, now, true)
    @circles += 1
    if gift.origin is not none {
      @makes_sense = false
    } else if first <= 2 * gift.occasion.hour <= now and is_at(plan, gift.occasion) {
      has_arrived = true
    }
  }

  for now, giver in givers {
    who = giver else continue
    @note(
      who,
      now,
      :failing,
      "I meant to give {if who == :ada { "him" } else { "her" }} the {gift.keepsake.name}",
    )
  }

  if has_arrived { @bring(gift) } else { @makes_sense = false }
}

fn model_of(week: Week, plan: Plan) -> Model {
  var model = Model {}
  for (first, last) in spans(plan) {
    model.note(:ada, (first + last) / 2, :meeting, "Met Otto")
    model.note(:otto, (first + last) / 2, :meeting, "Met Ada")
  }

  for gift in week.gifts { model.add_gift(gift, plan) }
  for errand in week.errands {
    spot = errand.spot
    if is_at(plan, spot) {
      model.note(spot.who, 2 * spot.hour, :errand, "Went to {spot.place.mention} to {errand.task}")
    } else {
      model.makes_sense = false
    }
  }

  model
}

// The instant and the words of each sentence that tells of a deed, without the small talk.
fn deeds_in_diary(week: Week, plan: Plan, who: Partner) -> List<(Int, Text)> {
  diary = passages(week.story(plan), who)
  var deeds = List<(Int, Text)>()
  for passage in diary[1..diary.size - 1] {
    for told in passage.text.split_text(". ") {
      has_keepsake = week.gifts.any(gift => told.contains("the {gift.keepsake.name}"))
      if has_keepsake or told.starts_with("Met ") or told.starts_with("Went ") {
        deeds.push((passage.instant, "{told}"))
      }
    }
  }

  deeds
}

test "the diaries and the verdict agree with the plain model" {
  set_time_limit(2m)
  for seed in 0..5000 {
    drawn = sample(seed)
    model = model_of(drawn.week, drawn.plan)
    story = drawn.week.story(drawn.plan)
    circles = story.fates.sum(fate => fate.leftovers.circles.size)
    expect (seed, story.makes_sense(), circles) == (seed, model.makes_sense, model.circles)
    for who in Partner.all {
      notes = model.notes.filter(note => note.who == who).sorted_by(note => {
        (if who == :ada { note.instant } else { -note.instant }, Int(note.stage))
      })

      deeds = deeds_in_diary(drawn.week, drawn.plan, who)
      expect (seed, deeds.map(deed => deed.0)) == (seed, notes.map(note => note.instant))
      for index, note in notes {
        expect deeds[index].1.lower_ascii().starts_with(note.words.lower_ascii())
      }
    }
  }
}

// Otherwise a change to the samples could leave the tests that use them with nothing to find.
test "the samples have the awkward cases" {
  stories = List.filled_by(1000, seed => {
    drawn = sample(seed)
    drawn.week.story(drawn.plan)
  })

  fates = stories.flat_map(story => story.fates)
  legs = stories.flat_map(story => story.legs())
  expect stories.count(story => story.makes_sense()) >= 10
  expect fates.count(fate => fate.leftovers.circles.size > 1) >= 10
  expect fates.count(fate => fate.journey.legs.size > 3) >= 10
  handed_over = legs.filter(leg => leg.is_handed_over())
  expect handed_over.count(leg => leg.from == leg.to) >= 10
  expect handed_over.count(leg => leg.to == 0) >= 10
    and handed_over.count(leg => leg.to == 54) >= 10
}

fn model_of_gift(gift: Gift, plan: Plan) -> Model {
  var model = Model {}
  model.add_gift(gift, plan)
  model
}

fn lives_earlier(who: Partner, one: Int, other: Int) -> Bool {
  if who == :ada { one < other } else { one > other }
}

fn share_a_meeting(plan: Plan, one: Int, other: Int) -> Bool {
  spans(plan).any(((first, last)) => first <= one <= last and first <= other <= last)
}

// What a card should say of a handover that doesn't happen.
pub fn modeled_excuse(gift: Gift, plan: Plan, giver: Partner, instant: Int) -> Text {
  (name, they) = if giver == :ada { ("Ada", "she") } else { ("Otto", "he") }
  plain = "{name} can't: {they} doesn't have it then."
  origin = gift.origin else return plain
  fetched = 2 * origin.hour
  if origin.who != giver or not is_at(plan, origin) or not lives_earlier(giver, instant, fetched) {
    return plain
  }

  gets_it_sooner = model_of_gift(gift, plan).notes.any(note => {
    note.who == giver and note.stage == :getting and lives_earlier(giver, note.instant, fetched)
  })

  if gets_it_sooner {
    return "{plain} {name} fetches it on {instant_name(fetched)}."
  }

  "{name} can't: {they} only gets it on {instant_name(fetched)}."
}

type Lesson = something_else | no_handover | before_the_meeting | before_the_middle | too_late

// What the advice should be about, the times that it should name in turn, and the way to move.
fn modeled_advice(gift: Gift, plan: Plan) -> (Lesson, List<Int>, Text) {
  model = model_of_gift(gift, plan)
  origin = gift.origin else return (:something_else, [], "")
  if model.has_passed_occasion
      or model.circles > 0
      or not is_at(plan, origin)
      or not is_at(plan, gift.occasion) {
    return (:something_else, [], "")
  }

  (finder, fetched) = (origin.who, 2 * Int(origin.hour))
  (needer, due) = (gift.occasion.who, 2 * Int(gift.occasion.hour))
  given = model.notes.filter(note => note.stage == :giving)
  too_early = model.notes.filter(note => {
    note.stage == :failing and note.who == finder and lives_earlier(finder, note.instant, fetched)
  })

  if given.is_empty() and not too_early.is_empty() {
    way = if finder == :ada { "toward Sunday" } else { "toward Monday" }
    note = too_early.first_where(it => share_a_meeting(plan, it.instant, fetched))
      else return (:before_the_meeting, [fetched], way)
    return (:before_the_middle, [note.instant, fetched], way)
  }

  late = given.first_where(it => {
    it.who != needer
      and lives_earlier(needer, due, it.instant)
      and share_a_meeting(plan, it.instant, due)
  }) else return (:no_handover, [], "")

  (:too_late, [late.instant, due], if needer == :ada { "toward Monday" } else { "toward Sunday" })
}

fn times_named(words: Str) -> List<Int> {
  List
    .filled_by(55, instant => Int(instant))
    .filter(instant => words.contains(instant_name(instant)))
    .sorted_by(instant => words.bytes.find_bytes(instant_name(instant)) else panic("it's named"))
}

test "the advice explains a mistimed handover just where the plain model finds one" {
  set_time_limit(2m)
  var seen = Map<(Lesson, Text), Int>()
  for seed in 0..5000 {
    drawn = lingering_sample(seed)
    story = drawn.week.story(drawn.plan)
    for fate in story.fates {
      words = advice(fate, story)
      (lesson, times, way) = modeled_advice(fate.gift, drawn.plan)
      seen.get_or_insert((lesson, way), 0) += 1
      is_general = words.contains("still has it when") or words.starts_with("By the time")
      expect (seed, is_general) == (seed, lesson == :no_handover)
      expect words.contains("halfway") == (lesson is :before_the_middle | :too_late)
      expect words.contains("toward") == not way.is_empty()
      if not way.is_empty() { expect words.contains(way) and times_named(words) == times }
    }
  }

  // Each of the three mistimings came up, for each partner.
  expect seen.size == 8 and seen.all((_, count) => count >= 10)
}

test "a card says when its giver gets the gift, just where the plain model does" {
  set_time_limit(2m)
  var excuses = List<Text>()
  for seed in 0..5000 {
    drawn = lingering_sample(seed)
    for fate in drawn.week.story(drawn.plan).fates {
      for handover in fate.leftovers.empty_handed {
        words = excuse(fate, handover)
        expect (seed, words)
          == (seed, modeled_excuse(fate.gift, drawn.plan, handover.who, handover.instant))
        excuses.push(words)
      }
    }
  }

  for kind in ["only gets it", "fetches it"] { expect excuses.count(it => it.contains(kind)) >= 10 }
}
