// A slow, plain model of a week, written from the rules in README.md. It reads the stops, the
// choices and the markers, and calls none of the code that it checks.
import ../calendar { Partner }
import ../gifts { Gift, Spot }
import ../plan { Plan }
import ../samples { Sample }
import ../town { Place }

// Within an instant, a diary tells things in this order.
pub type Stage = meeting | getting | occasion | giving | failing | errand

pub data Note { who: Partner, instant: Int, stage: Stage, words: Text }

// A choice, as who has the gift before it and who after. Here none stands for the hiding place.
pub data Transfer { from: Partner?, to: Partner? }

// What becomes of one gift. Its notes have the times when things really happen.
pub data GiftModel {
  gift: Gift,
  hiding_place: Place?,
  has_lain_since: Int? = none,
  notes: List<Note> = [],
  circles: Int = 0,
  makes_sense: Bool = true,
  has_passed_occasion: Bool = false,
}

fn stops_of(plan: Plan, who: Partner) -> List<Int> {
  (if who == :ada { plan.lines.ada.stops } else { plan.lines.otto.stops }).map(stop => Int(stop))
}

pub fn is_at(plan: Plan, spot: Spot) -> Bool {
  stops_of(plan, spot.who)[spot.hour] == Int(spot.place)
}

pub fn where_is(plan: Plan, who: Partner, instant: Int) -> Text {
  stops = stops_of(plan, who)
  (one, other) = (stops[instant / 2], stops[(instant + 1) / 2])
  if one == other { return "at {Place.all[one].mention}" }
  "between {Place.all[min(one, other)].mention} and {Place.all[max(one, other)].mention}"
}

fn are_together(plan: Plan, instant: Int) -> Bool {
  if not 0 <= instant <= 54 { return false }
  (hers, his) = (stops_of(plan, :ada), stops_of(plan, :otto))
  hour = instant / 2
  if instant % 2 == 0 { return hers[hour] == his[hour] }
  walk_together = hers[hour] == his[hour] and hers[hour + 1] == his[hour + 1]
  walk_together or (hers[hour] == his[hour + 1] and hers[hour + 1] == his[hour])
}

// The first and last instants of each meeting.
pub fn spans(plan: Plan) -> List<(Int, Int)> { stretches(instant => are_together(plan, instant)) }

fn stretches(holds: fn(Int) -> Bool) -> List<(Int, Int)> {
  instants = List.filled_by(55, instant => instant).filter(it => holds(it))
  lasts = instants.filter(it => not holds(it + 1))
  firsts = instants.filter(it => not holds(it - 1))
  List.filled_by(firsts.size, index => (Int(firsts[index]), Int(lasts[index])))
}

// The same for each of a partner's visits that has a card.
pub fn stays(plan: Plan, who: Partner, hiding_place: Place?) -> List<(Int, Int)> {
  stop = Int(hiding_place else return [])
  stops = stops_of(plan, who)
  stretches(now => 0 <= now <= 54 and stops[now / 2] == stop and stops[(now + 1) / 2] == stop)
    .filter(((first, last)) => not are_together(plan, (first + last) / 2))
}

// What's chosen for a gift at each instant.
pub fn choices_for(gift: Gift, plan: Plan, hiding_place: Place?) -> List<Transfer?> {
  var choices = List.filled(55, List<Transfer>().first())
  for (first, last) in spans(plan) {
    saved = plan.at_meetings.first_where(
      it => it.keepsake == gift.keepsake and first <= it.instant <= last
    ) else continue
    choices[(first + last) / 2] = Transfer {
      from: saved.giver,
      to: if saved.giver == :ada { Partner.otto } else { Partner.ada },
    }
  }

  for who in Partner.all {
    at_visits = if who == :ada { plan.at_her_visits } else { plan.at_his_visits }
    for (first, last) in stays(plan, who, hiding_place) {
      saved = at_visits.first_where(
        it => it.keepsake == gift.keepsake and first <= it.instant <= last
      ) else continue
      choices[(first + last) / 2] = if saved.giver == :visitor {
        Transfer { from: who, to: none }
      } else {
        Transfer { from: none, to: who }
      }
    }
  }

  choices
}

// The instants of the circle that the choice at `start` is in, if it's in one.
fn circle_through(start: Int, choices: [Transfer?]) -> List<Int>? {
  var circle = List<Int>(), now = start
  while not circle.has(now) {
    circle.push(now)
    holder = (try choices[now]).to
    loop {
      now += if holder == Partner.otto { -1 } else { 1 }
      if not 0 <= now <= 54 { return none }
      if choices[now] is some(choice) and choice.from == holder { break }
    }
  }

  if now == start { circle } else { none }
}

fn GiftModel.note(edit self, who: Partner, instant: Int, stage: Stage, words: Str) {
  @notes.push(Note { who, instant, stage, words })
}

fn GiftModel.hand_over(edit self, giver: Partner, instant: Int, is_paradox: Bool) {
  (taker, they, them) = if giver == :ada {
    (Partner.otto, "She", "him")
  } else {
    (Partner.ada, "He", "her")
  }

  name = @gift.keepsake.name
  @note(giver, instant, :giving, "I gave {them} the {name}{if is_paradox { ", so" } else { "" }}")
  @note(
    taker,
    instant,
    :getting,
    "{they} gave me the {name}{if is_paradox { ", which" } else { "" }}",
  )
}

fn GiftModel.make(edit self, choice: Transfer, instant: Int, is_paradox: Bool) {
  name = @gift.keepsake.name
  place = "{@hiding_place?.mention else ""}{if is_paradox { "," } else { "" }}"
  match (choice.from, choice.to) {
    (some(who), some(_)) => @hand_over(who, instant, is_paradox)
    (some(who), none) => @note(who, instant, :giving, "Left the {name} hidden at {place}")
    (none, some(who)) =>
      @note(who, instant, :getting, "Took the {name} from its hiding place at {place}")
    (none, none) => panic("somebody chose it")
  }
}

fn GiftModel.bring(edit self) {
  words = "Brought the {@gift.keepsake.name} to {@gift.occasion.place.mention}, {@gift.purpose}"
  @note(@gift.occasion.who, 2 * @gift.occasion.hour, :occasion, words)
}

// Moves a gift one instant at a time, using up the handovers that it comes to. Says if it arrives.
fn GiftModel.walk(edit self, plan: Plan, edit choices: List<Transfer?>) -> Bool {
  origin = @gift.origin else return false
  if not is_at(plan, origin) { return false }
  var holder: Partner? = origin.who, now = 2 * Int(origin.hour), age = 0, since = 0
  @note(
    origin.who,
    now,
    :getting,
    "{@gift.keepsake.verb} the {@gift.keepsake.name} at {origin.place.mention}",
  )
  while 0 <= now <= 54 {
    is_ripe = match @gift.age_limit {
      :unlimited => true
      :at_most(oldest) => age <= oldest
      :at_least(least) => age >= least
    }

    occasion = @gift.occasion
    if holder == occasion.who and now == 2 * occasion.hour and is_at(plan, occasion) {
      @has_passed_occasion = true
      if is_ripe { return true }
    }

    if choices[now] is some(choice) and choice.from == holder {
      @make(choice, now, false)
      holder = choice.to
      choices[now] = none
      since = now
    } else {
      now += if holder == Partner.otto { -1 } else { 1 }
      age += 1
    }
  }

  if holder is none { @has_lain_since = since }
  false
}

fn GiftModel.play(edit self, plan: Plan) {
  var choices = choices_for(@gift, plan, @hiding_place)
  var has_arrived = @walk(plan, edit choices)
  var start = 0
  while start <= 54 {
    circle = circle_through(start, choices) else {
      start += 1
      continue
    }

    for now in circle {
      @make(choices[now].take() else panic("it's chosen"), now, true)
    }

    @circles += 1
    due = 2 * @gift.occasion.hour
    if @gift.origin is not none {
      @makes_sense = false
    } else if start <= due and circle.any(now => due <= now) and is_at(plan, @gift.occasion) {
      has_arrived = true
    }

    start = 0
  }

  (name, place) = (@gift.keepsake.name, @hiding_place?.mention else "")
  for now, left_over in choices {
    choice = left_over else continue
    match (choice.from, choice.to) {
      (some(who), some(_)) => @note(
        who,
        now,
        :failing,
        "I meant to give {if who == :ada { "him" } else { "her" }} the {name}",
      )
      (some(who), none) => @note(who, now, :failing, "I meant to leave the {name} at {place}")
      (none, some(who)) => @note(who, now, :failing, "I meant to take the {name} from {place}")
      (none, none) => panic("somebody chose it")
    }
  }

  if has_arrived { @bring() } else { @makes_sense = false }
}

pub fn model_of_gift(gift: Gift, drawn: Sample) -> GiftModel {
  var model = GiftModel { gift, hiding_place: drawn.week.hiding_place }
  model.play(drawn.plan)
  model
}

pub data WeekModel { gifts: List<GiftModel>, makes_sense: Bool }

pub fn model_of(drawn: Sample) -> WeekModel {
  Sample { week, plan, .. } = drawn
  gifts = week.gifts.map(gift => model_of_gift(gift, drawn))
  WeekModel {
    makes_sense: (week.limit == :unlimited or spans(plan).size <= Int(week.limit == :one_meeting))
      and gifts.all(it => it.makes_sense)
      and week.errands.all(errand => is_at(plan, errand.spot)),
    gifts,
  }
}

pub fn lives_earlier(who: Partner, one: Int, other: Int) -> Bool {
  if who == :ada { one < other } else { one > other }
}
