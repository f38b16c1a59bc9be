// A plain model of what the cards and the advice say of a handover at the wrong time. It calls none
// of the code that it checks.
import ../calendar { Partner, instant_name }
import ../gifts { Gift }
import ../plan { Plan }
import ../samples { Sample }
import ./week_model { choices_for, is_at, lives_earlier, model_of_gift, spans, stays }

fn share_a_meeting(plan: Plan, one: Int, other: Int) -> Bool {
  spans(plan).any(((first, last)) => first <= one <= last and first <= other <= last)
}

// What a card should say of a handover that doesn't happen.
pub fn modeled_excuse(gift: Gift, drawn: Sample, instant: Int) -> Text {
  plan = drawn.plan
  choice = choices_for(gift, plan, drawn.week.hiding_place)[instant] else panic("it's chosen")
  giver = choice.from
    else return "{if choice.to == Partner.ada { "Ada" } else { "Otto" }} can't: it isn't there then."
  (name, they) = if giver == :ada { ("Ada", "she") } else { ("Otto", "he") }
  plain = "{name} can't: {they} doesn't have it then."
  origin = gift.origin else return plain
  fetched = 2 * origin.hour
  if origin.who != giver or not is_at(plan, origin) or not lives_earlier(giver, instant, fetched) {
    return plain
  }

  gets_it_sooner = model_of_gift(gift, drawn).notes.any(note => {
    note.who == giver and note.stage == :getting and lives_earlier(giver, note.instant, fetched)
  })

  if gets_it_sooner {
    return "{plain} {name} fetches it on {instant_name(fetched)}."
  }

  "{name} can't: {they} only gets it on {instant_name(fetched)}."
}

pub type Lesson =
  | something_else
  | no_handover
  | before_the_meeting
  | before_the_middle
  | too_late
  | never_taken

// What the advice should be about, the times that it should name in turn, and the way to move.
pub fn modeled_advice(gift: Gift, drawn: Sample) -> (Lesson, List<Int>, Text) {
  plan = drawn.plan
  model = model_of_gift(gift, drawn)
  origin = gift.origin else return (:something_else, [], "")
  if model.has_passed_occasion
      or model.circles > 0
      or not is_at(plan, origin)
      or not is_at(plan, gift.occasion) {
    return (:something_else, [], "")
  }

  (finder, fetched) = (origin.who, 2 * Int(origin.hour))
  (needer, due) = (gift.occasion.who, 2 * Int(gift.occasion.hour))
  given = model.notes.filter(note => note.stage == :giving)
  too_early = model.notes.filter(note => {
    note.stage == :failing
      and not note.words.contains("to take")
      and note.who == finder
      and lives_earlier(finder, note.instant, fetched)
  })

  if given.is_empty() and not too_early.is_empty() {
    way = if finder == :ada { "toward Sunday" } else { "toward Monday" }
    cards = spans(plan) + stays(plan, finder, drawn.week.hiding_place)
    note = too_early.first_where(
      it => cards.any(
        ((first, last)) => (first + last) / 2 == it.instant and first <= fetched <= last
      )
    ) else return (:before_the_meeting, [fetched], way)
    return (:before_the_middle, [note.instant, fetched], way)
  }

  late = given.first_where(it => {
    it.who != needer
      and lives_earlier(needer, due, it.instant)
      and share_a_meeting(plan, it.instant, due)
  }) else {
    since = model.has_lain_since else return (:no_handover, [], "")
    return (:never_taken, [since], "")
  }

  (:too_late, [late.instant, due], if needer == :ada { "toward Monday" } else { "toward Sunday" })
}
