// A plain model of what the diaries tell, and on which dates. It calls none of the code that it
// checks.
import ../calendar { Partner }
import ../gifts { Gift }
import ../plan { Plan }
import ../samples { Sample }
import ./week_model { Note, WeekModel, is_at, lives_earlier, spans, where_is }

// How many of a gift someone has by the end of an instant, going by that gift's notes.
fn held_after(notes: [Note], gift: Gift, who: Partner, instant: Int) -> Int {
  so_far = notes.filter(it => it.who == who and not lives_earlier(who, instant, it.instant))
  so_far.count(it => it.stage == :getting)
    - so_far.count(it => it.stage == :giving or (it.stage == :occasion and gift.origin is not none))
}

// Why a diary tells a sentence about a gift when it does.
pub type Dating =
  | in_its_own_time
  | on_arriving
  | fetched_since
  | brought_since
  | used_up_since
  | missed_since

// That reason, and the date. `notes` are the gift's, at the times when things really happen.
pub fn dating(note: Note, notes: [Note], gift: Gift, plan: Plan) -> (Dating, Int) {
  (who, middle) = (note.who, note.instant)
  if not ["gave", "to give"].any(it => note.words.contains(it)) {
    return (:in_its_own_time, middle)
  }

  (first, last) =
    spans(plan).first_where(span => span.0 <= middle <= span.1) else panic("it's at a meeting")
  arrival = if who == :ada { first } else { last }
  meanwhile = notes.filter(it => {
    it.who == who
      and lives_earlier(who, arrival, it.instant)
      and not lives_earlier(who, middle, it.instant)
  })

  if note.stage == :failing and held_after(notes, gift, who, arrival) > 0 {
    return (:used_up_since, middle)
  }

  due = 2 * Int(gift.occasion.hour)
  if note.stage == :getting
      and gift.occasion.who == who
      and is_at(plan, gift.occasion)
      and not lives_earlier(who, due, arrival)
      and lives_earlier(who, due, middle)
      and not notes.any(it => it.stage == :occasion) {
    return (:missed_since, middle)
  }

  if note.stage != :giving { return (:on_arriving, arrival) }
  if not note.words.ends_with(", so") and meanwhile.any(it => it.stage == :getting) {
    return (:fetched_since, middle)
  }

  if gift.origin is none
      and meanwhile.any(it => it.stage == :occasion)
      and held_after(notes, gift, who, middle) == 0 {
    return (:brought_since, middle)
  }

  (:on_arriving, arrival)
}

// One partner's notes, each at the date that their diary gives it, and in that diary's order.
pub fn modeled_diary(drawn: Sample, model: WeekModel, who: Partner) -> List<Note> {
  plan = drawn.plan
  var notes = spans(plan).map(((first, last)) => {
    (instant, other) = if who == :ada { (first, "Otto") } else { (last, "Ada") }
    Note { who, instant, stage: :meeting, words: "Met {other} {where_is(plan, who, instant)}" }
  })

  for it in model.gifts {
    for note in it.notes.filter(note => note.who == who) {
      notes.push(Note { ..note, instant: dating(note, it.notes, it.gift, plan).1 })
    }
  }

  for errand in drawn.week.errands {
    spot = errand.spot
    if spot.who != who or not is_at(plan, spot) { continue }
    words = "Went to {spot.place.mention} to {errand.task}"
    notes.push(Note { who, instant: 2 * spot.hour, stage: :errand, words })
  }

  notes.sorted_by(note => (if who == :ada { note.instant } else { -note.instant }, Int(note.stage)))
}
