// Reads and changes what's chosen on a plan's cards.
part of plan

// A card offers two handovers for each keepsake, and the player chooses one or neither.
pub type Card = meeting(Meeting) | visit(Visit)

pub fn cards_for(meetings: [Meeting], visits: [Visit]) -> List<Card> {
  meetings.map(meeting => Card.meeting(meeting)) + visits.map(visit => Card.visit(visit))
}

pub fn Card.span(self) -> Span {
  match self {
    :meeting(meeting) => meeting
    :visit(visit) => visit.stay
  }
}

pub fn Card.offers(self) -> List<Handover> {
  match self {
    :meeting(meeting) => Partner.all.map(who => Handover { who, instant: meeting.middle() })
    :visit(visit) => Side.all.map(side => visit.handover(side))
  }
}

pub fn Plan.chosen(self, card: Card, keepsake: Keepsake) -> Handover? {
  match card {
    :meeting(meeting) => Handover { who: try @giver(meeting, keepsake), instant: meeting.middle() }
    :visit(visit) => visit.handover(try @giving_side(visit, keepsake))
  }
}

// Chooses one of a card's offers, or takes it back if it was already chosen.
pub fn Plan.toggle(edit self, card: Card, keepsake: Keepsake, offer: Handover) {
  require card.offers().has(offer)
  claim if (old self).chosen(card, keepsake) == offer {
    @chosen(card, keepsake) is none
  } else {
    @chosen(card, keepsake) == offer
  }

  is_wanted = @chosen(card, keepsake) != offer
  match card {
    :meeting(meeting) => @set_giver(meeting, keepsake, if is_wanted { offer.who } else { none })
    :visit(visit) => {
      side: Side = if offer.deed is :takes(_) { :place } else { :visitor }
      @set_giving_side(visit, keepsake, if is_wanted { side } else { none })
    }
  }
}

// A plan keeps a choice as its giver: a partner at a meeting, and a side at a visit.
pub fn Plan.giver(self, meeting: Meeting, keepsake: Keepsake) -> Partner? {
  claim if result is some(who) {
    any it in @at_meetings {
      it.giver == who and it.keepsake == keepsake and meeting.first <= it.instant <= meeting.last
    }
  } else {
    every it in @at_meetings {
      it.keepsake != keepsake or it.instant < meeting.first or meeting.last < it.instant
    }
  }

  giver_in(@at_meetings, meeting, keepsake)
}

// Says who gives a keepsake at a meeting, or with none, that nobody does.
pub fn Plan.set_giver(edit self, meeting: Meeting, keepsake: Keepsake, giver: Partner?) {
  claim @giver(meeting, keepsake) == giver
  claim @lines == old @lines
  claim @at_her_visits == old @at_her_visits and @at_his_visits == old @at_his_visits

  // The choices about other keepsakes, and at other meetings, stay as they were.
  claim every other: Meeting {
    every thing: Keepsake {
      if thing != keepsake or other.last < meeting.first or meeting.last < other.first {
        @giver(other, thing) == (old self).giver(other, thing)
      }
    }
  }

  set_giver_in(edit @at_meetings, meeting, keepsake, giver)
}

fn Plan.at_visits_of(self, who: Partner) -> edit List<Choice<Side>> {
  if who == :ada { @at_her_visits } else { @at_his_visits }
}

pub fn Plan.giving_side(self, visit: Visit, keepsake: Keepsake) -> Side? {
  giver_in(@at_visits_of(visit.who), visit.stay, keepsake)
}

// Says whether a keepsake is left or taken at a visit, or with none, that it's neither.
pub fn Plan.set_giving_side(edit self, visit: Visit, keepsake: Keepsake, giver: Side?) {
  claim @giving_side(visit, keepsake) == giver
  claim @lines == old @lines and @at_meetings == old @at_meetings

  // The choices about other keepsakes, and at other visits, stay as they were.
  claim every other: Visit {
    every thing: Keepsake {
      if thing != keepsake or other.who != visit.who or not other.stay.overlaps(visit.stay) {
        @giving_side(other, thing) == (old self).giving_side(other, thing)
      }
    }
  }

  set_giver_in(edit @at_visits_of(visit.who), visit.stay, keepsake, giver)
}
