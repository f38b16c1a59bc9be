// A card for each meeting, on which the player says who gives what, and one for each visit, on
// which they say what's left or taken.
import icons { Icon }
import ../game
import ../rules/advice { excuse }
import ../rules/calendar { Partner, instant_name, length_name }
import ../rules/journey { Handover }
import ../rules/meetings { Meeting }
import ../rules/phrases { meeting_place, ordinal, the }
import ../rules/story { Fate, Story }
import ../rules/visits { Side, Visit }
import ./symbols { hiding_icon, keepsake_icon }

type Card = meeting(Meeting, index: Int) | visit(Visit)

table instant_of(card: Card) -> Int {
  :meeting(meeting, _) => meeting.middle()
  :visit(visit)        => visit.stay.middle()
}

fn cards_of(story: Story) -> List<Card> {
  var cards = story.visits.map(visit => Card.visit(visit))
  for index, meeting in story.meetings { cards.push(:meeting(meeting, index)) }
  cards.sorted_by(instant_of)
}

pub view Cards() {
  hiding_place = game.story.hiding_place
  cards = cards_of(game.story)

  <section aria-label={if hiding_place is none { "Meetings" } else { "Meetings and visits" }}>
    if cards.is_empty() {
      <p class="never">
        if hiding_place is some(place) {
          "Nobody calls at {place.mention}. Drag a line there to leave something, or to take it."
        } else {
          "They never meet. Drag one line until it touches the other."
        }
      </p>
    }
    <ol>
      for position, card in cards key position {
        match card {
          :meeting(meeting, index) => <MeetingCard meeting={meeting} index={index}/>
          :visit(visit) => <VisitCard visit={visit}/>
        }
      }
    </ol>
  </section>
}

view MeetingCard(meeting: Meeting, index: Int) {
  story = game.story

  <li id="meeting-{index}" class="meeting sheet" tabindex="-1">
    <header>
      <h3><Icon name={icons.heart}/>{instant_name(meeting.middle())}</h3>
      <small class="counts">
        <b class="ada">"her {ordinal(index + 1)}"</b>
        ", "
        <b class="otto">"his {ordinal(story.meetings.size - index)}"</b>
      </small>
    </header>
    <p class="whereabouts">
      {meeting_place(meeting, story.lines.ada)}
      if meeting.first < meeting.last {
        ", halfway through {length_name(meeting.last - meeting.first)} together"
      }
    </p>
    for gift, fate in story.fates key gift { <Choice meeting={meeting} fate={fate} gift={gift}/> }
  </li>
}

view Choice(meeting: Meeting, fate: Fate, gift: Int) {
  keepsake = fate.gift.keepsake
  giver = game.shown_plan.giver(meeting, keepsake)

  <div class="choice gift-{gift}">
    <span class="keepsake"><Icon name={keepsake_icon(keepsake)}/>{keepsake.title}</span>
    for who in Partner.all {
      <button
        class="small {who.name}"
        aria-label="{who.title} gives {the(keepsake)}, {instant_name(meeting.middle())}"
        aria-pressed={giver == who}
        on.click={game.toggle_giver(meeting, keepsake, who)}
      >
        "{who.title} gives"
      </button>
    }
  </div>
  if giver is some(who) {
    <Outcome fate={fate} handover={Handover { who, instant: meeting.middle() }}/>
  }
}

view VisitCard(visit: Visit) {
  stay = visit.stay

  <li class="visit sheet {visit.who.name}">
    <header>
      <h3><Icon name={hiding_icon}/>{instant_name(stay.middle())}</h3>
      <small class="visitor"><b>"{visit.who.title}'s visit"</b></small>
    </header>
    <p class="whereabouts">
      "at {visit.place.mention}"
      if stay.first < stay.last {
        ", halfway through {length_name(stay.last - stay.first)} there"
      }
    </p>
    for gift, fate in game.story.fates key gift {
      <VisitChoice visit={visit} fate={fate} gift={gift}/>
    }
  </li>
}

view VisitChoice(visit: Visit, fate: Fate, gift: Int) {
  keepsake = fate.gift.keepsake
  giver = game.shown_plan.giving_side(visit, keepsake)

  <div class="choice gift-{gift}">
    <span class="keepsake"><Icon name={keepsake_icon(keepsake)}/>{keepsake.title}</span>
    for side in Side.all {
      deed = "{visit.who.title} {if side == :visitor { "leaves" } else { "takes" }}"
      <button
        class="small"
        aria-label="{deed} {the(keepsake)}, {instant_name(visit.stay.middle())}"
        aria-pressed={giver == side}
        on.click={game.toggle_giving_side(visit, keepsake, side)}
      >
        {deed}
      </button>
    }
  </div>
  if giver is some(side) { <Outcome fate={fate} handover={visit.handover(side)}/> }
}

view Outcome(fate: Fate, handover: Handover) {
  match fate.outcome(handover) {
    :made => <p class="outcome success">
      match handover.taker() {
        :ada => "Ada takes it forward in time."
        :otto => "Otto takes it back in time."
        :hiding_place(_) => "It lies hidden, toward Sunday."
      }
    </p>
    :paradox => <p class="outcome paradox">
      "Paradox: this {fate.gift.keepsake.name} has no origin."
    </p>
    :empty_handed => <p class="outcome warning">{excuse(fate, handover)}</p>
  }
}
