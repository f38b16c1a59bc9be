// A card for each meeting, on which the player says who gives what, and one for each visit, on
// which they say what's left or taken.
import icons { Icon }
import ../game
import ../rules/advice { excuse }
import ../rules/calendar { instant_name, length_name }
import ../rules/journey { Deed, Handover }
import ../rules/meetings { Meeting }
import ../rules/phrases { meeting_place, ordinal, the }
import ../rules/plan { Card, cards_for }
import ../rules/story { Fate }
import ../rules/visits { Visit }
import ./symbols { hiding_icon, keepsake_icon }

pub view Cards() {
  hiding_place = game.story.hiding_place
  cards = cards_for(game.story.meetings, game.story.visits).sorted_by(it => it.span().middle())

  <section aria-label={if hiding_place is none { "Meetings" } else { "Meetings and visits" }}>
    if cards.is_empty() {
      <p class="never">
        if hiding_place is some(place) {
          "Nobody calls at {place.mention}. Drag a line there to leave something, or to take it."
        } else {
          "They never meet. Drag one line until it touches the other."
        }
      </p>
    }
    <ol>
      for position, card in cards key position {
        match card {
          :meeting(meeting) => <MeetingCard meeting={meeting}/>
          :visit(visit) => <VisitCard visit={visit}/>
        }
      }
    </ol>
  </section>
}

view MeetingCard(meeting: Meeting) {
  story = game.story
  index = story.meetings.count(other => other.last < meeting.first)

  <li id="meeting-{index}" class="meeting sheet" tabindex="-1">
    <header>
      <h3><Icon name={icons.heart}/>{instant_name(meeting.middle())}</h3>
      <small class="counts">
        <b class="ada">"her {ordinal(index + 1)}"</b>
        ", "
        <b class="otto">"his {ordinal(story.meetings.size - index)}"</b>
      </small>
    </header>
    <p class="whereabouts">
      {meeting_place(meeting, story.lines.ada)}
      if meeting.first < meeting.last {
        ", halfway through {length_name(meeting.last - meeting.first)} together"
      }
    </p>
    for gift, fate in story.fates key gift {
      <ChoiceRow card={:meeting(meeting)} fate={fate} gift={gift}/>
    }
  </li>
}

view VisitCard(visit: Visit) {
  stay = visit.stay

  <li class="visit sheet {visit.who.name}">
    <header>
      <h3><Icon name={hiding_icon}/>{instant_name(stay.middle())}</h3>
      <small class="visitor"><b>"{visit.who.title}'s visit"</b></small>
    </header>
    <p class="whereabouts">
      "at {visit.place.mention}"
      if stay.first < stay.last {
        ", halfway through {length_name(stay.last - stay.first)} there"
      }
    </p>
    for gift, fate in game.story.fates key gift {
      <ChoiceRow card={:visit(visit)} fate={fate} gift={gift}/>
    }
  </li>
}

// One keepsake's two buttons on a card, and what comes of the one that's pressed.
view ChoiceRow(card: Card, fate: Fate, gift: Int) {
  keepsake = fate.gift.keepsake
  chosen = game.shown_plan.chosen(card, keepsake)

  <div class="choice gift-{gift}">
    <span class="keepsake"><Icon name={keepsake_icon(keepsake)}/>{keepsake.title}</span>
    for position, offer in card.offers() key position {
      label = "{offer.who.title} {verb_for(offer.deed)}"
      <button
        class="small {offer.who.name}"
        aria-label="{label} {the(keepsake)}, {instant_name(offer.instant)}"
        aria-pressed={chosen == offer}
        on.click={game.toggle_choice(card, keepsake, offer)}
      >
        {label}
      </button>
    }
  </div>
  if chosen is some(handover) { <Outcome fate={fate} handover={handover}/> }
}

table verb_for(deed: Deed) -> Str {
  :gives     => "gives"
  :leaves(_) => "leaves"
  :takes(_)  => "takes"
}

view Outcome(fate: Fate, handover: Handover) {
  match fate.outcome(handover) {
    :made => <p class="outcome success">
      match handover.taker() {
        :ada => "Ada takes it forward in time."
        :otto => "Otto takes it back in time."
        :hiding_place(_) => "It lies hidden, toward Sunday."
      }
    </p>
    :paradox => <p class="outcome paradox">
      "Paradox: this {fate.gift.keepsake.name} has no origin."
    </p>
    :empty_handed => <p class="outcome warning">{excuse(fate, handover)}</p>
  }
}
