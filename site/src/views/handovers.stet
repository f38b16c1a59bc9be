// A card for each meeting, on which the player says who gives what.
import icons { Icon }
import ../game
import ../rules/advice { excuse }
import ../rules/calendar { Partner, instant_name, length_name }
import ../rules/journey { Handover }
import ../rules/meetings { Meeting }
import ../rules/phrases { meeting_place, ordinal, the }
import ../rules/story { Fate }
import ./symbols { keepsake_icon }

pub view MeetingCards() {
  <section aria-label="Meetings">
    if game.story.meetings.is_empty() {
      <p class="never">"They never meet. Drag one line until it touches the other."</p>
    }
    <ol>
      for index, meeting in game.story.meetings key index {
        <Card meeting={meeting} index={index}/>
      }
    </ol>
  </section>
}

view Card(meeting: Meeting, index: Int) {
  story = game.story

  <li id="meeting-{index}" class="meeting sheet" tabindex="-1">
    <header>
      <h3><Icon name={icons.heart}/>{instant_name(meeting.middle())}</h3>
      <small class="counts">
        <b class="ada">"her {ordinal(index + 1)}"</b>
        ", "
        <b class="otto">"his {ordinal(story.meetings.size - index)}"</b>
      </small>
    </header>
    <p class="whereabouts">
      {meeting_place(meeting, story.lines.ada)}
      if meeting.first < meeting.last {
        ", halfway through {length_name(meeting.last - meeting.first)} together"
      }
    </p>
    for gift, fate in story.fates key gift { <Choice meeting={meeting} fate={fate} gift={gift}/> }
  </li>
}

view Choice(meeting: Meeting, fate: Fate, gift: Int) {
  keepsake = fate.gift.keepsake
  giver = game.shown_plan.giver(meeting, keepsake)

  <div class="choice gift-{gift}">
    <span class="keepsake"><Icon name={keepsake_icon(keepsake)}/>{keepsake.title}</span>
    for who in Partner.all {
      <button
        class="small {who.name}"
        aria-label="{who.title} gives {the(keepsake)}, {instant_name(meeting.middle())}"
        aria-pressed={giver == who}
        on.click={game.toggle_giver(meeting, keepsake, who)}
      >
        "{who.title} gives"
      </button>
    }
  </div>
  if giver is some(who) {
    handover = Handover { who, instant: meeting.middle() }
    match fate.outcome(handover) {
      :made => <p class="outcome success">
        "{who.other().title} takes it {if who == :ada { "back" } else { "forward" }} in time."
      </p>
      :paradox => <p class="outcome paradox">"Paradox: this {keepsake.name} has no origin."</p>
      :empty_handed => <p class="outcome warning">{excuse(fate, handover)}</p>
    }
  }
}
