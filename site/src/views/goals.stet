// What the week asks for, and how far the plan gets.
import icons { Icon }
import ../game
import ../rules/advice { advice, age_rule, meeting_rule }
import ../rules/gifts { Errand, Spot }
import ../rules/phrases { where_and_when }
import ../rules/story { Fate }
import ./symbols { keepsake_icon }

pub view Goals() {
  <ul aria-label="Goals">
    for index, fate in game.story.fates key index { <GiftGoal fate={fate} index={index}/> }
    for index, errand in game.story.errands key index { <ErrandGoal errand={errand}/> }
    <LimitGoal/>
  </ul>
}

view GiftGoal(fate: Fate, index: Int) {
  gift = fate.gift
  lines = game.story.lines

  <li
    class="goal sheet gift-{index}"
    class.done={fate.is_settled(lines)}
    class.paradox={fate.is_paradox()}
  >
    <h3>
      <Icon name={keepsake_icon(gift.keepsake)}/>{gift.keepsake.title} " " <em>{gift.purpose}</em>
    </h3>
    if gift.origin is some(origin) {
      <Step deed="gets it" spot={origin} is_done={origin.is_reached(lines)}/>
    }
    <Step deed="needs it" spot={gift.occasion} is_done={fate.has_arrived(lines)}/>
    if age_rule(gift.age_limit) is some(rule) {
      <p class="step"><Icon name={icons.hourglass}/><span>{rule}</span></p>
    }
    <p class="advice" aria-live="polite">{advice(fate, game.story)}</p>
  </li>
}

view Step(deed: Str, spot: Spot, is_done: Bool) {
  <p class="step {spot.who.name}">
    <Tick is_done={is_done}/>
    <span><b>{spot.who.title}</b> " {deed} {where_and_when(spot)}"</span>
  </p>
}

view ErrandGoal(errand: Errand) {
  spot = errand.spot
  is_done = spot.is_reached(game.story.lines)

  <li class="errand step {spot.who.name}" class.done={is_done}>
    <Tick is_done={is_done}/>
    <span><b>{spot.who.title}</b> " has to {errand.task} {where_and_when(spot)}"</span>
  </li>
}

view LimitGoal() {
  rule = meeting_rule(game.story.limit) else return
  is_done = game.story.is_within_limit()

  <li class="limit step" class.done={is_done}>
    <Tick is_done={is_done}/>
    <span aria-live="polite">
      {rule}
      if not is_done {
        <b>", but have {game.story.meetings.size.with_noun("meeting", "meetings")}"</b>
      }
    </span>
  </li>
}

view Tick(is_done: Bool) {
  <span class="tick" role="img" aria-label={if is_done { "Done" } else { "Not yet" }}>
    <Icon name={if is_done { icons.circle_check_big } else { icons.circle_dashed }}/>
  </span>
}
