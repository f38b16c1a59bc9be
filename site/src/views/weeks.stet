import icons { Icon }
import ../game
import ../rules/chapters { chapters }
import ../rules/endless { endless_asked_for, first_endless }

pub view WeekPicker() {
  <nav aria-label="Weeks">
    for index, chapter in chapters key index {
      number = index + 1
      is_solved = game.solved_chapters[index]
      <button
        class="plain"
        class.solved={is_solved}
        aria-label="Week {number}{if is_solved { ", solved" } else { "" }}"
        aria-current={game.number == number}
        data-tip={chapter.title}
        on.click={game.open_week(number)}
      >
        if is_solved { <Icon name={icons.heart}/> }
        <span>"{number}"</span>
      </button>
    }
    <button
      class="plain"
      aria-label="Endless weeks"
      aria-current={game.number > chapters.size}
      data-tip="Endless weeks"
      on.click={if game.number <= chapters.size { game.open_week(game.latest_endless) }}
    >
      <Icon name={icons.infinity}/>
    </button>
  </nav>
}

// Opens another made-up week by its number.
pub view WeekField() {
  var typed = ""
  var is_refused = false

  task start_afresh_in_each_week {
    restart on game.number

    @typed = ""
    @is_refused = false
  }

  fn go() {
    wanted = endless_asked_for(@typed, game.latest_endless)
    @is_refused = wanted is none
    if wanted is some(week) { game.open_week(week) }
  }

  <form on.submit={go()}>
    <label for="week-number">"Go to week"</label>
    <input
      id="week-number"
      inputmode="numeric"
      autocomplete="off"
      aria-invalid={@is_refused}
      aria-describedby="week-refusal"
      value={edit @typed}
    />
    <button>"Go"</button>
    <p id="week-refusal" class="danger" role="alert">
      if @is_refused and game.latest_endless == first_endless {
        "Only week {first_endless} can be chosen so far."
      } else if @is_refused {
        "Choose a week from {first_endless} to {game.latest_endless}."
      }
    </p>
  </form>
}
