import icons { Icon }
import ../game
import ../rules/chapters { chapters }
import ../rules/numbers { Series }

pub view WeekPicker() {
  <nav aria-label="Weeks">
    for index, chapter in chapters key index {
      number = index + 1
      is_solved = game.solved_chapters[index]
      <button
        class="plain"
        class.solved={is_solved}
        aria-label="Week {number}{if is_solved { ", solved" } else { "" }}"
        aria-current={game.number == number}
        data-tip={chapter.title}
        on.click={game.open_week(number)}
      >
        if is_solved { <Icon name={icons.heart}/> }
        <span>"{number}"</span>
      </button>
    }
    <button
      class="plain"
      aria-label="Endless weeks"
      aria-current={Series.endless.has(game.number)}
      data-tip="Endless weeks"
      on.click={if not Series.endless.has(game.number) { game.open_week(game.furthest(:endless)) }}
    >
      <Icon name={icons.infinity}/>
    </button>
    <button
      class="plain"
      aria-label="Weeks apart"
      aria-current={Series.apart.has(game.number)}
      data-tip="Weeks apart"
      on.click={game.open_week(game.furthest(:apart))}
    >
      <Icon name={icons.heart_off}/>
    </button>
  </nav>
}

// Opens another week of a series by its number.
pub view WeekField(series: Series) {
  var typed = ""
  var is_refused = false

  task start_afresh_in_each_week {
    restart on game.number

    @typed = ""
    @is_refused = false
  }

  fn go() {
    wanted = series.asked_for(@typed, game.furthest(series))
    @is_refused = wanted is none
    if wanted is some(week) { game.open_week(week) }
  }

  <form on.submit={go()}>
    <label for="week-number">"Go to week"</label>
    <input
      id="week-number"
      inputmode="numeric"
      autocomplete="off"
      aria-invalid={@is_refused}
      aria-describedby="week-refusal"
      value={edit @typed}
    />
    <button>"Go"</button>
    <p id="week-refusal" class="danger" role="alert">
      if @is_refused {
        (first, last) = (series.first - series.offset, game.furthest(series) - series.offset)
        if first == last {
          "Only week {first} can be chosen so far."
        } else {
          "Choose a week from {first} to {last}."
        }
      }
    </p>
  </form>
}
