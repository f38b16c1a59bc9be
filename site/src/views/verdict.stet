import icons { Icon }
import ../game
import ../rules/endless { WeekNumber }

// Celebrates a week that works out, and until then offers help.
pub view Verdict() {
  var shows_hint = false

  <div role="status">
    if game.story.makes_sense() {
      <div class="verdict sheet">
        <h3><Icon name={icons.heart}/>"It all makes sense, both ways."</h3>
        <p>"Every gift got to its occasion."</p>
        if WeekNumber.of(game.number + 1) is some(next) {
          <button class="primary" on.click={game.open_week(next)}>
            "Next week"<Icon name={icons.arrow_right}/>
          </button>
        }
      </div>
    }
  </div>
  if not game.story.makes_sense() {
    <div class="hint">
      if @shows_hint {
        <p>{game.week.hint}</p>
        <button class="small" autofocus on.click={game.show_solution()}>
          "Draw a solution for me"
        </button>
      } else {
        <button class="ghost small" on.click={@shows_hint = true}>
          <Icon name={icons.lightbulb}/>"Hint"
        </button>
      }
    </div>
  }
}
