import icons { Icon }
import ../game
import ../playback
import ../rules/numbers { WeekNumber }

pub view Verdict() {
  <div role="status">
    if game.story.makes_sense() {
      <div class="verdict sheet">
        <h3><Icon name={icons.heart}/>"It all makes sense, both ways."</h3>
        <p>"Every gift got to its occasion."</p>
        <button
          on.click={
            playback.play_from_the_start()
            Window.scroll_to("telling")
          }
        >
          <Icon name={icons.play}/>"Watch it"
        </button>
        if WeekNumber.of(game.number + 1) is some(next) {
          <button
            class="primary"
            on.click={
              game.open_week(next)
              Window.scroll_to("top")
            }
          >
            "Next week"
            <Icon name={icons.arrow_right}/>
          </button>
        }
      </div>
    }
  </div>
}

pub view Hint() {
  var is_open = false

  // Not `autofocus`, which would take the focus again whenever a solved week is spoiled.
  fn open() {
    @is_open = true
    Window.focus("hint")
  }

  if game.story.makes_sense() { return }
  <div class="hint">
    if @is_open {
      <p id="hint" tabindex="-1">{game.week.hint}</p>
      <button class="small" on.click={game.show_solution()}>"Draw a solution for me"</button>
    } else {
      <button class="ghost small" on.click={open()}>
        <Icon name={icons.lightbulb}/>"Hint"
      </button>
    }
  </div>
}
