import icons { Icon }
import ../game
import ../rules/chapters { chapters }

pub view WeekPicker() {
  <nav aria-label="Weeks">
    for index, chapter in chapters key index {
      number = index + 1
      is_solved = game.solved_chapters[index]
      <button
        class="plain"
        class.solved={is_solved}
        aria-label="Week {number}{if is_solved { ", solved" } else { "" }}"
        aria-current={game.number == number}
        data-tip={chapter.title}
        on.click={game.open_week(number)}
      >
        if is_solved { <Icon name={icons.heart}/> }
        <span>"{number}"</span>
      </button>
    }
    <button
      class="plain"
      aria-label="Endless weeks"
      aria-current={game.number > chapters.size}
      data-tip="Endless weeks"
      on.click={if game.number <= chapters.size { game.open_week(game.latest_endless) }}
    >
      <Icon name={icons.infinity}/>
    </button>
  </nav>
}
