import icons { Drawing, Icon }
import ../game
import ../rules/calendar { Partner }

pub view Toolbar() {
  <div class="toolbar">
    <div class="pens" role="group" aria-label="Whose line to draw">
      for who in Partner.all {
        <button
          class="pen {who.name}"
          aria-label="Draw {who.title}"
          aria-pressed={game.pen == who}
          on.click={game.choose_pen(who)}
        >
          <Icon name={icons.pencil}/>
          <b>{who.title}</b>
          <small class="wide-only">
            if who == :ada { "Mon → Sun" } else { "Mon ← Sun" }
          </small>
        </button>
      }
    </div>
    <Tool
      label="Undo"
      icon={icons.undo_2}
      disabled={not game.can_undo}
      on.click={game.undo_change()}
    />
    <Tool
      label="Redo"
      icon={icons.redo_2}
      disabled={not game.can_redo}
      on.click={game.redo_change()}
    />
    <Tool
      label="Start over"
      icon={icons.eraser}
      disabled={game.shown_plan == game.week.start}
      on.click={game.start_over()}
    />
  </div>
}

view Tool(label: Str, icon: Drawing, ...button) {
  <button class="ghost small" aria-label={label} ...>
    <Icon name={icon}/>
    <span class="wide-only">{label}</span>
  </button>
}
