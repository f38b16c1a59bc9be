import ../game
import ../playback
import ../rules/calendar { instant_name, last_instant }
import ../screen
import ./street { Street }

pub view Theater() {
  <div class="theater sheet">
    <Street
      story={game.story}
      time={playback.time}
      follows={if screen.is_narrow { :ada } else { none }}
    />
    <div class="controls">
      <input
        type="range"
        aria-label="Time of the week"
        aria-valuetext={instant_name(playback.instant)}
        min="0"
        max={last_instant}
        value={playback.instant}
        on.input={playback.go_to(value)}
      />
    </div>
  </div>
}
