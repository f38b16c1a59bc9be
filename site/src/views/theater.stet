import icons { Icon }
import ../game
import ../playback
import ../rules/calendar { Partner, instant_name, last_instant }
import ../screen
import ./street { Street }

pub view Theater() {
  <div class="theater sheet">
    <Street
      story={game.story}
      time={playback.time}
      follows={if screen.is_narrow { playback.viewer } else { none }}
    />
    <p class="subtitle {playback.viewer.name}">
      <b>{instant_name(playback.instant)}</b>
      <span>{playback.caption}</span>
    </p>
    <div class="controls">
      <PlayButton who={:ada}/>
      <input
        type="range"
        aria-label="Time of the week"
        aria-valuetext={instant_name(playback.instant)}
        min="0"
        max={last_instant}
        value={playback.instant}
        on.input={playback.go_to(value)}
      />
      <PlayButton who={:otto}/>
    </div>
  </div>
}

view PlayButton(who: Partner) {
  is_playing = playback.is_playing and playback.viewer == who

  <button
    class={who.name}
    aria-pressed={is_playing}
    on.click={if is_playing { playback.pause() } else { playback.play(who) }}
  >
    <Icon name={if is_playing { icons.pause } else { icons.play }}/>
    "Live it as {who.title}"
  </button>
}
