// The time that the picture of the town shows, and whose week it's seen as.
import ./game
import ./rules/calendar { Instant, Partner }
import ./rules/prose { passages }
import ./rules/scene { nearest_instant }

const instants_a_second = 2.0
const reading_time_per_word = 170ms

pub var viewer = Partner.ada
pub var time = 0.0

pub live is_playing = live_the_week.running
pub live instant = nearest_instant(@time)
live diary = passages(game.story, @viewer)

// What the viewer's diary says about this instant.
pub live caption = @diary.filter(it => F64(it.instant) == @time).map(it => it.text).join(" ")

pub fn go_to(wanted: Instant) {
  pause()
  @time = F64(wanted)
}

// Plays on from a pause, or else from the beginning of this partner's week.
pub fn play(who: Partner) {
  if who != @viewer or @time == F64(who.final_instant()) { go_to(who.other().final_instant()) }
  @viewer = who
  live_the_week()
}

pub fn play_from_the_start() {
  go_to(0)
  play(:ada)
}

pub fn pause() { live_the_week.stop() }

action live_the_week() {
  restart if running

  while @time != F64(@viewer.final_instant()) {
    await sleep(reading_time_per_word * @caption.words().list().size)
    await walk_to(if @viewer == :ada { @time.floor() + 1.0 } else { @time.ceil() - 1.0 })
  }
}

fn walk_to(target: F64) {
  var last_frame = await Window.next_frame()
  while @time != target {
    now = await Window.next_frame()

    // A hidden tab gets no frames, so a long gap counts as a short one.
    step = min(now - last_frame, 250.0) / 1000.0 * instants_a_second
    last_frame = now
    @time = target.clamp(@time - step, @time + step)
  }
}

task rewind_for_each_week {
  restart on game.number

  @viewer = :ada
  go_to(0)
}
