// The time that the picture of the town shows, and whose week it's seen as.
import ./game
import ./rules/calendar { Instant }
import ./rules/scene { nearest_instant }

pub var time = 0.0
pub live instant = nearest_instant(@time)

pub fn go_to(wanted: Instant) { @time = F64(wanted) }

task rewind_for_each_week {
  restart on game.number

  go_to(0)
}
