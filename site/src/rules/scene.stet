// The town as it looks at one time. Times here are instants, with a fraction for animation.
import ./calendar { Instant, Partner, instants_a_day, last_instant }
import ./gifts { Keepsake }
import ./holders { Holder }
import ./story { Story }

// `stop` has a fraction too. Each partner faces the way that they're going in their own time, so
// each sees the other walk backward.
pub data Walker { stop: F64, faces_the_pier: Bool, is_walking: Bool, carrying: List<Keepsake> }

pub fn nearest_instant(time: F64) -> Instant { time.round().to_int_clamped(0, last_instant) }

pub fn walker(story: Story, who: Partner, time: F64) -> Walker {
  before = time.floor().to_int_clamped(0, last_instant - 1)
  route = story.lines.of(who)
  (from, to) = (route.position(before), route.position(before + 1))
  stop = (F64(from) + F64(to - from) * (time - F64(before))) / 2.0
  faces_the_pier = if from == to {
    // Whoever is standing still looks toward the other. When they're together, Ada is on the left.
    others = story.lines.of(who.other()).position(before)
    others > from or (others == from and who == :ada)
  } else {
    (to > from) == (who == :ada)
  }

  Walker {
    stop,
    faces_the_pier,
    is_walking: from != to,
    carrying: held_by(Holder(who), story, time),
  }
}

pub fn held_by(holder: Holder, story: Story, time: F64) -> List<Keepsake> {
  held = story.legs().filter(leg => {
    leg.holder == holder and F64(min(leg.from, leg.to)) <= time <= F64(max(leg.from, leg.to))
  })

  held.map(leg => leg.keepsake)
}

// How far the sun has gone round since dawn, in radians.
pub fn sun_angle(time: F64) -> F64 { (time * 360.0 / F64(instants_a_day)).to_radians() }
