// A keepsake is drawn as a thread that runs beside the line of whoever is carrying it, or along
// the place where it's hidden.
import ./journey { Leg }
import ./layout { Layout, Point, side }
import ./meetings { find_meetings }
import ./route { Lines }
import ./story { Story }

// `gift` is the gift's position in its week. A paradox's thread is a closed loop.
pub data Thread { gift: Int, is_paradox: Bool, points: List<Point> }

const first_lane = 9.0
const lane_width = 5.5

pub fn threads(story: Story, layout: Layout) -> List<Thread> {
  var drawn = List<Thread>(), lanes = List<List<Leg>>()
  for gift, fate in story.fates {
    circles = fate.leftovers.circles.map(circle => from_earliest(circle.legs))
    for index, legs in [fate.journey.legs] + circles {
      var points = List<Point>()
      for leg in legs {
        aside =
          side_of(leg) * (first_lane + lane_width * F64(take_lane(edit lanes, leg, story.lines)))
        points.extend(layout.along(leg.holder.route(story.lines), leg.from, leg.to, aside))
      }

      is_paradox = index > 0
      if is_paradox { points.push(points[0]) }
      if not points.is_empty() { drawn.push(Thread { gift, is_paradox, points }) }
    }
  }

  drawn
}

// A loop's label is placed by counting from its first point, so that's always the earliest.
fn from_earliest(legs: [Leg]) -> List<Leg> {
  first = legs.find_where(leg => legs.all(other => leg.from <= other.from)) else return []
  legs[first..] + legs[..first]
}

// What's hidden goes toward Sunday, and so is drawn on the same side as what Ada carries.
fn side_of(leg: Leg) -> F64 {
  side(if leg.holder == :otto { :otto } else { :ada })
}

// Puts a leg in the nearest lane where it covers no other, and returns that lane's number.
fn take_lane(edit lanes: List<List<Leg>>, leg: Leg, lines: Lines) -> Int {
  lane = lanes.find_where(taken => not taken.any(other => run_together(leg, other, lines)))
    else lanes.size
  if lane == lanes.size { lanes.push([]) }
  lanes[lane].push(leg)
  lane
}

fn run_together(one: Leg, other: Leg, lines: Lines) -> Bool {
  if one.holder == other.holder { return one.includes(other.from) or other.includes(one.from) }
  if one.holder == :otto or other.holder == :otto { return false }

  // While Ada waits at the hiding place, what she carries runs beside what lies there.
  find_meetings(one.holder.route(lines), other.holder.route(lines)).any(stay => {
    max(stay.first, max(one.from, other.from)) < min(stay.last, min(one.to, other.to))
  })
}
