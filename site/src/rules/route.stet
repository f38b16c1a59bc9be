import json { Json }
import ./calendar { Hour, Instant, Partner, last_hour }
import ./town { Position, Stop }

must only panic explicitly

// One partner's line: where they are at each hour, in the calendar's order.
pub type Route { pub readonly stops: List<Stop> }
  claim @stops.size == last_hour + 1
  // Nobody walks further than the next place between one hour and the next.
  claim every hour in 0..last_hour { (@stops[hour + 1] - @stops[hour]).abs() <= 1 }

pub Route is Json

pub fn Route.staying_at(stop: Stop) -> Route { Route { stops: List.filled(last_hour + 1, stop) } }

// Reads a digit for each hour, as in "2223 3321 …". It's none if that can't be walked.
pub fn Route.read(digits: Str) -> Route? {
  var stops = List<Stop>()
  for digit in digits.replace(" ", "").bytes { stops.push(try Stop.of(try digit.to_digit(10))) }
  if stops.size != last_hour + 1 { return none }
  for hour in 0..last_hour {
    if (stops[hour + 1] - stops[hour]).abs() > 1 { return none }
  }

  Route { stops }
}

pub fn Route.position(self, instant: Instant) -> Position {
  // On the hour that's the stop itself, and in between it's halfway from one stop to the next.
  claim every hour, stop in @stops {
    if instant == 2 * hour { result == 2 * stop }
  }

  claim every hour in 0..last_hour {
    if instant == 2 * hour + 1 { result == @stops[hour] + @stops[hour + 1] }
  }

  @stops[instant / 2] + @stops[(instant + 1) / 2]
}

// Pulls the line through a point, as one would a rope: the rest follows only as far as it has to.
pub fn Route.pulled(self, hour: Hour, stop: Stop) -> Route {
  claim result.stops[hour] == stop

  // Whatever is within walking distance of the point stays where it was.
  claim every other in 0..=last_hour {
    if (@stops[other] - stop).abs() <= (other - hour).abs() { result.stops[other] == @stops[other] }
  }

  Route { stops: List.filled_by(last_hour + 1, at => within(@stops[at], stop, (at - hour).abs())) }
}

// The stop that's nearest to `wanted`, of those that are at most `reach` from `center`.
fn within(wanted: Stop, center: Stop, reach: Size) -> Stop {
  wanted.clamp(center - reach, center + reach)
}

// Follows a pen from one point to another, through the hours that a quick hand skips.
pub fn Route.traced(take self, from: (Hour, Stop), to: (Hour, Stop)) -> Route {
  claim result.stops[to.0] == to.1

  steps = (to.0 - from.0).abs()
  var route = self
  for step in 1..steps {
    hour = if from.0 < to.0 { from.0 + step } else { from.0 - step }
    route = route.pulled(hour, (from.1 * (steps - step) + to.1 * step + steps / 2) / steps)
  }

  route.pulled(to.0, to.1)
}

pub data Lines { ada: Route, otto: Route }
pub Lines is Json

pub fn Lines.of(self, who: Partner) -> read Route {
  if who == :ada { @ada } else { @otto }
}
