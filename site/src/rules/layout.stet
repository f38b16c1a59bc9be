// Where things go on the chart, in the units of its viewBox.
import ./calendar { Hour, Instant, Partner, last_hour }
import ./gifts { Spot }
import ./route { Route }
import ./town { Stop, last_stop }

pub data Point { x: F64, y: F64 }

// Time runs across a wide chart, and down a tall one, which suits a phone. The two starts are
// where Monday dawn and the lighthouse are, and the steps are from one hour or place to the next.
pub table Layout | width: F64 | height: F64 | time_start: F64 | time_step: F64 | road_start: F64
    | road_step: F64 {
  wide | 976.0 | 420.0 | 148.0 | 29.0 | 84.0 | 50.0
  tall | 380.0 | 946.0 | 92.0  | 30.0 | 72.0 | 47.0
}

// `aside` moves the point along the road by that many units, so that lines can run side by side.
pub fn Layout.point(self, instant: F64, position: F64, aside: F64 = 0.0) -> Point {
  time = @time_start + instant * @time_step / 2.0
  road = @road_start + position * @road_step / 2.0 + aside
  if self == :wide { Point { x: time, y: road } } else { Point { x: road, y: time } }
}

pub fn Layout.point_on(self, route: Route, instant: Instant, aside: F64 = 0.0) -> Point {
  @point(F64(instant), F64(route.position(instant)), aside)
}

pub fn Layout.marker(self, spot: Spot) -> Point {
  @point(F64(spot.instant()), F64(2 * Int(spot.place)))
}

// A line starts from its owner's badge, just before their week begins.
pub fn Layout.badge(self, route: Route, who: Partner, aside: F64 = 0.0) -> Point {
  birth = who.other().final_instant()
  @point(F64(birth) + side(who) * 1.7, F64(route.position(birth)), aside)
}

// The hour and the stop that are nearest to a point, even one that's off the chart.
pub fn Layout.nearest(self, point: Point) -> (Hour, Stop) {
  (time, road) = if self == :wide { (point.x, point.y) } else { (point.y, point.x) }
  hour = ((time - @time_start) / @time_step).round().to_int_clamped(0, last_hour)
  (hour, ((road - @road_start) / @road_step).round().to_int_clamped(0, last_stop))
}

// Whether a point is on the grid, and not among the labels around it.
pub fn Layout.covers(self, point: Point) -> Bool {
  corner = @point(-3.0, -1.0)
  point.x >= corner.x and point.y >= corner.y
}

// The points of a route from one instant to another, which may be an earlier one.
pub fn Layout.along(
  self,
  route: Route,
  from: Instant,
  to: Instant,
  aside: F64 = 0.0,
) -> List<Point> {
  points =
    List.filled_by((to - from).abs() + 1, step => @point_on(route, min(from, to) + step, aside))
  if from <= to { points } else { points.reversed() }
}

// Ada's things are drawn on one side of where they really are, and Otto's on the other.
pub fn side(who: Partner) -> F64 {
  if who == :ada { -1.0 } else { 1.0 }
}

pub fn Point.distance_to(self, other: Point) -> F64 { (@x - other.x).hypot(@y - other.y) }

pub fn Point.pair(self) -> Text { "{@x},{@y}" }

pub fn Point.translation(self) -> Text { "translate({@pair()})" }

pub fn pairs(points: [Point]) -> Text { points.map(point => point.pair()).join(" ") }

test "the nearest point to a point of the grid is itself" (layout: Layout, hour: Hour, stop: Stop) {
  expect layout.nearest(layout.point(F64(2 * hour), F64(2 * stop))) == (hour, stop)
}

expect Layout.wide.nearest(Point { x: -500.0, y: 9000.0 }) == (0, last_stop)
