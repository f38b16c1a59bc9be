import ./calendar { Hour, Partner, last_instant }
import ./gifts { Spot }
import ./layout { Layout, Point }
import ./plan { Plan }
import ./route { Lines, Route }
import ./town { Place, Stop }

// A press this near to a line, in the chart's units, takes hold of it.
const grip = 19.0

// The same for the middle of each kind of mark.
const marker_reach = 19.0
const heart_reach = 14.0
const badge_reach = 11.0

// A hand may slip this far in a click.
const slip = 8.0

// One movement of the pen. It's always drawn afresh on the plan that it began with, so going back
// over it rubs it out, and a meeting that's broken on the way doesn't lose its choices.
pub type Stroke {
  pub readonly who: Partner,
  pub readonly tip: (Hour, Stop),
  // The position among the meetings of the one whose heart was pressed.
  pub readonly heart: Size?,
  start: Point,
  is_dragging: Bool = false,
  base: Plan,
  hiding_place: Place?,
  first_hour: Hour,
  // The points that the pen has left behind, from `first_hour` up to the tip.
  ink: List<(Hour, Stop)> = [],
  // Taking hold of a line doesn't move it.
  pub readonly is_resting: Bool,
}

// Starts with the owner of a badge or a marker that's pressed, or else with the line that's
// pressed. Anywhere else, the line of `pen` jumps to the point.
pub fn Stroke.new(
  base: Plan,
  spots: [Spot],
  pen: Partner,
  layout: Layout,
  point: Point,
  hiding_place: Place?,
) -> Stroke {
  badge = Partner.all.first_where(who => {
    layout.badge(base.lines.of(who), who).distance_to(point) <= badge_reach
  })

  heart = base.meetings().find_where(meeting => {
    layout.point_on(base.lines.ada, meeting.middle()).distance_to(point) <= heart_reach
  })

  // A marker has its own shape, and whatever a heart leaves of its square.
  square = layout.nearest(point)
  waiting = spots.filter(spot => badge is none and not spot.is_reached(base.lines))
  marker = waiting.first_where(spot => {
    is_in_diamond(point, layout.marker(spot)) or (heart is none and square_of(spot) == square)
  })

  held = if marker is none { badge else line_at(base.lines, pen, layout, point) } else { none }
  tip = marker.map(square_of) else square
  Stroke {
    who: marker?.who else held else pen,
    tip,
    heart,
    start: point,
    base,
    hiding_place,
    first_hour: tip.0,
    is_resting: held is not none,
  }
}

fn square_of(spot: Spot) -> (Hour, Stop) { (spot.hour, Int(spot.place)) }

// An occasion's diamond is the one marker that reaches outside its square.
fn is_in_diamond(point: Point, center: Point) -> Bool {
  (point.x - center.x).abs() + (point.y - center.y).abs() < marker_reach
}

fn line_at(lines: Lines, pen: Partner, layout: Layout, point: Point) -> Partner? {
  [pen, pen.other()].first_where(who => {
    layout.along(lines.of(who), 0, last_instant).any(it => it.distance_to(point) <= grip)
  })
}

pub fn Stroke.drag_to(edit self, layout: Layout, point: Point) {
  if point.distance_to(@start) > slip { @is_dragging = true }
  if @is_dragging { @move_to(layout.nearest(point)) }
}

fn Stroke.move_to(edit self, tip: (Hour, Stop)) {
  if tip == @tip { return }
  first = @first_hour
  @ink.push(@tip)
  @ink.retain(((hour, _)) => first <= hour < tip.0 or tip.0 < hour <= first)
  @tip = tip
  @is_resting = false
}

pub fn Stroke.plan(self) -> Plan {
  if @is_resting { return @base }
  var route: Route = @base.lines.of(@who), from = @ink.first() else @tip
  for point in @ink + [@tip] {
    route = route.traced(from, point)
    from = point
  }

  @base.redrawn(@who, route, @hiding_place)
}
