import ./samples { Kind, Sample }

const apart = Plan { lines: Lines { ada: Route.staying_at(2), otto: Route.staying_at(5) } }

fn press(hour: Hour, stop: Stop, spots: [Spot] = []) -> Stroke {
  drawn(apart, spots, :ada, :wide, [Layout.wide.point(F64(2 * hour), F64(2 * stop))])
}

test "a press on a line takes hold of it, and one on bare paper brings the pen's line" {
  expect press(8, 5).who == :otto and press(8, 5).plan() == apart
  expect press(8, 4).plan().lines == Lines { ..apart.lines, ada: apart.lines.ada.pulled(8, 4) }
}

test "a press on a marker sends its owner, even if the other is standing there" {
  stroke = press(8, 2, spots: [Spot { who: :otto, hour: 8, place: :library }])
  expect stroke.plan().lines == Lines { ..apart.lines, otto: apart.lines.otto.pulled(8, 2) }
}

test "the pen leaves a trail" {
  var stroke = press(4, 2)
  for tip in [(5, 1), (6, 0), (9, 0), (10, 1)] { stroke.move_to((tip.0, tip.1)) }
  expect stroke.plan().lines.ada == Route.read("2222 2100 0012 2222 2222 2222 2222")
}

test "going back to the start rubs a stroke out" (tips: List<(Hour, Stop)>) {
  var stroke = press(12, 2)
  for tip in tips { stroke.move_to(tip) }
  stroke.move_to((12, 2))
  expect stroke.plan() == apart
}

// Presses at the first of these points, and lets go at the last, in a week with no hiding place.
fn drawn(base: Plan, spots: [Spot], pen: Partner, layout: Layout, points: [Point]) -> Stroke {
  var stroke = Stroke(base, spots, pen, layout, points[0], hiding_place: none)
  for point in points[1..] { stroke.drag_to(layout, point) }
  stroke
}

// Eight points in a ring.
fn around(center: Point, radius: F64) -> List<Point> {
  List.filled_by(8, step => {
    angle = F64(45 * step).to_radians()
    Point { x: center.x + radius * angle.cos(), y: center.y + radius * angle.sin() }
  })
}

test "wherever a click is, a slip of the hand makes no difference to it" {
  (layout, pen) = (each(Layout.all), each(Partner.all))
  for instant in 0..=last_instant {
    for position in 0..=12 {
      point = layout.point(F64(instant), F64(position))
      steady = drawn(apart, [], pen, layout, [point])
      shaky = drawn(apart, [], pen, layout, [point] + around(point, 5.0))
      expect (shaky.plan(), shaky.is_resting) == (steady.plan(), steady.is_resting)
    }
  }
}

test "a drag that comes back to where it began is followed all the way" {
  (start, away) = (Layout.wide.point(16.0, 4.0), Layout.wide.point(16.0, 2.0))
  expect drawn(apart, [], :ada, :wide, [start, away]).plan() != apart
  expect drawn(apart, [], :ada, :wide, [start, away, start]).plan() == apart
}

test "a press on any part of a mark is a press on that mark" {
  (layout, pen) = (each(Layout.all), each(Partner.all))
  for seed in 0..300 {
    Sample { week, plan, .. } = Kind.plain.sample(seed)
    (spots, lines) = (week.spots(), plan.lines)

    // The views draw a badge 1.7 instants before its owner's week begins.
    badges = Partner.all.map(who => {
      (instant, stop) = if who == :ada {
        (-1.7, lines.ada.stops[0])
      } else {
        (55.7, lines.otto.stops[27])
      }

      layout.point(instant, F64(2 * stop))
    })

    for who in Partner.all {
      for point in around(badges[Int(who)], 10.0) {
        stroke = drawn(plan, spots, pen, layout, [point])
        expect stroke.who == who and stroke.plan() == plan
      }
    }

    for meeting in plan.meetings() {
      for point in around(layout.point_on(lines.ada, meeting.middle()), 10.0) {
        expect drawn(plan, spots, pen, layout, [point]).is_resting
      }
    }

    for spot in spots {
      center = layout.point(F64(spot.instant()), F64(2 * Int(spot.place)))
      corners = around(center, 18.0).chunks(2).map(pair => pair[0])
      sent = plan.redrawn(
        spot.who,
        lines.of(spot.who).pulled(spot.hour, Int(spot.place)),
        week.hiding_place,
      )
      for point in around(center, 13.0) + corners {
        if badges.any(badge => badge.distance_to(point) <= 11.0) { continue }
        expect drawn(plan, spots, pen, layout, [point]).plan() == sent
      }
    }
  }
}
