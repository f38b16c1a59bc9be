const far_apart = Plan { lines: Lines { ada: Route.staying_at(2), otto: Route.staying_at(3) } }

// These tests are about meetings, so their week has no hiding place.
fn Plan.with_otto_on(self, route: Route) -> Plan { @redrawn(:otto, route, hiding_place: none) }
fn Plan.ring_handovers(self) -> List<Handover> { @handovers(:ring, hiding_place: none) }

// Otto steps over to Ada at each of these hours.
fn visiting(hours: [Int]) -> Route {
  var route = Route.staying_at(3)
  for hour in hours { route = route.pulled(hour, 2) }
  route
}

fn with_ring_given_at_first(hours: [Int]) -> Plan {
  var plan = far_apart.with_otto_on(visiting(hours))
  plan.set_giver(plan.meetings()[0], :ring, :ada)
  plan
}

fn ring_instants(plan: Plan) -> List<Int> { plan.ring_handovers().map(it => Int(it.instant)) }

test "a handover is made in the middle of its meeting, and only of its own keepsake" {
  plan = with_ring_given_at_first([4, 5, 6, 20])
  expect plan.ring_handovers() == [Handover { who: :ada, instant: 10 }]
  expect plan.handovers(:key, hiding_place: none).is_empty()
}

test "a choice follows a meeting that grows, or moves by up to a day" {
  plan = with_ring_given_at_first([10])
  expect ring_instants(plan.with_otto_on(visiting([10, 11, 12]))) == [22]
  expect ring_instants(plan.with_otto_on(visiting([14]))) == [28]
  expect plan.with_otto_on(visiting([15])).at_meetings.is_empty()
}

test "a choice goes to the nearest of the meetings that take its own one's place" {
  expect ring_instants(with_ring_given_at_first([10]).with_otto_on(visiting([7, 12]))) == [24]
  expect ring_instants(with_ring_given_at_first([10]).with_otto_on(visiting([8, 13]))) == [16]
  long = with_ring_given_at_first([8, 9, 10, 11, 12])
  expect ring_instants(long.with_otto_on(visiting([8, 11, 12]))) == [23]
}

test "a choice doesn't jump to a meeting that was already there" {
  expect with_ring_given_at_first([10, 12]).with_otto_on(visiting([12])).at_meetings.is_empty()
}

test "a choice that's left over goes to a new meeting before a changed one" {
  var plan = far_apart.with_otto_on(visiting([6, 10, 12]))
  plan.set_giver(plan.meetings()[1], :ring, :ada)
  expect ring_instants(plan.with_otto_on(visiting([7, 12, 13]))) == [14]
  expect ring_instants(plan.with_otto_on(visiting([6, 12, 13]))) == [25]
}

test "two meetings that merge keep one choice about each keepsake" {
  var plan = with_ring_given_at_first([10, 12])
  plan.set_giver(plan.meetings()[1], :ring, :otto)
  expect plan.with_otto_on(visiting([10, 11, 12])).at_meetings.size == 1
  expect plan.with_otto_on(visiting([9, 10, 11, 12])).ring_handovers()[0].giver() == :ada
  expect plan.with_otto_on(visiting([10, 11, 12, 13])).ring_handovers()[0].giver() == :otto
}

test "drawing a line just where it was changes nothing" {
  plan = with_ring_given_at_first([4, 5, 9])
  expect plan.redrawn(:ada, plan.lines.ada, hiding_place: none) == plan
}

test "of two saved choices that disagree, drawing keeps the one that the card showed" {
  var plan = with_ring_given_at_first([4, 5])
  plan.at_meetings.push(Choice { keepsake: :ring, giver: :otto, instant: 10 })
  expect plan.ring_handovers() == [Handover { who: :ada, instant: 9 }]
  expect plan.with_otto_on(visiting([4, 5, 20])).ring_handovers() == plan.ring_handovers()
}

test "two meetings that move together each keep their own handover" {
  var plan = with_ring_given_at_first([10, 12])
  plan.set_giver(plan.meetings()[1], :ring, :otto)
  expect plan.with_otto_on(visiting([11, 13])).ring_handovers()
    == [Handover { who: :ada, instant: 22 }, Handover { who: :otto, instant: 26 }]
}

test "a meeting that's rubbed out doesn't change the giver at one that has only moved" {
  var plan = far_apart.with_otto_on(visiting([10, 12]))
  plan.set_giver(plan.meetings()[1], :ring, :otto)
  plan.set_giver(plan.meetings()[0], :ring, :ada)
  expect plan.with_otto_on(visiting([13])).ring_handovers()
    == [Handover { who: :otto, instant: 26 }]
}

// Otto visits at each of these hours, and stays for `length` more.
fn staying(hours: [Int], length: Int) -> Route {
  visiting(hours.flat_map(hour => List.filled_by(length + 1, later => hour + later)))
}

// The first three meetings have a keepsake each, and neighbors disagree about the ring.
fn with_a_choice_at_each(route: Route) -> Plan {
  var plan = far_apart.with_otto_on(route)
  for index, meeting in plan.meetings()[..3] {
    plan.set_giver(meeting, Keepsake.all[3 + index], :ada)
    plan.set_giver(meeting, :ring, Partner.all[index % 2])
  }

  plan
}

// Every way to move each of these hours by up to a day, and leave `gap` from one to the next.
fn moves_of(hours: [Int], gap: Int) -> List<List<Int>> {
  last = hours.last() else return [[]]
  moves_of(hours[..hours.size - 1], gap).flat_map(moved => {
    List
      .filled_by(9, step => last - 4 + step)
      .filter(hour => moved.all(it => it + gap <= hour))
      .map(hour => moved + [hour])
  })
}

test "meetings keep their own handovers, however each of them moves within a day" {
  (length, first_gap, second_gap) = (each(0..3), each(2..5), each(2..5))
  hours = [4, 4 + length + first_gap, 4 + 2 * length + first_gap + second_gap]
  plan = with_a_choice_at_each(staying(hours, length))
  for moved in moves_of(hours, length + 2) {
    // A meeting that lands exactly on another can't be told from that one's staying put.
    if [0, 1, 2].any(i => moved[i] != hours[i] and hours.has(moved[i])) { continue }

    // The same stroke may make a new meeting too, far from the others.
    for route in [staying(moved, length), staying(moved, length).pulled(27, 2)] {
      expect (moved, plan.with_otto_on(route)) == (moved, with_a_choice_at_each(route))
    }
  }
}
