const far_apart = Plan { lines: Lines { ada: Route.staying_at(2), otto: Route.staying_at(3) } }

// Otto steps over to Ada at each of these hours.
fn visiting(hours: [Int]) -> Route {
  var route = Route.staying_at(3)
  for hour in hours { route = route.pulled(hour, 2) }
  route
}

fn with_ring_given_at_first(hours: [Int]) -> Plan {
  var plan = far_apart.redrawn(:otto, visiting(hours))
  plan.set_giver(plan.meetings()[0], :ring, :ada)
  plan
}

fn ring_instants(plan: Plan) -> List<Int> { plan.handovers(:ring).map(it => Int(it.instant)) }

test "a handover is made in the middle of its meeting, and only of its own keepsake" {
  plan = with_ring_given_at_first([4, 5, 6, 20])
  expect plan.handovers(:ring) == [Handover { who: :ada, instant: 10 }]
  expect plan.handovers(:key).is_empty()
}

test "a promise follows a meeting that grows, or moves by up to a day" {
  plan = with_ring_given_at_first([10])
  expect ring_instants(plan.redrawn(:otto, visiting([10, 11, 12]))) == [22]
  expect ring_instants(plan.redrawn(:otto, visiting([14]))) == [28]
  expect plan.redrawn(:otto, visiting([15])).promises.is_empty()
}

test "a promise goes to the nearest of the meetings that take its own one's place" {
  expect ring_instants(with_ring_given_at_first([10]).redrawn(:otto, visiting([7, 12]))) == [24]
  expect ring_instants(with_ring_given_at_first([10]).redrawn(:otto, visiting([8, 13]))) == [16]
  long = with_ring_given_at_first([8, 9, 10, 11, 12])
  expect ring_instants(long.redrawn(:otto, visiting([8, 11, 12]))) == [23]
}

test "a promise doesn't jump to a meeting that was already there" {
  expect with_ring_given_at_first([10, 12]).redrawn(:otto, visiting([12])).promises.is_empty()
}

test "a promise that's left over goes to a new meeting before a changed one" {
  var plan = far_apart.redrawn(:otto, visiting([6, 10, 12]))
  plan.set_giver(plan.meetings()[1], :ring, :ada)
  expect ring_instants(plan.redrawn(:otto, visiting([7, 12, 13]))) == [14]
  expect ring_instants(plan.redrawn(:otto, visiting([6, 12, 13]))) == [25]
}

test "two meetings that merge keep one promise about each keepsake" {
  var plan = with_ring_given_at_first([10, 12])
  plan.set_giver(plan.meetings()[1], :ring, :otto)
  expect plan.redrawn(:otto, visiting([10, 11, 12])).promises.size == 1
  expect plan.redrawn(:otto, visiting([9, 10, 11, 12])).handovers(:ring)[0].giver() == :ada
  expect plan.redrawn(:otto, visiting([10, 11, 12, 13])).handovers(:ring)[0].giver() == :otto
}

test "drawing a line just where it was changes nothing" {
  plan = with_ring_given_at_first([4, 5, 9])
  expect plan.redrawn(:ada, plan.lines.ada) == plan
}

test "of two saved promises that disagree, drawing keeps the one that the card showed" {
  var plan = with_ring_given_at_first([4, 5])
  plan.promises.push(Promise { keepsake: :ring, giver: :otto, instant: 10 })
  expect plan.handovers(:ring) == [Handover { who: :ada, instant: 9 }]
  expect plan.redrawn(:otto, visiting([4, 5, 20])).handovers(:ring) == plan.handovers(:ring)
}

test "two meetings that move together each keep their own handover" {
  var plan = with_ring_given_at_first([10, 12])
  plan.set_giver(plan.meetings()[1], :ring, :otto)
  expect plan.redrawn(:otto, visiting([11, 13])).handovers(:ring)
    == [Handover { who: :ada, instant: 22 }, Handover { who: :otto, instant: 26 }]
}

test "a meeting that's rubbed out doesn't change the giver at one that has only moved" {
  var plan = far_apart.redrawn(:otto, visiting([10, 12]))
  plan.set_giver(plan.meetings()[1], :ring, :otto)
  plan.set_giver(plan.meetings()[0], :ring, :ada)
  expect plan.redrawn(:otto, visiting([13])).handovers(:ring)
    == [Handover { who: :otto, instant: 26 }]
}

// Otto visits at each of these hours, and stays for `length` more.
fn staying(hours: [Int], length: Int) -> Route {
  visiting(hours.flat_map(hour => List.filled_by(length + 1, later => hour + later)))
}

// The first three meetings have a keepsake each, and neighbors disagree about the ring.
fn with_a_choice_at_each(route: Route) -> Plan {
  var plan = far_apart.redrawn(:otto, route)
  for index, meeting in plan.meetings()[..3] {
    plan.set_giver(meeting, Keepsake.all[3 + index], :ada)
    plan.set_giver(meeting, :ring, Partner.all[index % 2])
  }

  plan
}

// Every way to move each of these hours by up to a day, and leave `gap` from one to the next.
fn moves_of(hours: [Int], gap: Int) -> List<List<Int>> {
  last = hours.last() else return [[]]
  moves_of(hours[..hours.size - 1], gap).flat_map(moved => {
    List
      .filled_by(9, step => last - 4 + step)
      .filter(hour => moved.all(it => it + gap <= hour))
      .map(hour => moved + [hour])
  })
}

test "meetings keep their own handovers, however each of them moves within a day" {
  (length, first_gap, second_gap) = (each(0..3), each(2..5), each(2..5))
  hours = [4, 4 + length + first_gap, 4 + 2 * length + first_gap + second_gap]
  plan = with_a_choice_at_each(staying(hours, length))
  for moved in moves_of(hours, length + 2) {
    // A meeting that lands exactly on another can't be told from that one's staying put.
    if [0, 1, 2].any(i => moved[i] != hours[i] and hours.has(moved[i])) { continue }

    // The same stroke may make a new meeting too, far from the others.
    for route in [staying(moved, length), staying(moved, length).pulled(27, 2)] {
      expect (moved, plan.redrawn(:otto, route)) == (moved, with_a_choice_at_each(route))
    }
  }
}
