import ./calendar { Instant }

fn by_ada(instant: Instant) -> Handover { Handover { giver: :ada, instant } }
fn by_otto(instant: Instant) -> Handover { Handover { giver: :otto, instant } }

// The instants of each circle's handovers.
fn instants(found: Leftovers) -> List<List<Int>> {
  found.circles.map(circle => circle.legs.map(leg => Int(leg.to)).sorted())
}

test "a gift that each got from the other is a circle" {
  found = find_circles(:ring, [by_otto(10), by_ada(30)])
  expect instants(found) == [[10, 30]] and found.empty_handed.is_empty()
}

test "the other way round, each would give it before getting it" {
  expect find_circles(:ring, [by_ada(10), by_otto(30)])
    == Leftovers { circles: [], empty_handed: [by_ada(10), by_otto(30)] }
}

test "circles may lie inside each other, beside a handover that's in neither" {
  found = find_circles(:ring, [by_otto(2), by_otto(6), by_otto(10), by_ada(20), by_ada(30)])
  expect instants(found) == [[10, 20], [6, 30]]
  expect found.empty_handed == [by_otto(2)]
}
