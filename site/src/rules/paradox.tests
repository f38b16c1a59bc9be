import ./helpers { by_ada, by_otto, leaves, takes }

// The instants of each circle's handovers.
fn instants(found: Leftovers) -> List<List<Int>> {
  found.circles.map(circle => circle.legs.map(leg => Int(leg.to)).sorted())
}

test "a gift that each got from the other is a circle" {
  found = find_circles(:ring, [by_otto(10), by_ada(30)])
  expect instants(found) == [[10, 30]] and found.empty_handed.is_empty()
}

test "the other way round, each would give it before getting it" {
  expect find_circles(:ring, [by_ada(10), by_otto(30)])
    == Leftovers { circles: [], empty_handed: [by_ada(10), by_otto(30)] }
}

test "circles may lie inside each other, beside a handover that's in neither" {
  found = find_circles(:ring, [by_otto(2), by_otto(6), by_otto(10), by_ada(20), by_ada(30)])
  expect instants(found) == [[10, 20], [6, 30]]
  expect found.empty_handed == [by_otto(2)]
}

test "Otto can make a circle alone, and Ada can't" {
  expect instants(find_circles(:ring, [leaves(:otto, 10), takes(:otto, 30)])) == [[10, 30]]
  expect find_circles(:ring, [leaves(:ada, 10), takes(:ada, 20), leaves(:ada, 30)]).circles
    .is_empty()
}

test "a circle may go through the hiding place more than once" {
  found = find_circles(:ring, [
    leaves(:otto, 2), takes(:ada, 10), leaves(:ada, 20), takes(:ada, 30), by_ada(40),
  ])
  expect instants(found) == [[2, 10, 20, 30, 40]] and found.empty_handed.is_empty()
}

test "a taking that would carry the keepsake off breaks a circle" {
  handovers = [leaves(:otto, 10), takes(:ada, 20), takes(:otto, 30)]
  expect find_circles(:ring, handovers) == Leftovers { circles: [], empty_handed: handovers }
}

test "a choice that only leads into a circle isn't in it" {
  found = find_circles(:ring, [leaves(:ada, 4), leaves(:otto, 10), takes(:otto, 30)])
  expect instants(found) == [[10, 30]] and found.empty_handed == [leaves(:ada, 4)]
}
