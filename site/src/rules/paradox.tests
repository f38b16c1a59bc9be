fn by_ada(instant: Instant) -> Handover { Handover { giver: :ada, instant } }
fn by_otto(instant: Instant) -> Handover { Handover { giver: :otto, instant } }

test "a gift that each got from the other is a circle" {
  expect find_circles([by_otto(10), by_ada(30)])
    == Leftovers { circles: [Circle { first: 10, last: 30 }], empty_handed: [] }
}

test "the other way round, each would give it before getting it" {
  expect find_circles([by_ada(10), by_otto(30)])
    == Leftovers { circles: [], empty_handed: [by_ada(10), by_otto(30)] }
}

test "circles may lie inside each other, beside a handover that's in neither" {
  found = find_circles([by_otto(2), by_otto(6), by_otto(10), by_ada(20), by_ada(30)])
  expect found.circles == [Circle { first: 10, last: 20 }, Circle { first: 6, last: 30 }]
  expect found.empty_handed == [by_otto(2)]
}
