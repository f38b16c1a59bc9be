import ./plan { Plan }

const written: List<Week> = chapters + chapters_apart

test "every chapter can be solved, and none starts out solved" {
  week = written[each(0..10)]
  expect week.story(week.solution).makes_sense()
  expect not week.story(week.start).makes_sense()
}

test "no gift arrives without changing hands" {
  week = written[each(0..10)]
  story = week.story(Plan { lines: week.solution.lines })
  expect story.fates.all(fate => not fate.has_arrived(story.lines))
}

test "no two markers cover each other" {
  spots = written[each(0..10)].spots()
  expect Set.of(spots.map(spot => (spot.hour, spot.place.name))).size == spots.size
}

test "the ring's week starts with a paradox" {
  expect ring().story(ring().start).fates[0].is_paradox()
}
