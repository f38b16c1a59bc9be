fn check(number: WeekNumber) {
  week = week_numbered(number)
  expect week.story(week.solution).makes_sense()
  expect not week.story(week.start).makes_sense()
  expect week.gifts.size == 3 and week.errands.size == 2
  spots = week.spots()
  expect Set.of(spots.map(spot => (spot.hour, spot.place.name))).size == spots.size
}

test "the first made-up weeks, and the last, can be solved" {
  for number in 8..60 { check(number) }
  check(9999)
}

// People's saved plans are for these weeks, so a change to the generator has to be deliberate.
test "a number always gives the same week" {
  expect week_numbered(7).title == "The watch that nobody made"
  expect week_numbered(8).title == "The sapling, the letter and the ring"
  expect week_numbered(8).hint.ends_with("then Wednesday dawn, then Friday morning.")
}
