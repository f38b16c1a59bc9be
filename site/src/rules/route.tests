fn digits(route: Route) -> Text {
  route.stops.chunks(4).map(day => day.map(stop => "{stop}").join("")).join(" ")
}

test "a pulled line follows at walking speed, and no further" {
  expect digits(Route.staying_at(1).pulled(9, 5)) == "1111 1123 4543 2111 1111 1111 1111"
  expect digits(Route.staying_at(6).pulled(0, 0)) == "0123 4566 6666 6666 6666 6666 6666"
}

test "a quick stroke fills in the hours that it skipped, in either direction" {
  start = Route.staying_at(0).pulled(4, 2)
  expect digits(start.traced((4, 2), (12, 4))) == "0001 2233 3344 4321 0000 0000 0000"
  expect digits(start.traced((12, 2), (8, 2))) == "0001 2101 2222 1000 0000 0000 0000"
}

test "any stroke can be traced" (start: Stop, from: (Hour, Stop), to: (Hour, Stop)) {
  route = Route.staying_at(start).traced(from, to)
  expect Route.read(digits(route)) == route
}

test "a route that's too quick, too short or out of town is refused" {
  expect Route.read("1111 1311 1111 1111 1111 1111 1111") is none
  expect Route.read("1111") is none
  expect Route.read("6666 6766 6666 6666 6666 6666 6666") is none
}

test "between two hours, a walker is between two places" {
  route = Route.staying_at(1).pulled(1, 2)
  expect [0, 1, 2, 3, 4].map(instant => route.position(instant)) == [2, 3, 4, 3, 2]
}
