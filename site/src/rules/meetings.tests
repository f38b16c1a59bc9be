fn spans(ada: Str, otto: Str) -> List<(Int, Int)> {
  meetings = find_meetings(Route.read(ada) else panic("Ada"), Route.read(otto) else panic("Otto"))
  meetings.map(meeting => (Int(meeting.first), Int(meeting.last)))
}

const at_the_market = "3333 3333 3333 3333 3333 3333 3333"

test "lines that never touch have no meetings" {
  expect spans(at_the_market, "4444 4444 4444 4444 4444 4444 4444").is_empty()
}

test "time spent together is one meeting, and a step apart makes it two" {
  expect spans(at_the_market, at_the_market) == [(0, 54)]
  expect spans(at_the_market, "3334 3444 4444 4444 4444 4444 4443") == [(0, 4), (8, 8), (54, 54)]
}

test "two who swap places meet on the road" {
  expect spans("3344 4444 4444 4444 4444 4444 4444", "4433 3333 3333 3333 3333 3333 3333")
    == [(3, 3)]
}
