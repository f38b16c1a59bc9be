import ./chapters { chapters, chapters_apart }
import ./week { sketch, with_hiding }

test "a cheese that Ada carries twice takes two lanes" {
  week = chapters[4]
  [thread] = threads(week.story(week.solution), :wide) else panic("there's one thread")

  // On Thursday dawn, Ada is at the library, at 184, and Otto is at the station, at 334.
  on_thursday = thread.points.filter(point => point.x == 496.0).map(point => point.y)
  expect on_thursday == [175.0, 343.0, 169.5] and not thread.is_paradox
}

test "a paradox's thread ends where it begins" {
  week = chapters[2]
  [thread] = threads(week.story(week.start), :wide) else panic("the real ring isn't bought")
  expect thread.is_paradox and thread.points.first() == thread.points.last()
}

test "a hidden thread lies along its place, clear of what Ada carries while she waits there" {
  lines = sketch("1111 1111 1111 2333 3333 2111 1111", "5434 5565 5554 3455 5555 5555 5555")
  plan = with_hiding(lines, :market, [(0, :otto, :umbrella), (1, :otto, :cake)], [(0, :ada, :cake)])

  // On Friday dusk, at 670, both are just above the market, at 234.
  points = threads(chapters_apart[1].story(plan), :wide).flat_map(thread => thread.points)
  expect points.filter(point => point.x == 670.0).map(point => point.y) == [225.0, 219.5]
}
