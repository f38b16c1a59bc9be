import ./chapters { chapters }

test "a cheese that Ada carries twice takes two lanes" {
  week = chapters[4]
  [thread] = threads(week.story(week.solution), :wide) else panic("there's one thread")

  // On Thursday dawn, Ada is at the library, at 184, and Otto is at the station, at 334.
  on_thursday = thread.points.filter(point => point.x == 496.0).map(point => point.y)
  expect on_thursday == [175.0, 343.0, 169.5] and not thread.is_paradox
}

test "a paradox's thread ends where it begins" {
  week = chapters[2]
  [thread] = threads(week.story(week.start), :wide) else panic("the real ring isn't bought")
  expect thread.is_paradox and thread.points.first() == thread.points.last()
}
