import ./chapters { chapters }

fn in_the_cheese_week(who: Partner, time: F64) -> Walker {
  walker(chapters[4].story(chapters[4].solution), who, time)
}

test "Otto faces the way that he's going in his own time" {
  // By the calendar, he leaves the lighthouse after Monday noon. For him, he's arriving.
  expect in_the_cheese_week(:otto, 2.5)
    == Walker { stop: 0.25, faces_the_pier: false, is_walking: true, carrying: [] }
}

test "in the middle of the week, the cheese is in town three times" {
  expect in_the_cheese_week(:ada, 24.0).carrying.size == 2
  expect in_the_cheese_week(:otto, 24.0).carrying.size == 1
  expect in_the_cheese_week(:ada, 54.0).carrying.is_empty()
}
