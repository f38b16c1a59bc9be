import ./chapters { chapters }
import ./helpers { fingerprint, markers_of }
import ./numbers { WeekNumber, week_numbered }

fn check(number: WeekNumber) {
  week = week_numbered(number)
  expect week.story(week.solution).makes_sense()
  expect not week.story(week.start).makes_sense()
  expect week.gifts.size == 3 and week.errands.size == 2
  spots = week.spots()
  expect Set.of(spots.map(spot => (spot.hour, spot.place.name))).size == spots.size

  // A choice names only a keepsake, so two gifts of one kind would share their handovers.
  expect Set.of(week.gifts.map(gift => gift.keepsake.name)).size == week.gifts.size
}

// The week numbers from one round thousand to just before the next.
fn thousand(index: Int) -> List<WeekNumber> {
  List.filled_by(1000, at => index * 1000 + at).filter_map(number => WeekNumber.of(number))
}

test "every made-up week can be solved" {
  set_time_limit(2m)
  for number in thousand(each(0..10)) {
    if number > chapters.size { check(number) }
  }
}

// All that decides whether a plan solves a week.
fn puzzle(number: WeekNumber) -> List<Text> { markers_of(week_numbered(number)) }

// People's saved plans are for these weeks, so a change to the generator has to be deliberate.
test "a number always gives the same week" {
  expect week_numbered(7).title == "The watch that nobody made"
  expect week_numbered(8).title == "The sapling, the letter and the ring"
  expect week_numbered(8).hint.ends_with("then Wednesday dawn, then Friday morning.")
}

test "the first made-up week and the last keep their markers" {
  expect puzzle(8) == [
    "sapling: Otto at the library, Friday dusk > Ada at the pier, Saturday dusk. At least 7 days old",
    "letter: Otto at the market, Thursday midnight > Ada at the chapel, Thursday dawn. Any age",
    "ring: Otto at the chapel, Sunday dusk > Ada at the café, Saturday dawn. Any age",
    "Ada at the café, Monday dawn",
    "Otto at the chapel, Friday midnight",
  ]
  expect puzzle(9999) == [
    "umbrella: Otto at the café, Thursday dusk > Ada at the café, Saturday dawn. Any age",
    "key: Ada at the chapel, Thursday midnight > Otto at the station, Tuesday dawn. Any age",
    "cheese: Ada at the library, Thursday dusk > Otto at the café, Tuesday midnight. At least 6 days old",
    "Ada at the market, Monday dawn",
    "Otto at the café, Monday dawn",
  ]
}

fn fingerprint_of_weeks(numbers: [WeekNumber]) -> Text {
  fingerprint(numbers.map(number => "{number}\n{puzzle(number).join("\n")}\n"))
}

// If one of these fails, a week has changed under the plans that were saved for it. The generator
// plays its weeks as it makes them, so a change to the rules can do that too, and so can one to
// Stet's `random`. Only paste in a new fingerprint if those plans may stop working.
test "every written week keeps its markers and age limits" {
  expect List.filled_by(chapters.size, index => fingerprint_of_weeks([index + 1])) == [
    "ed54541fa058ef4e", "01aa9e44ea3cea6b", "b9c6ae1c4b185d89", "eb4e54a8a7633801",
    "27ffdb20400220ba", "05d8e94ff9c42da4", "7068de12e7d0e0a6",
  ]
}

test "every made-up week keeps its markers and age limits" {
  set_time_limit(2m)
  pinned = [
    "2c076b1cf0776bfd", "e178d5c3049084b2", "5e8648b1c4c3bdf6", "6c337d148cf625ba",
    "08f0cd6f462c4041", "9f233a302ff7b2ca", "c4f75c6654677bf3", "f577bfda6b686d51",
    "3c321ac390bb5f30", "7c6b4882eb398076",
  ]
  index = each(0..10)
  expect fingerprint_of_weeks(thousand(index).filter(number => number > chapters.size))
    == pinned[index]
}
