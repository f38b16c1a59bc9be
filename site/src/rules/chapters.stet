// The seven written weeks, and the three written weeks apart. Each brings in one new idea.
import ./calendar { hours_a_day, instants_a_day }
import ./gifts { Errand, Gift, Spot }
import ./town { Place }
import ./week { Week, sketch, with_hiding }

pub const chapters: List<Week> = [
  flowers(), newspaper(), ring(), cake(), cheese(), three_gifts(), watch(),
]

pub const chapters_apart: List<Week> = [letter(), umbrella(), cheese_and_key()]

// Every week apart starts with Ada at the chapel and Otto at the station.
pub const start_apart =
  sketch("1111 1111 1111 1111 1111 1111 1111", "5555 5555 5555 5555 5555 5555 5555")

type Day = monday | tuesday | wednesday | thursday | friday | saturday | sunday
type Time = dawn | noon | dusk | midnight

fn ada(place: Place, day: Day, time: Time) -> Spot {
  Spot { who: :ada, hour: Int(day) * hours_a_day + Int(time), place }
}

fn otto(place: Place, day: Day, time: Time) -> Spot { Spot { ..ada(place, day, time), who: :otto } }

fn flowers() -> Week {
  Week {
    title: "Flowers for last Tuesday",
    introduction: "Ada lives from Monday to Sunday, and Otto from Sunday to Monday. He needs a bouquet on Tuesday, but she can't pick one until Thursday. Drag the two lines through their markers, make them meet, and hand the flowers over.",
    hint: "Ada can only give the bouquet once she has picked it. Make the lines touch on Friday or later, and let Otto carry it back from there.",
    gifts: [
      Gift {
        keepsake: :bouquet,
        origin: ada(:chapel, :thursday, :noon),
        occasion: otto(:station, :tuesday, :dusk),
        purpose: "for a homecoming",
      },
    ],
    start: sketch("4433 2222 2222 2222 2222 2222 2222", "2223 4444 4444 4444 4455 5555 5555"),
    solution: sketch("4433 2222 2222 1122 2332 2222 2222", "2223 4454 4444 4444 4345 5555 5555", [
      (1, :ada, :bouquet),
    ]),
  }
}

fn newspaper() -> Week {
  Week {
    title: "Saturday's newspaper",
    introduction: "The quiz is on Wednesday, and the answers are printed on Saturday. Ada says that it isn't cheating if it hasn't happened yet. They both have errands too, and neither can walk faster than one place in six hours.",
    hint: "Otto carries the paper back from Saturday, so they have to meet before the quiz. Run the errands first, and then see where the lines can still reach each other.",
    gifts: [
      Gift {
        keepsake: :newspaper,
        origin: otto(:station, :saturday, :dawn),
        occasion: ada(:library, :wednesday, :dusk),
        purpose: "for the quiz",
      },
    ],
    errands: [
      Errand { spot: ada(:lighthouse, :wednesday, :dawn), task: "put out the lamp" },
      Errand { spot: otto(:pier, :monday, :dusk), task: "feed the gulls" },
      Errand { spot: otto(:pier, :wednesday, :noon), task: "paint the railings" },
    ],
    start: sketch("2222 2111 1111 1111 2222 2222 2222", "5555 5555 5555 4444 4444 4444 4444"),
    solution: sketch("2223 3321 0122 2222 2222 2222 2222", "6665 4345 6655 5555 5555 5555 5555", [
      (0, :otto, :newspaper),
    ]),
  }
}

fn ring() -> Week {
  Week {
    title: "A ring from nowhere",
    introduction: "Ada wants to propose on Thursday, with a ring that isn't for sale until Saturday. They thought that they had it worked out: she gets it from him, and he gets it from her. But then who bought it?",
    hint: "Ada has to buy the ring before she gives it to Otto. Move her handover to a meeting on Sunday, and keep his on Wednesday.",
    gifts: [
      Gift {
        keepsake: :ring,
        origin: ada(:market, :saturday, :noon),
        occasion: ada(:chapel, :thursday, :noon),
        purpose: "for a question",
      },
    ],
    errands: [Errand { spot: otto(:pier, :saturday, :dusk), task: "haul in the nets" }],
    start: sketch("2222 2223 3321 1112 3322 2222 2222", "5555 5554 3455 5554 3455 5555 5555", [
      (0, :otto, :ring), (1, :ada, :ring),
    ]),
    solution: sketch("2222 2223 3321 1112 2222 2333 3333", "5555 5554 3455 5555 5555 5665 4344", [
      (0, :otto, :ring), (1, :ada, :ring),
    ]),
  }
}

fn cake() -> Week {
  Week {
    title: "Still warm",
    introduction: "A keepsake grows older whichever way it's carried, and a cake doesn't keep. This one has to get to a birthday on the day before it's baked, so there's not a moment to stand and talk.",
    hint: "They don't have to stop to meet. If the lines cross between two places, the cake can change hands on the road, just after it leaves the oven.",
    gifts: [
      Gift {
        keepsake: :cake,
        origin: ada(:cafe, :thursday, :noon),
        occasion: otto(:lighthouse, :wednesday, :dusk),
        purpose: "for the keeper's birthday",
        age_limit: :at_most(instants_a_day),
      },
      Gift {
        keepsake: :umbrella,
        origin: otto(:pier, :sunday, :dawn),
        occasion: ada(:chapel, :friday, :dusk),
        purpose: "for the downpour",
      },
    ],
    start: sketch("2222 2222 2222 2222 2222 2222 2222", "4444 4444 5555 5555 5555 5555 5555"),
    solution: sketch("2222 2222 2233 4432 2111 1111 1111", "4444 3321 1101 2345 5555 5556 6666", [
      (1, :ada, :cake), (1, :otto, :umbrella),
    ]),
  }
}

fn cheese() -> Week {
  Week {
    title: "Twelve days in seven",
    introduction: "The judges want a cheese that has ripened for twelve days, and Ada only buys hers on Tuesday. It will have to live through some of this week more than once.",
    hint: "Send it back with Otto late in the week, and have him return it early. For a while, Ada will be carrying the same cheese twice.",
    gifts: [
      Gift {
        keepsake: :cheese,
        origin: ada(:market, :tuesday, :dawn),
        occasion: ada(:pier, :saturday, :dusk),
        purpose: "for the cheese fair",
        age_limit: :at_least(12 * instants_a_day),
      },
    ],
    errands: [
      Errand { spot: otto(:lighthouse, :monday, :noon), task: "polish the lens" },
      Errand { spot: ada(:library, :wednesday, :dusk), task: "read up on cheese" },
      Errand { spot: otto(:lighthouse, :sunday, :dawn), task: "watch the sun go down in the east" },
    ],
    start: sketch("4444 4444 4444 4444 4444 4444 4444", "1111 1111 1111 1111 1111 1111 1111"),
    solution: sketch("3333 3332 2222 2222 2333 4566 6666", "0012 3444 5555 5555 5555 4321 0000", [
      (0, :otto, :cheese), (1, :ada, :cheese),
    ]),
  }
}

fn three_gifts() -> Week {
  Week {
    title: "A busy week",
    introduction: "There's a key to return, a letter to deliver and a fish to cook, and none of them turns up in the right hands at the right time. The fish won't keep, either.",
    hint: "It takes three meetings: on Monday, late on Thursday, and on Sunday. The fish has to ride forward with Ada, but not all the way from Monday.",
    gifts: [
      Gift {
        keepsake: :key,
        origin: otto(:lighthouse, :tuesday, :dusk),
        occasion: ada(:station, :tuesday, :dawn),
        purpose: "for the luggage locker",
      },
      Gift {
        keepsake: :letter,
        origin: ada(:library, :sunday, :dawn),
        occasion: otto(:chapel, :thursday, :dawn),
        purpose: "for the bell ringer",
      },
      Gift {
        keepsake: :fish,
        origin: otto(:pier, :friday, :dusk),
        occasion: otto(:cafe, :sunday, :noon),
        purpose: "for Sunday lunch",
        age_limit: :at_most(4 * instants_a_day),
      },
    ],
    errands: [Errand { spot: ada(:lighthouse, :friday, :dusk), task: "light the lamp" }],
    start: sketch("4444 4444 4444 4444 4444 4444 4444", "2222 2222 2222 2222 3333 3333 3333"),
    solution: sketch("3344 5544 4433 3333 2100 1122 2233", "5543 2100 0000 1123 4566 6555 4434", [
      (0, :otto, :key), (2, :ada, :letter), (1, :otto, :fish), (2, :ada, :fish),
    ]),
  }
}

fn watch() -> Week {
  Week {
    title: "The watch that nobody made",
    introduction: "Ada has a watch that Otto gave her, and Otto has one that Ada gave him. It was never made, and it keeps perfect time. Just this once, let there be a paradox.",
    hint: "The watch needs a circle around Thursday: Otto gives it before then, and Ada gives it after. The sapling needs the widest round trip that they can manage, from Monday to Sunday.",
    gifts: [
      Gift {
        keepsake: :watch,
        origin: none,
        occasion: ada(:lighthouse, :thursday, :noon),
        purpose: "to time the eclipse",
      },
      Gift {
        keepsake: :sapling,
        origin: otto(:library, :wednesday, :dawn),
        occasion: otto(:station, :friday, :dusk),
        purpose: "for the station garden",
        age_limit: :at_least(9 * instants_a_day),
      },
    ],
    errands: [
      Errand { spot: ada(:pier, :tuesday, :dusk), task: "wave off the ferry" },
      Errand { spot: ada(:lighthouse, :saturday, :dusk), task: "light the lamp" },
      Errand { spot: otto(:pier, :saturday, :dusk), task: "look for her light" },
    ],
    start: sketch("1111 1111 1111 1111 1111 1111 1111", "4444 4444 4444 4444 4444 4444 4444"),
    solution: sketch("3334 5665 4321 0000 0000 0001 2344", "4432 2222 2222 3344 5555 6665 4322", [
      (0, :otto, :sapling), (2, :ada, :sapling), (1, :otto, :watch), (2, :ada, :watch),
    ]),
  }
}

fn letter() -> Week {
  Week {
    title: "Behind the loose brick",
    introduction: "They've quarreled, or they're going to, and this week they mustn't meet at all. Ada has an apology to send. Luckily, there's a loose brick at the market, where either of them can leave things or take them.",
    hint: "Send Ada to the market once she has written the letter. It lies there toward Sunday, so Otto has to call later in the week than she does, and carry it back from there.",
    gifts: [
      Gift {
        keepsake: :letter,
        origin: ada(:library, :wednesday, :noon),
        occasion: otto(:pier, :tuesday, :dawn),
        purpose: "to read by the sea",
      },
    ],
    hiding_place: :market,
    limit: :no_meetings,
    start: start_apart,
    solution: with_hiding(
      sketch("1111 1111 1232 1111 1111 1111 1111", "5555 6555 5555 5554 3455 5555 5555"),
      :market,
      leavings: [(0, :ada, :letter)],
      takings: [(0, :otto, :letter)],
    ),
  }
}

fn umbrella() -> Week {
  Week {
    title: "Saved for a rainy day",
    introduction: "Otto finds an umbrella on Tuesday, when Saturday's rain is long behind him, and Ada can't be asked to carry it. But the town goes toward Sunday by itself. There's a cake to get to her as well, before it goes stale.",
    hint: "Otto can leave the umbrella for himself: he hides it on Monday, and takes it on Sunday. He has to hide the cake as soon as it's baked, and Ada has to call six hours later.",
    gifts: [
      Gift {
        keepsake: :umbrella,
        origin: otto(:pier, :tuesday, :dusk),
        occasion: otto(:station, :saturday, :noon),
        purpose: "for a wet platform",
      },
      Gift {
        keepsake: :cake,
        origin: otto(:cafe, :thursday, :noon),
        occasion: ada(:lighthouse, :friday, :dawn),
        purpose: "for breakfast",
        age_limit: :at_most(instants_a_day + 2),
      },
    ],
    hiding_place: :market,
    limit: :no_meetings,
    start: start_apart,
    solution: with_hiding(
      sketch("1111 1111 1111 2321 0111 1111 1111", "5434 5565 5554 3455 5555 5554 3455"),
      :market,
      leavings: [(0, :otto, :umbrella), (1, :otto, :cake)],
      takings: [(2, :otto, :umbrella), (0, :ada, :cake)],
    ),
  }
}

fn cheese_and_key() -> Week {
  Week {
    title: "Just the once",
    introduction: "Another cheese needs twelve days, and a key is wanted four days before it's found. They may meet once this week, and no more. The rest is up to the shelf behind the café's counter.",
    hint: "Spend the meeting on the cheese, late on Friday. Otto carries it back with the key, and leaves both at the café on Monday, for Ada to take on Tuesday.",
    gifts: [
      Gift {
        keepsake: :cheese,
        origin: ada(:market, :wednesday, :dawn),
        occasion: ada(:chapel, :sunday, :noon),
        purpose: "for the harvest table",
        age_limit: :at_least(12 * instants_a_day),
      },
      Gift {
        keepsake: :key,
        origin: otto(:pier, :saturday, :dusk),
        occasion: ada(:library, :tuesday, :dusk),
        purpose: "for the map room",
      },
    ],
    errands: [Errand { spot: otto(:lighthouse, :wednesday, :noon), task: "oil the lamp" }],
    hiding_place: :cafe,
    limit: :one_meeting,
    start: start_apart,
    solution: with_hiding(
      sketch("5555 4322 3333 3333 3333 2111 1111", "3334 3210 0000 0000 0123 4565 5555", [
        (0, :ada, :cheese),
      ]),
      :cafe,
      leavings: [(0, :otto, :cheese), (0, :otto, :key)],
      takings: [(0, :ada, :cheese), (0, :ada, :key)],
    ),
  }
}
