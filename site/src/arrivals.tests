// A diary tells a long meeting when its writer arrives. These open saved plans on the page.
import test_tabs { BrowserTab, becomes_true, css }
import ./helpers {
  advice_shown, diary, diary_dates, draw_solution, is_solved, open_fresh, open_plan, with_flags,
  with_hearts,
}
import ./rules/week { sketch }

with test_tabs

fn give_the_bouquet() -> BrowserTab {
  open_plan(1, sketch("4433 2222 2222 2112 3344 4322 2222", "2223 4454 4444 4444 3344 5555 5555", [
    (1, :ada, :bouquet),
  ]))
}

const her_words = "Met Otto at the market, and we had 18 hours together. For me it was our last meeting, and for him our first. I held on for as long as I could. I gave him the bouquet."
const his_words = "Met Ada at the café, and we had 18 hours together. For me it was our first meeting, and for her our last. She held my hand for much too long. She gave me the bouquet."

test "each diary has the meeting and its bouquet where and when its writer arrives" {
  tab = give_the_bouquet()
  expect diary(tab, "ada", with_hearts)[1] == "Friday dawn: {her_words}"
  expect diary(tab, "otto", with_hearts)[0] == "Friday midnight: {his_words}"
  expect diary_dates(tab, "ada")
    == ["Monday dawn", "Monday midnight", "Thursday noon", "Friday dawn", "Sunday midnight"]
  expect diary_dates(tab, "otto")
    == ["Sunday midnight", "Friday midnight", "Tuesday dusk", "Monday midnight", "Monday dawn"]
  expect tab.texts(css(".meeting h3")) == ["Monday midnight", "Friday afternoon"]
  expect advice_shown(tab) == ["Delivered, 4 days old."]
  expect is_solved(tab)
}

test "the captions, the highlight and the file follow the diaries, but the picture doesn't" {
  tab = give_the_bouquet()
  tab.set_frame_rate(5)
  tab.type("Time of the week", "32")
  expect tab.texts(css(".subtitle b, .subtitle span")) == ["Friday dawn", her_words]
  expect tab.texts(css(".now p")) == [her_words]
  tab.type("Time of the week", "34")
  expect tab.count(css(".figure.ada .carried")) == 1
  tab.type("Time of the week", "35")
  expect tab.texts(css(".subtitle")) == ["Friday afternoon"] and tab.count(css(".now")) == 0

  tab.click("Keep the diaries")
  expect tab.downloads()[0].text().lines().filter(it => it.contains(": ")).map(it => "{it}")
    == diary(tab, "ada") + diary(tab, "otto")

  tab.click("Live it as Otto")
  expect becomes_true(1m, () => tab.has_text(css(".subtitle"), his_words))
  expect tab.texts(css(".subtitle b")) == ["Friday midnight"]
  expect tab.texts(css(".now p")) == [his_words]
}

test "an occasion at the arrival shares its passage, and errands and visits keep their times" {
  tab = open_fresh(10_500)
  draw_solution(tab)
  [met] = diary(tab, "ada", with_hearts) else panic("they meet once")
  expect met.starts_with("Tuesday dusk: Met Otto at the café")
    and met.ends_with("He gave me the fish.")
  hers = diary(tab, "ada")
  expect hers[..(hers.find(met) else panic("it's there"))].any(
    it => it.starts_with("Tuesday noon: Went to the market")
  )
  expect diary(tab, "otto", with_hearts) == [
    "Wednesday dusk: Met Ada at the café, and we had 1 day together. It was the only time, so hello had to do for goodbye as well. Brought the ring to the café, for an apology. I gave her the fish.",
  ]
  his = diary(tab, "otto")
  expect his.has("Wednesday dawn: Went to the library to wind a clock.")
  expect his.filter(it => it.contains("Left the")).map(it => "{it.cut(':').0}")
    == ["Monday afternoon"]
}

test "an errand at a meeting's middle has a passage to itself" {
  tab = open_plan(
    2,
    sketch("2222 2221 0122 2222 2222 2222 2222", "6665 4321 0122 2345 5555 5555 5555", [
      (0, :otto, :newspaper),
    ]),
  )
  [_, met, errand, quiz, _] = diary(tab, "ada") else panic("there are five passages")
  expect met.starts_with("Tuesday dusk: Met Otto at the library")
    and met.ends_with("He gave me the newspaper.")
  expect errand == "Wednesday dawn: Went to the lighthouse to put out the lamp."
  expect quiz == "Wednesday dusk: Brought the newspaper to the library, for the quiz."
  expect diary(tab, "otto", with_hearts)[0].starts_with("Thursday dawn: Met Ada at the library")
  expect advice_shown(tab) == ["Delivered, 3 days old."]
}

test "a meeting that lasts all week comes straight after each opening" {
  at_the_market = "3333 3333 3333 3333 3333 3333 3333"
  tab = open_plan(1, sketch(at_the_market, at_the_market, [(0, :otto, :bouquet)]))
  expect diary_dates(tab, "ada") == ["Monday dawn", "Monday dawn", "Sunday midnight"]
  expect diary_dates(tab, "otto") == ["Sunday midnight", "Sunday midnight", "Monday dawn"]
  for who in ["ada", "otto"] {
    expect diary(tab, who)[0].contains(": Began my week") and diary(tab, who)[1].contains(": Met ")
  }

  expect diary(tab, "otto")[1].ends_with("I meant to give her the bouquet, but I didn't have it.")
  expect tab.texts(css(".meeting h3")) == ["Thursday afternoon"]
}

test "a paradox's flags move with its meetings" {
  tab = open_plan(
    1,
    sketch("2222 3332 2222 2222 3333 3222 2222", "4444 3334 4444 4444 3333 3444 4444", [
      (0, :otto, :bouquet), (1, :ada, :bouquet),
    ]),
  )
  for only in [with_hearts, with_flags] {
    expect diary_dates(tab, "ada", only) == ["Tuesday dawn", "Friday dawn"]
    expect diary_dates(tab, "otto", only) == ["Saturday dawn", "Tuesday dusk"]
  }
}

test "a bouquet that's picked during the meeting isn't given before it's picked" {
  tab = open_plan(
    1,
    sketch("1111 1111 1111 1111 1111 1111 1111", "2223 4454 4432 1111 1222 2222 2222", [
      (0, :ada, :bouquet),
    ]),
  )
  expect diary(tab, "ada")[1..4] == [
    "Thursday dawn: Met Otto at the chapel, and we had 1 day together. It was the only time, so hello had to do for goodbye as well.",
    "Thursday noon: Picked the bouquet at the chapel.",
    "Thursday dusk: I gave him the bouquet.",
  ]
  expect diary_dates(tab, "ada", with_hearts) == ["Thursday dawn"]
  [met] = diary(tab, "otto", with_hearts) else panic("they meet once")
  expect met.starts_with("Friday dawn: Met Ada") and met.ends_with("She gave me the bouquet.")
  expect is_solved(tab)
}

const at_the_lighthouse = "0000 0000 0000 0000 0000 0000 0000"

test "a watch isn't given back before it has timed the eclipse" {
  tab = open_plan(7, sketch(at_the_lighthouse, "1111 0111 1111 0000 0111 1111 1111", [
    (0, :otto, :watch), (1, :ada, :watch),
  ]))
  expect diary_dates(tab, "ada", with_hearts) == ["Tuesday dawn", "Thursday dawn"]
  expect diary_dates(tab, "ada", with_flags) == ["Tuesday dawn", "Thursday dusk"]
  expect diary(tab, "ada")[3..5] == [
    "Thursday noon: Brought the watch to the lighthouse, to time the eclipse.",
    "Thursday dusk: I gave him the watch, so that he would have it to give to me. Paradox",
  ]
}

test "with a second watch for the eclipse, the first is given on arriving" {
  tab = open_plan(7, sketch(at_the_lighthouse, "1101 0111 1111 0000 0110 1111 1111", [
    (0, :otto, :watch), (1, :otto, :watch), (2, :ada, :watch), (3, :ada, :watch),
  ]))
  expect diary_dates(tab, "ada", with_flags)
    == ["Monday dusk", "Tuesday dawn", "Thursday dawn", "Friday midnight"]
}

test "nobody says that they didn't have a newspaper while they're still carrying it" {
  tab = open_plan(
    2,
    sketch("2222 2222 2222 2222 2222 2222 2222", "2345 5554 3222 2234 5555 5555 5555", [
      (0, :otto, :newspaper), (1, :ada, :newspaper),
    ]),
  )
  expect diary_dates(tab, "ada", with_hearts) == ["Monday dawn", "Wednesday noon"]
  expect diary(tab, "ada")[3..5] == [
    "Wednesday dusk: Brought the newspaper to the library, for the quiz.",
    "Wednesday midnight: I meant to give him the newspaper, but I didn't have it.",
  ]
}

test "Ada doesn't have the cheese twice before she has bought it" {
  tab = open_plan(
    5,
    sketch("3333 3333 3333 3333 3333 3333 3333", "4433 3333 3444 4444 4444 3444 4444", [
      (0, :otto, :cheese), (1, :ada, :cheese),
    ]),
  )
  hers = diary(tab, "ada")
  expect hers[1].starts_with("Monday dusk: Met") and hers[1].ends_with("He gave me the cheese.")
  expect hers[2] == "Tuesday dawn: Bought the cheese at the market."
}

const at_the_library = "2222 2222 2222 2222 2222 2222 2222"

fn give_the_newspaper(ada: Str, otto: Str) -> BrowserTab {
  open_plan(2, sketch(ada, otto, [(0, :otto, :newspaper)]))
}

test "a newspaper that comes too late for the quiz is got after the quiz" {
  tab = give_the_newspaper(at_the_library, "5555 5554 3222 2222 3455 5555 5555")
  expect diary(tab, "ada")[1..3] == [
    "Wednesday noon: Met Otto at the library, and we had 1 day 12 hours together. It was the only time, so hello had to do for goodbye as well.",
    "Thursday dawn: He gave me the newspaper.",
  ]
  expect diary_dates(tab, "ada", with_hearts) == ["Wednesday noon"]
  [met] = diary(tab, "otto", with_hearts) else panic("they meet once")
  expect met.starts_with("Thursday midnight: Met Ada")
    and met.ends_with("I gave her the newspaper.")
}

test "a newspaper is got after the quiz even if the meeting begins at the quiz's own hour" {
  tab = give_the_newspaper(
    "2222 2221 0122 2222 2222 2222 2222",
    "6665 4444 4322 2222 2345 5555 5555",
  )
  expect diary_dates(tab, "ada", with_hearts) == ["Wednesday dusk"]
  expect diary(tab, "ada").filter(it => it.contains("gave me"))
    == ["Thursday noon: He gave me the newspaper."]
}

test "a newspaper that changes hands at the quiz's own hour is in time, and is got on arriving" {
  tab = give_the_newspaper(at_the_library, "5555 5432 2222 2234 5555 5555 5555")
  [_, met, quiz, _] = diary(tab, "ada") else panic("there are four passages")
  expect met.starts_with("Tuesday midnight: Met Otto")
    and met.ends_with("He gave me the newspaper.")
  expect quiz == "Wednesday dusk: Brought the newspaper to the library, for the quiz."
}

test "a watch that comes too late for the eclipse takes its flag to the middle" {
  tab = open_plan(7, sketch(at_the_lighthouse, "1111 1111 1111 0000 0111 1011 1111", [
    (0, :otto, :watch), (1, :ada, :watch),
  ]))
  expect diary_dates(tab, "ada", with_hearts) == ["Thursday dawn", "Saturday noon"]
  expect diary_dates(tab, "ada", with_flags) == ["Thursday dusk", "Saturday noon"]
  expect diary_dates(tab, "otto", with_flags) == ["Saturday noon", "Friday dawn"]
}

test "a letter that Otto needs as he arrives is got at the middle, and Ada's date stays" {
  tab = open_plan(
    10,
    sketch("2234 4322 2222 2222 2222 2222 2222", "4434 4444 4444 4444 4444 4444 4444", [
      (0, :ada, :letter),
    ]),
  )
  expect tab.is_visible("Otto needs it at the café, Tuesday dawn")
  expect diary_dates(tab, "otto", with_hearts) == ["Tuesday dawn"]
  expect diary(tab, "otto").filter(it => it.starts_with("Monday midnight"))
    == ["Monday midnight: She gave me the letter."]
  [met] = diary(tab, "ada", with_hearts) else panic("they meet once")
  expect met.starts_with("Monday dusk: Met Otto")
    and met.ends_with("Wrote the letter at the market. I gave him the letter.")
}
