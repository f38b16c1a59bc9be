// No claim says what a view draws. These open the page on many plans, and read back from it what
// the rules are proved to give.
import test_tabs { BrowserTab, css }
import ./helpers {
  advice_shown, card_dates, diary_dates, diary_words, is_solved, line_of, open_plan, with_hearts,
}
import ./rules/advice { advice }
import ./rules/calendar { Partner, instant_name }
import ./rules/journey { Handover }
import ./rules/model/advice_model { modeled_excuse }
import ./rules/prose { passages }
import ./rules/samples { Kind, Sample }

const plans_to_try = 60
const plans_apart = 30

test "the page shows what the rules give" with test_tabs {
  set_time_limit(5m)
  seed = each(0..plans_to_try + plans_apart)
  kind: Kind = if seed < plans_to_try { :plain } else { :apart }
  drawn = kind.sample(seed)
  tab = open_plan(drawn.number, drawn.plan)
  read_diaries(tab, drawn)
  read_cards(tab, drawn)
  read_visits(tab, drawn)
  read_goals(tab, drawn)
  read_chart(tab, drawn)
}

test "those plans have a solved week, a second circle, and handovers at both ends of the week" {
  stories = List.filled_by(plans_to_try, seed => Kind.plain.sample(seed).story())
  expect stories.any(story => story.makes_sense())
  expect stories.any(story => story.fates.any(fate => fate.leftovers.circles.size > 1))
  handed_over = stories.flat_map(story => story.legs()).filter(leg => leg.is_handed_over())
  expect handed_over.any(leg => leg.to == 0) and handed_over.any(leg => leg.to == 54)
}

// The diaries show every passage, on the page and in the file.
fn read_diaries(tab: BrowserTab, drawn: Sample) {
  var file = "{drawn.week.title}\n"
  for who in Partner.all {
    diary = passages(drawn.story(), who)
    expect diary_dates(tab, who.name) == diary.map(it => instant_name(it.instant))
    expect diary_words(tab, who.name)
      == diary.map(it => it.text + if it.is_paradox { " Paradox" } else { "" })
    expect diary_dates(tab, who.name, with_hearts)
      == diary.filter(it => it.is_meeting).map(it => instant_name(it.instant))
    file.add("\n{who.title}'s diary\n")
    for it in diary {
      file.add(
        "{instant_name(it.instant)}: {it.text}{if it.is_paradox { " [Paradox]" } else { "" }}\n"
      )
    }
  }

  tab.click("Keep the diaries")
  expect tab.downloads()[0].text() == file
}

// Each card shows what was chosen, and what came of it.
fn read_cards(tab: BrowserTab, drawn: Sample) {
  story = drawn.story()
  expect tab.texts(css(".meeting h3")) == story.meetings.map(it => instant_name(it.middle()))
  for index, meeting in story.meetings {
    var outcomes = List<Text>()
    for gift, fate in story.fates {
      giver = drawn.plan.giver(meeting, fate.gift.keepsake)
      expect tab.texts(css("#meeting-{index} .gift-{gift} [aria-pressed=true]")).join("")
        == (giver.map(who => "{who.title} gives") else "")
      who = giver else continue
      outcomes.push(match (fate.outcome(Handover { who, instant: meeting.middle() }), who) {
        (:made, :ada) => "Otto takes it back in time."
        (:made, :otto) => "Ada takes it forward in time."
        (:paradox, _) => "Paradox: this {fate.gift.keepsake.name} has no origin."
        (:empty_handed, _) => modeled_excuse(fate.gift, drawn, meeting.middle())
      })
    }

    expect tab.texts(css("#meeting-{index} .outcome")) == outcomes
  }
}

// So does each visit's, and they come in the calendar's order among the meetings'.
fn read_visits(tab: BrowserTab, drawn: Sample) {
  story = drawn.story()
  middles = (story.meetings + story.visits.map(it => it.stay)).map(it => it.middle()).sorted()
  expect card_dates(tab) == middles.map(it => instant_name(it))
  for visit in story.visits {
    card = ".visit:nth-child({middles.count(it => it <= visit.stay.middle())})"
    var outcomes = List<Text>()
    for gift, fate in story.fates {
      giver = drawn.plan.giving_side(visit, fate.gift.keepsake)
      expect tab.texts(css("{card} .gift-{gift} [aria-pressed=true]")).join("")
        == (giver.map(it => "{visit.who.title} {if it == :place { "takes" } else { "leaves" }}")
          else "")
      side = giver else continue
      outcomes.push(match (fate.outcome(visit.handover(side)), side, visit.who) {
        (:made, :visitor, _) => "It lies hidden, toward Sunday."
        (:made, :place, :ada) => "Ada takes it forward in time."
        (:made, :place, :otto) => "Otto takes it back in time."
        (:paradox, _, _) => "Paradox: this {fate.gift.keepsake.name} has no origin."
        (:empty_handed, _, _) => modeled_excuse(fate.gift, drawn, visit.stay.middle())
      })
    }

    expect tab.texts(css("{card} .outcome")) == outcomes
  }
}

// The verdict, the goals and the markers follow the story.
fn read_goals(tab: BrowserTab, drawn: Sample) {
  (story, lines) = (drawn.story(), drawn.plan.lines)
  expect is_solved(tab) == story.makes_sense()
  expect tab.count(css("nav .solved")) == Int(story.makes_sense() and drawn.number <= 7)
  expect advice_shown(tab) == story.fates.map(fate => advice(fate, story))
  for gift, fate in story.fates {
    expect tab.count(css(".goal.gift-{gift}.done")) == Int(fate.is_settled(lines))
    expect tab.count(css(".goal.gift-{gift}.paradox")) == Int(fate.is_paradox())
  }

  fetched = story.fates.count(fate => not fate.journey.legs.is_empty())
  brought = story.fates.count(fate => fate.has_arrived(lines))
  run = story.errands.count(errand => errand.spot.is_reached(lines))
  expect tab.count(css(".marker")) == drawn.week.spots().size
  expect ["origin", "occasion", "errand"].map(it => tab.count(css(".marker.{it}.done")))
    == [fetched, brought, run]
  expect tab.count(css(".tick[aria-label=Done]"))
    == fetched + brought + run + Int(story.limit != :unlimited and story.is_within_limit())
}

// The chart has both lines, every meeting and every circle.
fn read_chart(tab: BrowserTab, drawn: Sample) {
  story = drawn.story()
  for who in Partner.all {
    expect line_of(tab, who.name).replace(" ", "")
      == drawn.plan.lines.of(who).stops.map(stop => "{stop}").join("")
  }

  expect tab.count(css("#chart .heart")) == story.meetings.size
  for meeting in story.meetings {
    x = 148.0 + 14.5 * F64(meeting.middle())
    y = 84 + 25 * drawn.plan.lines.otto.position(meeting.middle())
    expect tab.count(css("#chart .heart[transform='translate({x},{y})']")) == 1
  }

  for gift, fate in story.fates {
    expect tab.count(css("#chart .thread.gift-{gift}.paradox")) == fate.leftovers.circles.size
    expect tab.count(css("#chart .thread.gift-{gift}:not(.paradox)"))
      == Int(not fate.journey.legs.is_empty())
  }
}
