// A handover at the wrong time is explained, on its card and in the advice.
import test_tabs { BrowserTab, css }
import ./helpers { advice_shown, is_solved, open_plan, outcomes }
import ./rules/week { sketch }

with test_tabs

// They meet on Monday midnight, and again from Wednesday dusk to Thursday dusk.
const ada_picks = "4433 2222 2221 1122 2222 2222 2222"
const otto_beside_her = "2223 4454 4321 1123 4455 5555 5555"

test "a bouquet that's picked in the second half of the meeting" {
  tab = open_plan(1, sketch(ada_picks, otto_beside_her, [(1, :ada, :bouquet)]))
  expect outcomes(tab) == ["Ada can't: she only gets it on Thursday noon."]
  expect advice_shown(tab) == [
    "Things change hands halfway through a meeting, on Thursday dawn, but Ada only gets it on Thursday noon. Move the handover toward Sunday.",
  ]
  expect not is_solved(tab)
}

test "the bouquet is delivered once that meeting has moved toward Sunday" {
  tab = open_plan(1, sketch(ada_picks, "2223 4454 4443 2123 4455 5555 5555", [(1, :ada, :bouquet)]))
  expect advice_shown(tab) == ["Delivered, 2 days old."] and is_solved(tab)
}

test "a bouquet that's given days before it's picked" {
  tab = open_plan(1, sketch(ada_picks, otto_beside_her))
  expect advice_shown(tab)
    == ["Ada still has it when her week ends. Have her give it to Otto at a meeting."]
  tab.click("Ada gives the bouquet, Monday midnight")
  expect outcomes(tab) == ["Ada can't: she only gets it on Thursday noon."]
  expect advice_shown(tab)
    == ["Ada only gets it on Thursday noon. Move the handover toward Sunday."]
}

test "a newspaper that Otto buys in his second half of the meeting" {
  tab = open_plan(
    2,
    sketch("2222 2222 2222 2223 4444 5554 3222", "5555 5555 5555 5555 5555 5555 5555", [
      (0, :otto, :newspaper),
    ]),
  )
  expect outcomes(tab) == ["Otto can't: he only gets it on Saturday dawn."]
  expect advice_shown(tab) == [
    "Things change hands halfway through a meeting, on Saturday noon, but Otto only gets it on Saturday dawn. Move the handover toward Monday.",
  ]
}

test "a newspaper that's handed over during the quiz's meeting, but after the quiz" {
  tab = open_plan(
    2,
    sketch("2222 2222 2222 2222 2222 2222 2222", "5555 5554 3322 2345 5555 5555 5555", [
      (0, :otto, :newspaper),
    ]),
  )
  expect outcomes(tab) == ["Ada takes it forward in time."]
  expect advice_shown(tab) == [
    "Things change hands halfway through a meeting, on Wednesday midnight, but Ada needs it on Wednesday dusk. Move the handover toward Monday.",
  ]
}
