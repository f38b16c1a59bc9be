# Meeting You Backward

A puzzle about two lives. Ada lives from Monday to Sunday, and Otto from Sunday to Monday. You draw both of their lines on a chart of places and hours, so that every gift gets to its occasion, and the page writes their two diaries.

- **Draw.** Drag a line, or click a marker to send its owner there. The arrow keys work too.
- **Meet.** Wherever the lines touch, a card asks who gives what. Ada carries things forward in time, and Otto carries them back.
- **Hide.** In a week apart they may meet once or never, and leave things for each other at a hiding place.
- **Read and watch.** The diaries are below the chart, with a picture of the town that plays the week as either partner lives it.

There are seven written weeks, and then made-up ones, up to week 9999. There are also 999 harder weeks apart. Each has a hint and a solution. Your plans are saved in the browser.

It's written in Stet, whose pages are experimental. It has only been tried in Chromium.

    stet run --watch    # serves it, and needs Node 22.15 or later
    stet test           # the page's tests need Chromium, since the page listens for scrolling
    stet prove
    stet release        # writes the site to site/dist

## The rules

The brief in SPEC.md leaves these open, so they were decided here.

- The town is one road with seven places. A day has four hours on the chart, six hours apart, and nobody walks further than the next place from one to the next.
- Two people who swap places meet on the road. Time spent together is one meeting, and keepsakes change hands at its middle, once each.
- A gift is fetched by one named partner, and has to be brought by one named partner. It's used up at its occasion, the first time that it can be, so a lap too many is a paradox.
- A keepsake grows older whichever way it's carried, and some occasions limit its age. One that goes back and comes forward again can be in someone's hands twice.
- The picture of the town shows a keepsake everywhere that it is at that time. So a letter may lie in the hiding place while Otto carries its older self back.
- A handover whose giver hasn't got the keepsake doesn't happen. The card and the diary say so, and it doesn't spoil the week. It never waits for the keepsake, even in a long meeting. If the giver goes on to fetch it, the card says when.
- If that giver then never parts with it, the advice names that time too, and says which way to move the handover. It does the same for a gift that's handed over during its occasion's meeting, but too late. Where the marker is within the meeting, it names the meeting's middle as well. Advice about a delivery, a paradox, a missed marker or an age comes first.
- Handovers that only feed each other are a paradox, which spoils the week. The exception is the watch in week 7, which has no origin and needs a circle. It's flagged all the same.
- When a line is redrawn, a meeting that doesn't change keeps just its own handovers. One that changes passes them to a new or changed meeting that overlaps it or is within a day of it, middle to middle, and loses them if there's none. One that lands exactly on another counts as gone.
- Meetings that move together keep their order. If one splits, its handovers go to the nearest part. One that's left over joins the nearest that overlaps it, or else the nearest new one, or else the nearest changed one.
- However many meetings merge, each keepsake follows the one whose middle moved least, of those that have a choice for it. On a tie, it follows the earlier by the calendar. The order of the clicks never counts.
- Each arrow key is a whole change, as a whole drag is. So one that breaks a meeting may drop its handovers, and Undo brings them back.
- Drawing never scrolls the page, or moves the chart on the screen. So a page that's scrolled to its end keeps its length when a card goes, until it's scrolled back. A click on a heart draws nothing, and scrolls to its card.
- A touch on the chart does nothing but stop the page if it lands while the page glides, however long it then stays or moves. The page glides from its second scroll in a row until it has been still for 0.15 seconds. So a tap that's meant to draw is ignored too if it comes that soon, and a phone that freezes for that long could let a touch through. The mouse always draws.
- Each week has its own Undo, which ends at a reload, or when another tab changes that week. "Start over" and "Draw a solution for me" replace a plan without asking.
- At any one instant, a diary tells of the meeting, then what was got, what was brought to its occasion, what was given, what couldn't be, and the errands.
- A week's markers, hiding place and limits never change, since people's saved plans are for them.
- While a made-up week is open, "Go to week" opens any from 8 to the furthest that has been drawn on, which is the one that ∞ opens. Anything else is refused with that range, and the open week stays.
- A damaged save costs only the plans that can't be read, even if it's cut off or isn't JSON any more. Those weeks start afresh. If the last-opened week can't be read, week 1 opens. Of two plans for one week, the first is kept. Damage that still reads as a plan isn't noticed. A tab that was open before the damage puts back the plans that it still has.
- A notice names the weeks that were lost, or says that nothing could be read. If the damage may have taken weeks that can't be named, it says that too. It stays until it's dismissed, and a reload brings it back only while the save is still damaged.
- The next change, or dismissing the notice, saves what was kept, and sets the damaged text aside under "progress.unread". Until there's room for that copy, nothing is saved, and the page says so.

**A long meeting in the diaries**

- A diary tells each meeting once, when its writer arrives: Ada's at the meeting's first instant by the calendar, and Otto's at its last. "Met" names the place where they are then. The captions, the highlighted passage and the diaries' file have the same dates.
- What was given and got at the meeting, and what couldn't be given, is told with it, along with any paradox flag. Fetches, occasions, errands and visits keep their own times.
- Keepsakes still change hands at the middle on the chart, on the cards and in the picture, and their ages are counted from there.
- No diary contradicts itself, or has a late gift come in time. So four sentences are told at the middle, with their flag but no heart. The meeting, its other handovers and the other diary keep their dates. They are:
  - giving a keepsake that the writer only fetches after arriving;
  - giving a watch that the writer still has to bring to its occasion, unless they have another to bring;
  - "I meant to give…, but I didn't have it", if the writer has it on arriving, and goes on to use it up at its occasion;
  - getting a keepsake, if the writer is at its occasion on arriving, or after that but before the middle, and should bring it there but doesn't.
- "Now I have it twice" counts what the writer has by that point in the diary.

**Weeks apart**

- "Apart 1" to "Apart 999" have a button beside ∞, which opens the furthest that has been drawn on, even from another of them. "Next week" and "Go to week" stay among them. The other weeks have no hiding place and no limit.
- Three are written, and the rest are made up, with three gifts each. Each can be solved. None can be solved without hiding something, or by the cards alone after clicking each marker in the goals' order.
- Each allows one meeting at most, or none. More spoil the week, though their handovers still happen.
- Each has one hiding place, and a partner's unbroken stay there is a visit. At its middle, they may leave or take each gift, but not both. If the two are together then, the visit has no card and no choices.
- Redrawing carries choices among one partner's visits as it does among meetings. A visit with no card still counts in that, so choices that end up on it are dropped, and Undo brings them back.
- A hidden keepsake lies there toward Sunday, whoever left it, and ages. It goes to the next taking by the calendar that it hasn't already used. Lying at its occasion doesn't deliver it.
- Leaving what one hasn't got, or taking what isn't there, doesn't happen and spoils nothing. The card and the diary say so. A leaving before the fetch is explained as such a handover is. A taking that's too late for its occasion only gets the general advice.
- If a gift's journey ends in the hiding place, the advice says since when it has lain there. If it ends with the wrong partner, the advice suggests the hiding place, and a meeting only where one is allowed.
- Of the choices that a gift's journey never reaches, each leads to the next that its holder comes to, whether that's a partner or the hiding place. Any circle of them is a paradox, however long, even if it's Otto's alone. Its choices are then used, and the rest may make further circles. A taking that would carry the keepsake off for good breaks a circle, so none of those choices happens.
- A diary tells a taking with what was got, a leaving with what was given, and either one that doesn't happen with what couldn't be. A visit has no heart or number, and isn't told if nothing is chosen.
- Apart 1 is saved as week 10001, and so on. The damage notice calls it Apart 1. A tab that still runs the page from before these weeks can't keep their plans, so it should be reloaded.
- In every week, a screen that's too narrow for two columns shows the verdict and the goals before the cards.

## What's proved

These hold for every week and every plan. The claims are in site/src/rules, and cover the answers that the rules give. That an answer always comes, that the page shows it, and the words that it's put in are only tested.

**The lines** (route.stet, meetings.stet, visits.stet, plan.stet, promises.stet, moves.stet)

- No line goes faster than walking speed. A saved line is checked against that as it's loaded.
- The two have a meeting exactly when they're in the same spot, and the lines can't cross without one.
- A visit has a card only if its partner is alone at the hiding place at its middle. That every such visit gets its card is only tested.
- The handovers, leavings and takings are just those that are chosen on the cards, each at the middle of its meeting or visit. Choosing one changes no other.
- Redrawing a line leaves the other line alone. A meeting that doesn't change keeps its choices, and so does an unchanged visit that still has its card.
- A meeting's choices only ever move to a meeting that overlaps it, or is within a day of it. If any new or changed meeting is that near, one of those gets them, and each keepsake there follows the meeting that moved least, or else the earlier. Which of the near ones gets them is only tested. Visits go through the same proved code, but passing them to it, and dropping just the choices that have no card, are only tested.
- Two plans with the same lines and the same cards have the same cards after the same redrawing, for visits too.

**The gifts** (journey.stet, paradox.stet, story.stet, week.stet)

Here a leaving counts as a handover to the hiding place, and a taking as one from it. That those two aren't mixed up is only tested.

- A gift's journey starts where it's fetched, and goes on only by chosen handovers. Each is used once at most, with its giver and its taker in the same spot.
- A chosen handover never goes unused while its giver carries the gift on past it. Nor does a taking, while the gift lies there.
- Nothing is taken that wasn't left earlier by the calendar, and one leaving feeds one taking at most, in a circle too. Nobody leaves or gives a keepsake before getting it in their own time.
- A gift is delivered exactly when the right partner has it at the right place and hour, at an age that's allowed. Its age is all the time that it has been carried or has lain hidden.
- Each chosen handover has just one outcome: it's made, it's in a circle, or it doesn't happen. It's never said not to happen while its giver carries the keepsake on past it, even in a circle.
- A gift is flagged as a paradox exactly when some handovers that its journey never reaches form a circle, each leading to the next that its taker comes to. No circle is left among those that are said not to happen.
- A week "makes sense, both ways" exactly when:
  - the meetings are within its limit, and every errand is run;
  - every gift with an origin is fetched and delivered, with no copy of it in a circle;
  - every gift without one is in a circle that brings it to its occasion, with the right partner.

**The diaries** (diary.stet, dates.stet, prose.stet)

- Ada's diary has all of the week's meetings in the calendar's order, and Otto's has the same ones in exactly the opposite order. Each is told once, with a heart: in hers at its first instant, and in his at its last.
- Each diary is in its owner's order, and whatever one sentence gives away or leaves, an earlier sentence got.
- Each tells all that its owner got, took, gave or left, and makes none of that up. What one diary gives to the other partner, the other diary gets at the same meeting.
- A fetch, a taking and a leaving are told at their own times, and a gift from the other partner when the writer arrives at its meeting, or at the middle. That it's on arriving in all but the one case that the rules give is only tested.
- If someone is at an occasion and doesn't bring its gift, then neither diary has them get by then what they only get afterward.
- A giving is told when the writer arrives, if they have that keepsake by then, and at the meeting's middle if they have yet to fetch it. One in a circle is told at one of those two times, and which is only tested.
- A passage is flagged exactly when it tells of getting, taking, giving or leaving a keepsake that's in a circle.

**A mistimed handover** (mistiming.stet)

- When a handover doesn't happen, its card names a time only if the giver goes on to fetch that gift, and then it always does. The time is that of the fetch.
- If the advice calls a handover or a leaving mistimed, it really is chosen, and comes before the gift is fetched or after its occasion. The advice is also right about whether that marker falls within the same meeting or visit. That it notices every mistimed handover is only tested.

**A damaged save** (progress.stet)

- Of the weeks that are found in it, each that has a readable plan keeps a plan that's saved under its number. Just the others are counted as lost, unless the open tab still has them. Noticing the damage, finding the weeks, reading their plans and saving what was kept are only tested.

**Going to a week** (numbers.stet)

- "Go to week" accepts just the whole numbers from 8 to the furthest week, or in the weeks apart from 1 to the furthest of those, and picks the week with that number. Which week is the furthest, and opening it, are only tested (weeks.tests).

## What's only tested

- The words of the diaries, that no handover is told twice, and their sentences about occasions, errands and handovers that didn't happen, with those sentences' dates and those of late gifts. On 10,000 made-up plans for the old weeks, half of them full of long meetings, and 5,000 for weeks apart, they're compared with a plain model of the week (model.tests), and read from their words alone to see that nobody gives or brings what they haven't got (prose.tests).
- Which mistimed handover the advice explains, the times and the way to move that it names, and the cards' words for a handover that doesn't happen. They're compared with the same model on 5,000 plans that have long meetings, and on those for weeks apart, along with the advice on a gift that's never taken.
- That the page shows what the rules give. The diaries, their file, the cards, the verdict, the goals and the chart's lines, hearts and threads are read back on 90 of those plans (readback.tests). Where the threads run, the meetings' numbers, the rest of the advice, the hiding place's marks and the picture of the town have only examples.
- That all 9,999 weeks can be solved, and that each keeps its markers and age limits (chapters.tests, endless.tests). Those tests run as native code, and the page's own copy of the generator is compared with them on week 9999 alone. `stet test --js site/src/rules/endless.tests` compares them all.
- That all 999 weeks apart can be solved, that none can without hiding or by the cards after clicking its markers, and that each stays the same (apart.tests). The page's own generator is compared on three of them, and `--js` compares them all.
- That 6,000 plans have the cards' outcomes, ages, advice, verdicts and threads that they had while a meeting was told at its middle. Their diaries have the same sentences, but for where the two met and how many of a keepsake are in hand. Those with no long meeting are word for word the same, as are the written weeks' solutions (week.tests).
- That the captions and the highlighted passage follow a long meeting's dates, on one example (arrivals.tests).
- That a plan which the first release saved still loads, and solves its week.
- That a meeting which is moved or split keeps its handovers, and which meeting gets them (plan.tests, visits.tests). What's kept and who wins a merge are also read from the cards of 6,000 made-up strokes, for meetings and for visits (promises.tests).
- That a wrong, missing or extra character anywhere in one save of three plans costs no other plan, and that a cut keeps those before it (progress.tests). A wrong digit can still cost a second plan, by turning a week's number into that of a week that was saved after it. That the page keeps them through its next save (damage.tests).
- That the chart stays still under drags and keys, on four sizes of screen and at any depth (scrolling.tests). The tests' browser has no scroll bar, so that was only tried by hand.
- That a touch on a gliding page does nothing (scrolling.tests). Those glides are made of small scrolls. Real flicks, and a page that's pinched larger, were only tried by hand, in Chromium's touch emulation.
- Clicks, dragging, touch, keys, the focus, undo, playback, saving and two tabs at once.

## The code

site/src/rules has the rules, the weeks, the geometry and the reading of a save, with no state or views. game.stet and playback.stet hold the state, and site/src/views draws it.

It uses Stet's look, icons, dialog, toasts, tooltips, shortcuts and extra/undo. These parts might have fitted, and were left:

- extra/zoomable pans when it's dragged, and here a drag draws. On a phone, the chart turns upright instead.
- widgets/tabs shows one panel at a time, and the diaries are meant to be read side by side. The row of weeks is navigation, and has two buttons that stand for thousands of them.
- widgets/combobox picks from a list, and a made-up week is asked for by a number that may have to be refused.
- widgets/toasts tells of a damaged save, but not the verdict, which should stay for as long as it's true.
- extra/panes would let the chart be resized, but it has a fixed shape and already takes all the room.
