# Meeting You Backward

This is a puzzle about two lives. Ada lives from Monday to Sunday, and Otto from Sunday to Monday. You draw both of their lines on a chart of places and hours, so that every gift gets to its occasion. Wherever the lines touch, a card asks who gives what. Ada carries things forward in time, and Otto carries them back. Below the chart are their two diaries, and a picture of the town that plays the week as either of them lives it.

There are seven written weeks, and then made-up ones, up to week 9999. There are also 999 harder weeks apart, in which the two leave things for each other at a hiding place. Every week has a hint and a solution, and your plans are saved in the browser.

## Running it

It's a web page written in Stet, whose pages are experimental. It needs Node 22.15 or later, and the page's tests need Chromium.

    stet run --watch    # serves it at http://127.0.0.1:8080
    stet test           # runs the tests
    stet prove          # proves the claims
    stet release        # writes the site to site/dist

## Playing week 1

Otto needs a bouquet on Tuesday, but Ada can't pick one until Thursday. You can drag a line, click a marker to send its owner there, or use the arrow keys.

1. Click the round marker at the chapel, on Thursday noon. Ada's line bends to it, and she picks the bouquet.
2. Click the diamond at the station, on Tuesday dusk, which sends Otto there. The advice now says "Ada still has it when her week ends. Have her give it to Otto at a meeting."
3. They only meet on Monday, which is too early. So take hold of Otto's line at the station on Friday dusk, and drag it straight across to Ada's at the library. A second heart appears, with a card for Friday dusk.
4. On that card, click "Ada gives". The card says "Otto takes it back in time."

The bouquet is "Delivered, 4 days 6 hours old.", and the verdict is "It all makes sense, both ways."

## The rules

SPEC.md has the owner's brief. These rules settle what it leaves open.

### The town and the gifts

- The town is one road with seven places. A day has four hours on the chart, six hours apart, and nobody walks further than the next place from one to the next.
- A gift is fetched by one named partner, and has to be brought by one named partner. It's used up at its occasion, the first time that it can be, so a lap too many is a paradox.
- A keepsake grows older whichever way it's carried, and while it lies hidden. Some occasions limit its age.
- A keepsake that goes back and comes forward again can be in two places at once, or in someone's hands twice. The picture of the town shows it everywhere that it is.

### Meetings, visits and choices

- Time spent together is one meeting, and two people who swap places meet on the road.
- Only a week apart has a hiding place, and it has just one. A partner's unbroken stay there is a visit.
- Each meeting has a card, and so does each visit, unless the two are together at its middle. A card takes one choice for each keepsake: who gives it, or whether it's left or taken.
- Keepsakes change hands at the middle of the meeting or the visit. The chart, the cards, the picture and the ages all go by that time.
- A hidden keepsake lies there toward Sunday, whoever left it. It goes to the next taking by the calendar that it hasn't already used. Lying at its occasion doesn't deliver it.
- Giving or leaving what one hasn't got, or taking what isn't there, doesn't happen and spoils nothing. It never waits for the keepsake, even in a long meeting. The card and the diary say so, and if the giver goes on to fetch the gift, the card says when.
- Only a week apart limits the meetings, to one or none. More spoil the week, though their handovers happen.

### Paradoxes

- Of the choices that a gift's journey never reaches, each leads to the next that its holder comes to, whether that's a partner or the hiding place. Any circle of them is a paradox, however long, even if it's Otto's alone. Its choices are then used, and the rest may make further circles.
- A taking that would carry the keepsake off for good breaks a circle, so none of those choices happens.
- A paradox spoils the week. The exception is the watch in week 7, which has no origin and needs a circle. It's flagged all the same.

### The advice

- Advice about a delivery, a paradox, a missed marker or an age comes first.
- If someone gives or leaves a gift before fetching it, and then never parts with it, the advice names the time of the fetch, and says which way to move the handover or the visit. It does the same for a gift that's handed over during its occasion's meeting, but too late. Where the marker is within the meeting or the visit, it names the middle as well.
- If a gift's journey ends in the hiding place, the advice says since when it has lain there. If it ends with the wrong partner, the advice suggests the hiding place if there is one, and a meeting only where one is allowed.

### Redrawing a line

These rules speak of meetings, and hold in the same way among each partner's visits.

- A meeting that doesn't change keeps just its own choices. One that changes passes them to a new or changed meeting that overlaps it or is within a day of it, middle to middle, and loses them if there's none. One that lands exactly on another counts as gone.
- Meetings that move together keep their order. If one splits, its choices go to the nearest part. One that's left over joins the nearest that overlaps it, or else the nearest new one, or else the nearest changed one.
- However many meetings merge, each keepsake follows the one whose middle moved least, of those that have a choice for it. On a tie, it follows the earlier by the calendar. The order of the clicks never counts.
- A visit with no card counts in all of this, and choices that end up on it are dropped.

### The diaries

- A diary tells each meeting once, when its writer arrives: Ada's at its first instant by the calendar, and Otto's at its last. "Met" names the place where they are then. What was given and got there, and what couldn't be given, is told with it, along with any paradox flag.
- Fetches, occasions, errands and visits are told at their own times. A visit has no heart or number, and isn't told if nothing is chosen.
- At any one instant, a diary tells of the meeting, then what was got or taken, what was brought to its occasion, what was given or left, what couldn't be done, and the errands.
- No diary contradicts itself, or has a late gift come in time. So these four sentences are told at the meeting's middle, with their flag but no heart, and nothing else in either diary moves with them:
  - giving a keepsake that the writer only fetches after arriving;
  - giving a watch that the writer still has to bring to its occasion, unless they have another to bring;
  - "I meant to give…, but I didn't have it", if the writer has it on arriving, and goes on to use it up at its occasion;
  - getting a keepsake, if the writer is at its occasion on arriving, or after that but before the middle, and should bring it there but doesn't.
- "Now I have it twice" counts what the writer has by that point in the diary.
- The captions, the highlighted passage and the diaries' file have the same dates as the diaries.

### The weeks

- A week's markers, hiding place and limits never change, since people's saved plans are for them.
- Three of the weeks apart are written, and the rest are made up, with three gifts each. Each can be solved. None can be solved without hiding something, or by the cards alone after clicking each marker in the goals' order.
- ∞ opens the furthest made-up week that has been drawn on. The button beside it opens the furthest such week apart, even from another of them.
- In a made-up week, "Go to week" opens any from 8 to the furthest. In a week apart, it opens any from Apart 1 to the furthest, and "Next week" stays among those too. Anything else is refused with the range, and the open week stays.

### The controls

- Each arrow key is a whole change, as a whole drag is. So a key that breaks a meeting may drop its choices.
- Each week has its own Undo, which brings back dropped choices too. It ends at a reload, or when another tab changes that week. "Start over" and "Draw a solution for me" replace a plan without asking.
- Drawing never scrolls the page, or moves the chart on the screen. So a page that's scrolled to its end keeps its length when a card goes, until it's scrolled back. A click on a heart draws nothing, and scrolls to its card.
- A touch that lands on the chart while the page glides only stops the page, however long it then stays or moves. The page glides from its second scroll in a row until it has been still for 0.15 seconds. The mouse always draws.
- A screen that's too narrow for two columns shows the verdict and the goals before the cards.

### Saves

- Apart 1 is saved as week 10001, and so on, though a notice calls it Apart 1.
- A damaged save costs only the plans that can't be read, even if it's cut off or isn't JSON any more. Those weeks start afresh, unless a tab that was open before the damage puts their plans back. Of two plans for one week, the first is kept. If the last-opened week can't be read, week 1 opens.
- A notice names the weeks that were lost, or says that nothing could be read. If the damage may have taken weeks that can't be named, it says that too. It stays until it's dismissed, and a reload brings it back only while the save is still damaged.
- The next change, or dismissing the notice, saves what was kept, and sets the damaged text aside under "progress.unread". Until there's room for that copy, nothing is saved, and the page says so.

## Limits

- A taking that's too late for its occasion gets only the general advice.
- On a phone held sideways, a swipe on the chart draws, and there's little else to scroll by.
- A marker's "to" or "from" isn't part of the marker, so a click on the word may move the other line.
- Moving one partner onto the other's visit drops its choices. A choice can also leave a meeting or a visit that's still there, for another nearby.
- Damage that still reads as a plan isn't noticed, so a wrong letter in a saved name can drop handovers with no notice. A wrong digit in a saved week's number can cost a second plan, by giving it the number of a week that was saved later.
- A tap that's meant to draw is ignored if it comes within 0.15 seconds of a glide, and a phone that freezes for that long could let a touch through.
- A tab that still runs a version from before the weeks apart can't keep their plans, so it should be reloaded.
- The page has only been tried in Chromium, and never on a real phone.

## What's proved

These hold for every week and every plan. The claims are in site/src/rules, and cover the answers that the rules give. That an answer always comes, that the page shows it, and the words that it's put in are only tested.

### The brief's three rules

1. Ada's diary has all of the week's meetings in the calendar's order, and Otto's has the same ones in exactly the opposite order (`passages` and `diaries_agree` in prose.stet).
2. Nobody gives or leaves a keepsake before getting it in their own time (`Leg` in journey.stet). Each diary is in its owner's order, and whatever one sentence gives away or leaves, an earlier sentence got (`passages`).
3. A gift is flagged as a paradox exactly when some handovers that its journey never reaches form a circle, and no circle is left among those that are said not to happen (`fate_of` in story.stet). A passage is flagged exactly when it tells of a keepsake from such a circle changing hands (`passages`).

### The rest

- **Lines.** No line goes faster than walking speed, and a saved one is checked as it's loaded. The two meet exactly when they're in the same spot, and can't cross without meeting.
- **Cards.** A visit has a card only if its partner is alone there at its middle. The handovers, leavings and takings are just those that are chosen on the cards, and setting one choice changes no other.
- **Redrawing.** The other line stays as it is, and a card whose meeting or visit doesn't change keeps its choices. A meeting's choices never move further than the rules allow, aren't lost while a new or changed meeting is that near, and merge as the rules say. The order of the clicks never counts, for visits too.
- **Journeys.** A gift starts where it's fetched, and moves only by chosen handovers, between holders in the same spot. Each is made once, is in a circle or doesn't happen, and none goes unused while its giver carries the gift on past it. Nothing is taken that wasn't left earlier by the calendar, and one leaving feeds one taking at most.
- **The verdict.** A gift is delivered exactly when the right partner has it at the right place and hour, at an allowed age. A week makes sense exactly when its meetings are within the limit, every errand is run, and every gift is delivered with no copy in a circle. A gift with no origin needs a circle through its occasion instead.
- **Diaries.** Each meeting is told once, with a heart, on arriving. Each diary tells just what its owner got, took, gave or left, and what one gives the other gets. Fetches, takings and leavings are told at their own times, and a handover on arriving or at the middle. If someone is at an occasion without its gift, neither diary has them get by then what they only get afterward.
- **Mistimed handovers.** A failed handover's card names a time exactly when the giver goes on to fetch the gift, and it's that time. One that the advice calls mistimed really is chosen, and is on the wrong side of its marker.
- **Damaged saves.** Of the weeks that are found in one, each with a readable plan keeps a plan that's saved under its number. Just the others are counted as lost, unless the open tab still has them.
- **"Go to week"** accepts just the whole numbers in its range, and picks the week with that number.

## What's only tested

- **Cards and redrawing** (plan.tests, visits.tests, choices.tests). Examples and 6,000 made-up strokes check which nearby meeting gets a choice, and how a changed visit's choices are carried or dropped. Tests also check that a visit made alone gets its card, and that a leaving isn't mixed up with a taking.
- **Diaries and advice** (rules/model, prose.tests). Plain models check the diaries' sentences, which of its two dates each handover gets, and that the advice notices every mistimed handover, on thousands of made-up plans. The diaries are also read from their words alone, to see that nobody gives or brings what they haven't got.
- **What the page shows** (readback.tests). The diaries, their file, the cards, the verdict, the goals and the chart are read back on 90 of those plans. The threads' paths, the meetings' numbers, the rest of the advice, the captions, the hiding place's marks and the town's picture have only examples.
- **The weeks** (chapters.tests, endless.tests, apart.tests). Every week can be solved and stays the same, and every week apart is as hard as the rules say. The page's own generator is compared on four weeks, and `stet test --js` on those files compares them all.
- **Saves** (progress.tests, damage.tests, game.tests, fingerprints.tests). Tests cover noticing damage, finding the weeks, reading their plans and saving what was kept. A save from the first release still works, and fingerprints pin what 6,000 plans come to.
- **The controls.** Page tests cover clicks, dragging, touch, keys, scrolling, the focus, Undo, playback, which week is the furthest, two tabs at once and the example above. A scroll bar, real flicks and a page that's pinched larger were only tried by hand.

## The code

site/src/rules has the rules, the weeks, the geometry and the reading of a save, with no state or views. game.stet has the open week, Undo and the pen, saving.stet has the save, and playback.stet has the picture's time. site/src/views draws them. The tests share their steps through helpers.tests, in site/src and in its rules. The plain models, the spec functions and the tests' sums for the chart are kept apart from the code that they check, however alike they look.

The page uses Stet's look, icons, dialog, toasts, tooltips, shortcuts and extra/undo. These parts might have fitted, and were left:

- extra/zoomable pans when it's dragged, and here a drag draws. On a phone, the chart turns upright instead.
- widgets/tabs shows one panel at a time, and the diaries are meant to be read side by side. The row of weeks is navigation, and has two buttons that stand for thousands of them.
- widgets/combobox picks from a list, and a made-up week is asked for by a number that may have to be refused.
- widgets/toasts tells of a damaged save, but not the verdict, which should stay for as long as it's true.
- extra/panes would let the chart be resized, but it has a fixed shape and already takes all the room.
