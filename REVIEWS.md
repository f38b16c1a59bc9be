# Reviews

The four bugs below have since been fixed, and so has the first review's first point for the owner. The other points still stand.

## 2027-01-09, at 20ffc8b

One bug was found. A line is a digit for each hour from Monday dawn, from 0 for the lighthouse to 6 for the pier.

**What was tried,** nearly all of it on the page in Chromium:

- 600 random plans for weeks 1, 2, 5, 6 and 7 and Apart 2 and 3, against a model written for this review. 177 had a paradox, and 24 were solved. The cards' outcomes, the ages, the verdicts, and the diaries' events, dates and order all agreed. The model allowed a giving, or a failed one, either at the arrival or at the middle, so long as no diary contradicted itself.
- Every single arrow key on the solutions of weeks 1 to 207, through the rules, to see where the handovers went.
- Undo after "Start over" and after a drawn solution, double clicks, two tabs, full storage, and odd text in "Go to week".
- A save of 9,999 plans, one of 7,000 that was cut short, and saves with a wrong number or name in them.
- Apart 500 played through as Otto, "Start over" during a playback, a phone's screen, and 600 random steps.

### Bug: a meeting that moves a little and merges with its neighbor loses its handovers

**Input.** In week 1, Ada is 2222 2222 2222 2122 2222 2222 2222, and Otto is 2223 4454 4444 4443 2121 1111 1111. They meet on Friday dawn and again on Friday dusk. Ada gives the bouquet on Friday dawn, and the week is solved. Choose Otto's pen, go to Friday dawn with the arrow keys, and press Down once. Otto is now 2223 4454 4444 4443 3221 1111 1111, so the first of those meetings is six hours later, and runs on into the second.

**The right answer.** The merged meeting, on Friday afternoon, has "Ada gives", and the week stays solved. README.md says that "a meeting keeps its handovers if it moves by no more than a day, unless it lands exactly on another", and that of two which merge, one only loses if they "disagree about a keepsake". This one moves six hours, doesn't land on the other, and nothing is chosen at the other. Nor does the key break it, since the lines still cross there. With no meeting on Friday dusk (Otto's Friday is 2111), the same key keeps the handover.

**What the page did.** The merged card has nothing chosen, and the week is no longer solved. Nothing says that a choice was dropped, and the advice is "Ada still has it when her week ends. Have her give it to Otto at a meeting." Undo brings it back, until a reload.

It happens with a drag, and with visits too:

- In week 8, press "Draw a solution for me", and drag Ada's Tuesday midnight from the market to the library. The crossing on Tuesday afternoon comes three hours later, and joins Wednesday dawn's meeting. Otto's givings of the sapling and the letter are both gone. One arrow key can do the like in 50 of the solutions of weeks 1 to 207.
- In Apart 1, Ada is 1111 1111 1232 3211 1111 1111 1111, and leaves the letter on Wednesday dusk. Otto is 5555 6555 5555 5554 3455 5555 5555, and takes it on Friday dawn. In one drag, make her 1111 1111 1223 3211 1111 1111 1111. Her two visits are now one, and her leaving is gone.

### For the owner to decide

These follow README.md or the ticket, but could hurt a player.

1. **A gift that comes too late reads as if it came in time.** In week 2, Ada stays at the library, Otto is 5555 5554 3222 2222 3455 5555 5555, and he gives the newspaper. Her diary has "He gave me the newspaper" on Wednesday noon, and she's there for the quiz at dusk, yet she misses it, and ends her week "still carrying the newspaper". Only the card and the advice show that it changed hands on Thursday dawn.
2. **Moving one partner can wipe the other's choices.** In Apart 3's solution, drag Ada's Monday midnight to the café, and then back. The lines are as they were, but both of Otto's leavings are gone, since his visit had no card in between. Two Undos bring them back.
3. **A late taking gets advice that leads the wrong way.** In Apart 3, Ada is 1111 1122 3444 4444 4444 4444 4444, and Otto is 3334 3210 0000 0000 0123 4565 5555. He leaves the key on Monday midnight, and she takes it on Friday dusk. The advice ends "Only Otto can carry it back", though he already has, and she only has to call earlier.
4. **One wrong digit in a save can cost an undamaged plan.** If week 2 was saved before week 1, and its number turns into 1, week 1 gets week 2's lines, and its own solution is dropped. There's a notice, but it names no week. The test of one wrong character uses a save and characters with which this can't happen.
5. **One wrong letter can drop a plan's handovers with no notice.** With "promisex" for "promises", week 1's solution opens with its lines but no handover, and isn't solved.

## 2027-01-09, a second review, at 97b7421

Three more bugs were found. The code hasn't changed since the review above, so its bug still stands. Lines are written as above.

**What was tried,** on the released page in Chromium 156. Phones were its touch emulation, and not real ones.

- Drawing while the page is scrolled: 444 random straight drags on the solutions of weeks 1 to 7. Also flicks, a phone on its side, and a drag that's let go off the chart, or interrupted by the help or the right button.
- Splits and merges: every pull of one point on 407 solutions, and half a million straight drags on 100, through a copy of the rule written for this review. The cases below were then repeated on the page.
- The solutions of weeks 1 to 400 and of all 999 weeks apart. Each solves its week, and none of those weeks took a tenth of a second to open. endless.tests and apart.tests pass with `--js`.
- Going Back to a page whose save has since changed, blocked storage, full storage with two tabs, the diaries' file and dark mode. Nothing was wrong with those.

### Bug 1: when the page is scrolled, the chart slides under a drag, and the wrong line is drawn

**Input.** On a phone of 390 by 750, open week 5 and press "Draw a solution for me". Scroll to 500 pixels from the page's top, so that the screen shows Tuesday to Sunday. Drag Ada's Friday noon straight sideways, from the market to the pier.

**The right answer.** The chart stays still, and Ada is 3333 3332 2222 2234 5654 4566 6666, with the week still solved. The finger never leaves Friday noon's height, and that's what the same drag gives when the page is scrolled by only 300. style.css and focus.tests both mean the chart to stay under the pen.

**What the page did.** It scrolled by itself during the drag, back and forth by up to 411 pixels, and the pen ran through the days that passed under it. In 12 even moves, Ada became 3456 6666 6666 6555 5543 4566 6666. Her line is redrawn from Monday on, Tuesday's meeting and Otto's giving are gone, and the week isn't solved. In 30 moves, she became 3333 3334 5666 6666 6654 4566 6666, also unsolved. The plan is saved, and Undo brings the old one back, until a reload.

- A short drag is enough. In week 6's solution, scrolled by 650, drag Otto's Friday noon from the station to the pier. He should be 5543 2100 0000 1234 5666 6555 4434, with all four handovers. He becomes 5543 2112 3456 6666 6666 6555 4434, and his giving of the fish is gone.
- It happens with a mouse too. At 1366 by 650, scroll week 7's solution by 250, and drag Otto's Friday noon straight up from the station to the market. He should be 4432 2222 2222 3344 4345 6665 4322, as he is with no scrolling. He overshoots to the chapel, as 4432 2222 2222 3343 2123 4565 4322.
- Of the random drags, 28 of 284 on the phone and 7 of 160 with the mouse drew a different line than with the chart held still. On that phone, the second half of the week can't be reached without scrolling.

### Bug 2: on a phone, touching the page to stop it scrolling redraws a line

**Input.** On the same phone, with week 1's solution, go to the top of the page and flick upward, by 160 pixels in a tenth of a second. A fifth of a second later, while the page is still gliding, touch it at (350, 300) to stop it.

**The right answer.** The page stops, and the plan stays as it is. That touch is part of scrolling, which screen.tests says doesn't draw. The browser doesn't count it as a click, and a button in the same place isn't pressed.

**What the page did.** It sent Ada to the pier at the hour that was passing, as 4433 2222 3456 5432 2332 2222 2222. She no longer picks the bouquet, the week isn't solved, and that's saved. Neither Undo nor the verdict is on the screen then, so it's easy to miss, and after a reload it can't be undone. All 8 such touches changed the plan, two of them on the way back up from the town's picture. The flicks alone changed nothing.

### Bug 3: when three meetings merge, the choice that was clicked last can win

**Input.** In week 1, Ada is 2222 2222 2222 2122 2222 2222 2222, and Otto is 3333 4454 4444 4443 3223 2323 3333. Choose "Ada gives" on Friday afternoon, and then "Otto gives" on Saturday dusk. Leave Saturday dawn's card alone. The week is solved. With Otto's pen, drag along the library from Friday dusk to Saturday dusk, which makes one meeting, on Friday night.

**The right answer.** "Ada gives", and the week stays solved. README.md says that of two meetings which merge and disagree, "the one that moved less wins". Hers moves 12 hours, and his 15.

**What the page did.** The card has "Otto gives", and the week isn't solved. If the two choices are clicked in the other order, the same cards and the same drag give "Ada gives". This one is rare, and Undo brings the choices back.

### For the owner to decide

1. **On a phone held sideways, the chart can fill the screen, and a swipe on it draws.** At 844 by 340, scroll week 1's solution until the chart is in view, and swipe up to get to the cards. The page doesn't move, Ada's line is redrawn, and the handover is lost. The place names don't scroll it either, which leaves about 18 pixels at each side.
2. **A choice can leave a meeting or a visit that's still there.** In Apart 4's solution, drag Otto from the café on Tuesday dusk to the market on Wednesday dusk. He's still at the café on Wednesday dawn, but his leaving jumps to a new visit on Wednesday midnight. In week 39's solution, drag Ada from the station on Friday dawn to the market on Thursday dawn. Thursday midnight's meeting splits, and its handovers go to Friday dawn, though Thursday evening is the nearer part. Both cases can be read as "meetings that move together keep their order".
3. **A marker's word isn't part of the marker.** On a phone, in a fresh week 1, tap the "to" over Otto's marker. Ada goes to the station, and Otto stays where he is.
