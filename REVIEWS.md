# Reviews

## 2027-01-09, at 20ffc8b

One bug was found. A line is a digit for each hour from Monday dawn, from 0 for the lighthouse to 6 for the pier.

**What was tried,** nearly all of it on the page in Chromium:

- 600 random plans for weeks 1, 2, 5, 6 and 7 and Apart 2 and 3, against a model written for this review. 177 had a paradox, and 24 were solved. The cards' outcomes, the ages, the verdicts, and the diaries' events, dates and order all agreed. The model allowed a giving, or a failed one, either at the arrival or at the middle, so long as no diary contradicted itself.
- Every single arrow key on the solutions of weeks 1 to 207, through the rules, to see where the handovers went.
- Undo after "Start over" and after a drawn solution, double clicks, two tabs, full storage, and odd text in "Go to week".
- A save of 9,999 plans, one of 7,000 that was cut short, and saves with a wrong number or name in them.
- Apart 500 played through as Otto, "Start over" during a playback, a phone's screen, and 600 random steps.

### Bug: a meeting that moves a little and merges with its neighbor loses its handovers

**Input.** In week 1, Ada is 2222 2222 2222 2122 2222 2222 2222, and Otto is 2223 4454 4444 4443 2121 1111 1111. They meet on Friday dawn and again on Friday dusk. Ada gives the bouquet on Friday dawn, and the week is solved. Choose Otto's pen, go to Friday dawn with the arrow keys, and press Down once. Otto is now 2223 4454 4444 4443 3221 1111 1111, so the first of those meetings is six hours later, and runs on into the second.

**The right answer.** The merged meeting, on Friday afternoon, has "Ada gives", and the week stays solved. README.md says that "a meeting keeps its handovers if it moves by no more than a day, unless it lands exactly on another", and that of two which merge, one only loses if they "disagree about a keepsake". This one moves six hours, doesn't land on the other, and nothing is chosen at the other. Nor does the key break it, since the lines still cross there. With no meeting on Friday dusk (Otto's Friday is 2111), the same key keeps the handover.

**What the page did.** The merged card has nothing chosen, and the week is no longer solved. Nothing says that a choice was dropped, and the advice is "Ada still has it when her week ends. Have her give it to Otto at a meeting." Undo brings it back, until a reload.

It happens with a drag, and with visits too:

- In week 8, press "Draw a solution for me", and drag Ada's Tuesday midnight from the market to the library. The crossing on Tuesday afternoon comes three hours later, and joins Wednesday dawn's meeting. Otto's givings of the sapling and the letter are both gone. One arrow key can do the like in 50 of the solutions of weeks 1 to 207.
- In Apart 1, Ada is 1111 1111 1232 3211 1111 1111 1111, and leaves the letter on Wednesday dusk. Otto is 5555 6555 5555 5554 3455 5555 5555, and takes it on Friday dawn. In one drag, make her 1111 1111 1223 3211 1111 1111 1111. Her two visits are now one, and her leaving is gone.

### For the owner to decide

These follow README.md or the ticket, but could hurt a player.

1. **A gift that comes too late reads as if it came in time.** In week 2, Ada stays at the library, Otto is 5555 5554 3222 2222 3455 5555 5555, and he gives the newspaper. Her diary has "He gave me the newspaper" on Wednesday noon, and she's there for the quiz at dusk, yet she misses it, and ends her week "still carrying the newspaper". Only the card and the advice show that it changed hands on Thursday dawn.
2. **Moving one partner can wipe the other's choices.** In Apart 3's solution, drag Ada's Monday midnight to the café, and then back. The lines are as they were, but both of Otto's leavings are gone, since his visit had no card in between. Two Undos bring them back.
3. **A late taking gets advice that leads the wrong way.** In Apart 3, Ada is 1111 1122 3444 4444 4444 4444 4444, and Otto is 3334 3210 0000 0000 0123 4565 5555. He leaves the key on Monday midnight, and she takes it on Friday dusk. The advice ends "Only Otto can carry it back", though he already has, and she only has to call earlier.
4. **One wrong digit in a save can cost an undamaged plan.** If week 2 was saved before week 1, and its number turns into 1, week 1 gets week 2's lines, and its own solution is dropped. There's a notice, but it names no week. The test of one wrong character uses a save and characters with which this can't happen.
5. **One wrong letter can drop a plan's handovers with no notice.** With "promisex" for "promises", week 1's solution opens with its lines but no handover, and isn't solved.
