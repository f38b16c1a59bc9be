# Meeting You Backward

A puzzle about two lives. Ada lives from Monday to Sunday, and Otto from Sunday to Monday. You draw both of their lines on a chart of places and hours, so that every gift gets to its occasion, and the page writes their two diaries.

- **Draw.** Drag a line, or click a marker to send its owner there. The arrow keys work too.
- **Meet.** Wherever the lines touch, a card asks who gives what. Ada carries things forward in time, and Otto carries them back.
- **Read and watch.** The diaries are below the chart, with a picture of the town that plays the week as either partner lives it.

There are seven written weeks, and then made-up ones, up to week 9999. Each has a hint and a solution. Your plans are saved in the browser.

It's written in Stet, whose pages are experimental. It has only been tried in Chromium.

    stet run --watch    # serves it, and needs Node 22.15 or later
    stet test
    stet prove
    stet release        # writes the site to site/dist

## The rules

The brief in SPEC.md leaves these open, so they were decided here.

- The town is one road with seven places. A day has four hours on the chart, six hours apart, and nobody walks further than the next place from one to the next.
- Two people who swap places meet on the road. Time spent together is one meeting, and keepsakes change hands at its middle, once each.
- A gift is fetched by one named partner, and has to be brought by one named partner. It's used up at its occasion.
- A keepsake grows older whichever way it's carried, and some occasions limit its age. One that goes back and comes forward again can be in someone's hands twice.
- A handover whose giver hasn't got the keepsake doesn't happen. The card and the diary say so, and it doesn't spoil the week.
- Handovers that only feed each other are a paradox, which spoils the week. The exception is the watch in week 7, which has no origin and needs a circle. It's flagged all the same.
- When a line is redrawn, a meeting keeps its handovers if it moves by no more than a day.

## What's proved

These hold for any lines and any handovers, whenever the function returns. The claims are in site/src/rules.

- No line goes faster than walking speed (route.stet).
- The two have a meeting exactly when they're in the same spot, and the lines can't cross without one (meetings.stet).
- Ada's diary has all of the week's meetings in the calendar's order, and Otto's has the same ones in exactly the opposite order (diary.stet).
- Each diary is in its owner's order, and whatever it shows them giving away, it shows them getting in the same entry or an earlier one (diary.stet).
- A gift's journey starts where its finder fetched it, and goes on only by handovers that the player chose, each used once (journey.stet). Both partners are in the same spot at each of them (story.stet).
- A delivery needs the right partner, place, hour and age (journey.stet).
- Every handover that the journey doesn't reach is either in a flagged circle or doesn't happen, and no circle is left among those that don't happen (paradox.stet).
- A gift that has an origin is never settled without being fetched, or while a copy of it goes round in a circle (story.stet).

## What's only tested

- That a gift which could arrive does arrive, and how old it is then. That's compared with a plain model on generated handovers.
- That the diaries leave out no handover, and all of their wording, including the order of the sentences in an entry.
- That the weeks can be solved. The tests check the seven written ones and 53 made-up ones.
- The circle that week 7 needs, the advice, how handovers follow a redrawn meeting, and all that the page draws.
- Dragging, touch, keys, undo, playback, saving, a damaged save and two tabs at once.

## The code

site/src/rules has the rules, the weeks and the geometry, with no state or views. game.stet and playback.stet hold the state, and site/src/views draws it.

It uses Stet's look, icons, dialog, tooltips, shortcuts and extra/undo. These parts might have fitted, and were left:

- extra/zoomable pans when it's dragged, and here a drag draws. On a phone, the chart turns upright instead.
- widgets/tabs shows one panel at a time, and the diaries are meant to be read side by side. The row of weeks is navigation, and has a button that stands for thousands of them.
- widgets/toasts go away by themselves, and the verdict should stay for as long as it's true.
- extra/panes would let the chart be resized, but it has a fixed shape and already takes all the room.
