# Back in Proper Order

This fair shows that extra tracks help less than you'd expect when everything has to arrive in order.

A numbered procession of carousel animals, colored in one long gradient, splits over fast and slow tracks, and has to rejoin in its starting order. The gate, at the hub of a carousel, deals each animal to a track. Those that arrive early wait in a paddock, so thousands can be held up by one straggler.

## Running it

    stet run    # serves it at http://127.0.0.1:8080, for a browser that has WebGPU

Try this in a wide window. The buttons at the bottom right give their names when you point at them.

1. Press **Start over.** Drag the middle of the top track quickly to the top edge of the window, hold it there for five seconds, and let go. The paddock swells, a searchlight picks out the straggler, and a card says how many are waiting for it.
2. Press **Scoreboard.** Your long track, number 1, is in the last row. It raises Promised from 120 a second to 150, but Delivered stays at 120, with "+0" and "never chosen".
3. Slide **Paddock size** all the way to the left, so that few can wait. One track now delivers 30 a second, and all five deliver only 32.

## The rules

### The procession

- **Animals leave the paddock in exactly their starting order, with none missing.** They march in that order to the big top, and every one gets there in the end.
- **The gate picks the open track with the earliest predicted arrival,** and a tie goes to the lowest number. A prediction is the wait for the track's next free start, plus its length at its pace. The animal gets that very start, which no other on its track shares, and only that track's queue grows.
- **The gate never releases an animal so far ahead of the oldest one that's out that the paddock could overflow.** The paddock takes the size that's asked for, even during a pause. If more than that are already out, it keeps room for them, and the gate deals none until they fit.
- The gate deals as many as eight tracks could take. It refuses only if the paddock is booked, no track is open, or the best track's queue is over ten seconds long.
- An animal that's awake on a track gains ground at every tick, of which there are 60 in a second. Its speed depends on its kind and the track's pace. It's in the paddock once it has covered the whole track, asleep or not, and never before.
- A change to one track touches no other track and no animal. Animals keep their distance from the gate, so a shortened track brings home those at or past its end, and ends their naps. A sleeper that's short of the end sleeps on.
- A tap on an animal that's on a track sends it to sleep for 20 seconds, or wakes it. Now and then one dozes off by itself.
- When the paddock halts, the oldest animal that's out is named as the straggler. A tap inside its ring is for it alone, and does nothing if it hasn't left the carousel.
- The fence always has room for those that are waiting, and for all that are to leave before them.
- The fair stands still during a pause, and while its tab is hidden.

### Dragging and drawing

Only one finger, the main button or the keys can drag, draw or tap. With a keyboard, Tab brings up a crosshair. The arrows move it, Space grips and lets go, Enter taps, and + and − zoom.

**A drag on a track reshapes it,** and nothing else changes a route. Its bends go with it, and give way only where it has to go around something or meets the meadow's edge. It moves only as far as the pointer does, except as the view widens to take it in, so one that's held at the window's edge keeps growing. The view doesn't close in again until it's let go. If you bring it back to within two pixels of where the drag began, it's exactly as it was. Once the view has widened, that spot on the ground and that spot in the window both count.

**A stroke on the grass adds a track,** unless only a little of it is on the open grass. There's room for eight, and a closed track counts until its animals are home. With no room, or with the view zoomed in, a drag on the grass moves the view instead. A new track takes the lowest number that's neither in use nor waiting to be reopened. If there's none, it takes the number of the track closed longest ago of those that have left the ground, and that track alone is forgotten.

A press is over if a touch is interrupted, a second finger lands on the fair, or the mouse moves with its main button up. A track then stays where it was last pulled, a stroke makes no track, and nothing is tapped.

### Closing and reopening

A closed track takes nobody new, and leaves the ground with its last animal, even if it's being held.

The bent arrow among the controls reopens the track that was closed last, and its tooltip names that one, as in "Reopen track 3". It then names the one closed before. With none left, it's dimmed, reads "Reopen a track" and does nothing.

A track comes back at once as an ordinary open one, even during a pause, whether it's still emptying or went long ago. It has its old number, and the pace and route that it last had, including any drag while it was emptying. One that had gone is laid on top of the others, as a new one is, and is let go if it was still held. A stroke that's under way keeps its room, so Reopen does nothing if the track would need the last of the eight places.

Neither closing nor reopening puts off the next nap. So closing tracks and reopening them all within one pause changes nothing about how the procession goes on.

### The view, the signs and the organ

Scroll or pinch to get close enough to read the animals' numbers. Two fingers on the fair are a pinch wherever they land, even on a sign's buttons. A pinch zooms the fair and never the page, and it presses, draws and drags nothing.

**Ride along** follows the straggler, or else the animal that has just left the gate, and a second press pulls the view back. Dragging a track, panning or zooming ends a ride or its pulling back, and the view stays close. A tap doesn't end it, nor does a grip that hasn't moved. Starting a ride lets go of a held track.

A track's sign gives its number and the gate's prediction, and has buttons to change its pace or close it. It may say that an idle track is "passed over", but never the one with the earliest prediction. A sign with no clear place on its track stands off it, joined to it by a line in its pace's color. The gate's name says why it waits, once it has dealt nobody for half a second: no track is open, or else the paddock is booked.

With the whole fair in sight, in any window from 320 by 320 up, no sign overlaps another, the gate's or the paddock's name, or a control. The signs, the gate's name and the controls stay inside the window, and the last two keep clear of the figures. Signs don't move while the tracks and the view are still, though the straggler's card may pass over them.

The barrel organ plays a beat for every 50 animals that leave.

### The scoreboard

**What each track adds** has a row for each open track, quickest first by running time in ticks, and then by number. A row stands for its track and all those above it.

- **Promised** is 30 a second for each track.
- **Delivered** is a rehearsal's figure with the real gate, and its gain on the row above. The row says "never chosen" if that rehearsal dealt its own track no animal.
- **Taking turns** is a rehearsal's figure with a gate that deals to each track in turn by number. That gate keeps the paddock's limit and the ten-second queue, and waits rather than skip a track.

A rehearsal starts with an empty fair, just those tracks and the paddock size that's asked for, and nobody naps. At each tick, from tick 1, the animals run, all that can leave in order do, and the gate deals until it refuses. Its figure is how many leave in ticks 7,201 to 21,600, divided by 240 and rounded, halves up. It never changes the real procession. The rows are dimmed, under "Rehearsing…", unless they're exactly right for the fair as it stands, and they catch up within two seconds, even during a pause.

**The last two minutes** charts how many left in each whole second, and how many were promised and were waiting at its end. It counts each animal once, in the second that it left. The record goes on while the panel is shut, stands still in a pause, and begins afresh at Start over.

From 940 by 560 up, the whole fair fits beside the panel. In a smaller window the panel may scroll, and under 700 wide it takes the fair's place, but it never covers a control. Tab goes from its button into it, and the arrows scroll it. No press or scroll on it reaches the fair.

## The limits

These are about the gate and its figures:

- The gate predicts by a track's pace alone, which only giraffes keep exactly. An elephant is a second or two late, so a few hundred wait even when nothing's wrong.
- The ten-second queue is a second reason why a track can go unused. The gate waits for a quick track's full queue, and never uses a track that's over about eight and a half seconds slower. Taking turns does use it, and so can win.
- The fair's exit takes a moment, so with eight tracks it can let out five fewer in a second than Delivered says.
- A track that takes minutes reads low on the scoreboard, since a rehearsal starts counting whether or not the first animals are home.
- A slow drag may name no straggler, since the paddock never halts.
- The gate's name changes with its red light, so a gate that was dealing when the fair was paused gives no reason until Play.
- The fence gives way at once to an early arrival, so it may jump outward by a quarter of the green.

These are about the tracks:

- A reload or Start over forgets every drawn track and every closed one.
- A drawn track starts as a gallop, and hides any that it's drawn over.
- A drag can't be taken back exactly once it has been let go, or cut short by a second finger.
- A drag that's kept shaves a little off very tight bends.
- A track that's pulled into the paddock doubles back along its edge.
- Starting a ride doesn't end a stroke.

These are about the page:

- The paddock size that's asked for is shown only once it's reached, and never in a small window.
- Escape shuts the scoreboard only once the focus is inside it.
- The Reopen button's tooltip goes after a press, and a touch screen never shows it.
- A sign's buttons come before what's under them, even the straggler's ring.
- Signs are laid out for the browser's usual text size. Once the view is zoomed in by more than half, they only keep clear of each other, and leave the window with their tracks.

## What's proved and what's only tested

`stet prove` checks the proofs, and `stet test` runs the tests.

**The spec's three rules, which are in bold under "The procession", are proved** in rules/procession.stet and rules/gate.stet.

1. **The order is proved.** Every animal that's out is there exactly once, and only the next in order can leave, once it has arrived. That the exit then lets it out, how soon, and that all get out in the end are only tested.
2. **The earliest track is proved,** and so is the start that the animal gets. Its prediction comes true to the tick if it keeps the track's pace and stays awake, and the track is left alone. The rule for a tie is proved of the gate's choice, but only tested of the deal that follows.
3. **The paddock's limit is proved,** and so is the rule for resizing it.

The other proofs cover the counting and the bookkeeping. Three things are only tested throughout: where things are on the ground, that a press or a key asks for the right change, and that the page shows what was worked out.

| About | This is proved | This is only tested |
|-|-|-|
| The gate | It keeps up with the tracks, and refuses only for its three reasons. It has each route's latest length. Its name never gives a false reason, and the earliest track is never "passed over". | A curve is measured rightly, the name changes after half a second, and other tracks are marked when they should be. |
| Animals | They run and arrive as the rules say, and each has a place to be drawn. The fence has room, and the parade has every number in turn until the end of the avenue. | The places are the right ones. |
| Taps | A tap changes only who's asleep, and a nap touches only its own animal. A named straggler is the oldest out, and isn't in the paddock. A tap in its ring does just what the rule says. | A straggler is named when it should be, and a tap elsewhere picks the right animal. |
| Changing a track | No other track and no animal changes. A pull can change only the held track's route and length, and time alone changes only a queue. | A pull picks the right track, and gives it the right shape. |
| Drawing | A new track gets the right number, replaces none that's in use, and is refused only when all eight are. A stroke is begun only if there's room, and reopening never takes the last of it. | The stroke then makes a track. |
| Closing and reopening | A track is on the ground just while it's open or has animals on their way. The right one comes back, exactly as it was, and no nap is put off. Closing tracks and reopening them all in one pause changes only which lie on top. | The procession goes on the same, whichever is on top. |
| Signs | The rooms that they're given never overlap each other, or what's set aside for the rest. | Each sign gets a room, and everything fits its own in a browser. |
| The scoreboard | The rows' order, Promised, the gains and the record are right. There's a headline only if the rows are for the present tracks and paddock size. A rehearsal keeps its paddock's limit and rounds halves up, and its running times are exact for an animal that's awake. | Delivered, Taking turns and "never chosen" are right, and each row is rehearsed with the right tracks and paddock size. |

The proofs don't rule out a crash. Some indexes, sums and conversions are checked at run time instead, such as that the clock doesn't overflow.

The other rules are only tested, and so is the walk-through. Rehearsals are compared with a plain model that moves every animal, and with the real procession. meddling.tests does generated deeds to a small fair, through the page's own frames, and checks the order, the routes, the searchlight, the closed tracks and each animal's place. The page's handlers have only examples.

A few things have had less checking. The page has been tried only in Chromium, with a software GPU, and it's the browser that holds back a button's click during a pinch. Of the mouse's other buttons, only a right click is tested. The rehearsals' speed was measured by hand, at about a quarter of a second for eight tracks. The organ's tune has a test, but nothing checks how it sounds.

## The code

It's all in site/src, and is best read in this order:

1. rules/ has the procession with no ground under it, and the scoreboard's figures. Start with procession.stet.
2. world.stet puts the procession on the ground. layout.stet holds its routes, routes.stet shapes them, and trackwork.stet changes its tracks. poses.stet says where each animal stands, signage.stet where each sign goes, and wording.stet what it says.
3. visit.stet adds a person, with a hand and a ride, and gives the order of a frame. crosshair.stet works the hand by keys.
4. draw/scene.stet draws it all. There are no image files, since the animals are strokes in draw/carvings.stet.
5. page/ has the controls and the words, and page/session.stet passes the browser's events to the visit.

The tests' shared helpers are in testing/, apart from those in world.tests and visit.tests that make and run a fair.

The page uses Stet's look, icons, tooltips and extra/gestures. It leaves out extra/zoomable, which scales a finished picture, because here the camera draws the scene afresh at each scale and a drag usually moves a track. It leaves out widgets/shortcuts because its commands are all buttons that are in sight, and the canvas's keys stand in for a pointer. It leaves out widgets/floating, which keeps one box in the window, because the signs also have to keep clear of one another. The scoreboard leaves out extra/data_table, because its rows are a bar chart whose order is its meaning, widgets/dialog, which would stop the fair from being played, and extra/panes, because there's nothing to resize.
