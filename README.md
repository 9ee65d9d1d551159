# Back in Proper Order

A numbered procession of carousel animals, colored in one long gradient, splits over fast and slow tracks and has to rejoin in its starting order. The gate, at the hub of a carousel, deals each animal to a track. Those that arrive early wait in a paddock, which swells while a searchlight picks out the one straggler that they're all waiting for.

    stet run    # serves it at http://127.0.0.1:8080, for a browser that has WebGPU

- **Drag a track** to make it longer. Hold it at the window's edge, and it keeps growing. Its bends go with it, and give way only where it has to go around something or meets the meadow's edge. Bring it back to within two pixels of where the drag began, and it's exactly as it was. If the view has widened meanwhile, that spot on the ground and that spot in the window both count.
- **Draw on the grass** to add a track, up to eight. A closed track counts until its animals are home, and a stroke with only a little on the open grass makes none. Compare how many leave in a second with how many the tracks could carry.
- **Tap an animal** on a track to send it to sleep, or to wake it. While a straggler is named, a tap inside its ring is for it alone. Now and then one dozes off by itself.
- **A track's sign** gives its number and the gate's prediction, and has buttons to change its pace or close it. One with no clear place on its track stands off it, joined to it by a line in its pace's color.
- **Reopen a closed track** with the bent arrow among the controls, whose tooltip names the one that it would bring back.
- **Scroll or pinch** to get close enough to read the numbers, or **ride along** with one animal. Two fingers on the fair are a pinch wherever they land, even on a sign's buttons. It zooms the fair and never the page, and presses, draws and drags nothing.
- **The gate's name** says why it waits, once it has dealt nobody for half a second: no track is open, or else the paddock is booked.
- **Open the scoreboard** to see what each track is worth, and how the last two minutes went.
- **Resize the paddock,** or turn on the barrel organ, which plays a beat for every 50 that leave.
- **With a keyboard,** Tab brings up a crosshair. The arrows move it, Space grips and lets go, Enter taps, and + and − zoom.

## Dragging a track

A track's route changes only while one finger, the main button or the keys are dragging it. It moves only as far as the pointer does, except as the view widens to take it in. Nothing else that moves the view moves the track, and the view doesn't close in again until the track is let go.

Dragging a track ends a ride or its pulling back, and the view stays as close as it was. A tap doesn't, nor does a grip that hasn't moved. Starting a ride lets go of a held track.

A press is over if a touch is interrupted, a second finger lands on the fair, or the mouse moves with its main button up. A track then stays where it was last pulled, a stroke makes no track, and nothing is tapped.

## Reopening a track

The button names the track that was closed last and hasn't been reopened, as "Reopen track 3". A press brings that one back, and the button then names the one closed before. With none left, it's dimmed, reads "Reopen a track" and does nothing. Start over forgets them all.

A track comes back at once, even during a pause, whether it's still emptying or went long ago. It has its old number, and the pace and route that it last had, including any drag while it was emptying. Its animals carry on undisturbed, and from then on it's an ordinary open track. One that had gone is laid on top of the others, as a new one is. Like closing, reopening doesn't put off the next nap, so closing tracks and reopening them all within one pause changes nothing about how the procession goes on.

## The scoreboard

**What each track adds** has a row for each open track, quickest first by running time in ticks, and then by number. A row stands for its track and all those above it.

- **Promised** is 30 a second for each track.
- **Delivered** is a rehearsal's figure with the real gate, and its gain on the row above. The row says "never chosen" if that rehearsal dealt its own track no animal.
- **Taking turns** is a rehearsal's figure with a gate that deals to each track in turn by number. That gate keeps the paddock's limit and the ten-second queue, and waits rather than skip a track.

A rehearsal starts with an empty fair, just those tracks and the paddock size that's asked for, and nobody naps. At each tick, from tick 1, the animals run, all that can leave in order do, and the gate deals until it refuses. Its figure is how many leave in ticks 7,201 to 21,600, divided by 240 and rounded, halves up. It never changes the real procession. Rows are dimmed, under "Rehearsing…", unless they're exactly right for the fair as it stands, and they catch up within two seconds, even during a pause.

**The last two minutes** charts how many left in each whole second, and how many were promised and were waiting at its end. Each animal that left is counted once, in the second that it left. The record goes on while the panel is shut, stands still in a pause, and begins afresh at Start over.

From 940 by 560 up, the whole fair fits beside the panel. In a smaller window the panel may scroll, and under 700 wide it takes the fair's place, but it never covers a control. Tab goes from its button into it, the arrows scroll it and Escape shuts it. No press or scroll on it reaches the fair. With the whole fair in sight, the gate's name and the controls are inside the window and clear of the figures.

## Its limits

- **Drawn tracks aren't kept** over a reload or Start over.
- **A closed track is forgotten if a drawn one needs its number.** A drawn track takes the lowest number that's neither in use nor waiting to be reopened. Only if there's none does it take the number of a closed track that has gone from the ground: of those, the one that was closed longest ago. That track alone is forgotten.
- **A drag that has been let go can't be taken back exactly.** Nor can one that a second finger has cut short.
- **A stroke that's under way keeps its room.** If a key or a second finger presses Reopen meanwhile, and the track would need the last of the eight places, nothing happens.
- **The gate waits when the best track's queue is ten seconds long.** Without that limit, a lone track's queue would grow to a minute and a half. It's a second reason why an extra track can go unused.
- **A track that takes minutes reads low on the scoreboard.** A rehearsal starts counting after two minutes, whether or not the first animals are home.
- **The ten-second queue can let taking turns win.** The real gate waits for a quick track's full queue, and never uses a track that's over about eight and a half seconds slower. Taking turns does use it.
- **The gate's name changes with its red light,** so a gate that was dealing when the fair was paused gives no reason until Play.
- **The gate predicts by a track's pace alone,** so an elephant is a second or two late.
- **The fence may jump outward.** It gives way at once to an early arrival, which can widen it by a quarter of the green in one tick.
- **A sign's buttons come before what's under them,** even the straggler's ring.
- **Signs are laid out for the browser's usual text size.** Once the view is zoomed in by more than half, they only keep clear of each other, and leave the window with their tracks.
- **A slow drag may name no straggler,** since the paddock never halts.
- **The fair can let out fewer than Delivered says,** because its exit takes a moment. With eight tracks, that can be five fewer in a second.
- **The paddock size that's asked for is shown only once it's reached,** and never in a small window.
- **Escape shuts the scoreboard only once the focus is inside it.**
- **The Reopen button's tooltip goes after a press,** and a touch screen never shows it.
- **A drawn track starts as a gallop,** and hides any that it's drawn over.
- **A track that's pulled into the paddock doubles back along its edge.**
- **A drag that's kept shaves a little off very tight bends,** and starting a ride doesn't end a stroke.

## Its rules

The proofs cover the counting and the bookkeeping. Three things are only tested throughout: where things are on the ground, that a press or a key asks for the right change, and that the page shows what was worked out.

These are proved of the procession, in site/src/rules:

- **Animals leave the paddock in exactly their starting order, and none is missing.** Every animal that has been released and hasn't left is there exactly once. The next in order may leave once it has reached the paddock, and not before. That the exit then lets it out, and how soon, is only tested.
- **The gate picks the open track with the earliest predicted arrival.** A prediction is the wait for the track's next free start, plus its length at its pace. A tie goes to the lowest number, which is proved of the gate's choice but only tested of the deal that follows.
- **An animal gets the start that was predicted.** Only its track's queue grows, and no two that are on their way share a start on one track.
- **A prediction comes true, to the tick,** for an animal that keeps the track's pace and stays awake, if the track is left alone. Only giraffes keep it exactly, so a few hundred wait even when nothing's wrong.
- **The paddock can't overflow.** The gate never releases an animal so far ahead of the oldest one that's out that the paddock couldn't hold them all. A paddock that's asked to shrink keeps room for those already out.
- **The gate refuses an animal only** if the paddock is booked, no track is open, or the best track's queue is over ten seconds long.
- **An animal that's awake on a track gains ground at every tick,** at a speed set by its kind and the track's pace.
- **An animal that has covered its whole track is in the paddock by the next tick,** asleep or not, and no animal gets there any other way. Animals keep their distance from the gate when a track changes length, so a shorter one brings home those at or past its end, and their naps are over. A sleeper that's short of the end sleeps on where it is.
- **Changing a track's length or pace, or closing or reopening it, changes no other track and no animal.** A new track never replaces one that's in use. A nap touches only its own animal.

These are proved of the fair around it, in world.stet and the files that it works with:

- **A track is on the ground just while it's open or has animals on their way.** So a closed track goes with its last animal, even if it's being held.
- **The gate always has each track's latest length.** Measuring the curve is only tested.
- **A drawn track takes the lowest free number, and no closed track is forgotten while there is one.** Otherwise just one is: the one closed longest ago, of those that have gone. A new track is refused only when all eight are in use.
- **A reopened track has exactly the number, route, length and pace that it last had.** A closed track is remembered until it's reopened or a drawn one takes its number, and the last to be closed comes back first. No animal and no other track changes, and nor does the time of the next nap.
- **Closing any tracks and reopening them all within one pause leaves the fair as it was,** except for which tracks lie on top. That the procession then goes on the same, whichever is on top, is only tested.
- **The paddock is the size that was asked for,** even during a pause, unless more than that are already out. Then the gate deals none until they fit.
- **The fence has room for every waiting animal,** and for all those that are to leave before it.
- **The parade is every number in turn, up to the last that left,** and an animal drops out of it only past the end of the avenue.
- **Every animal between the gate and the big top has a place to be drawn.**
- **The gate keeps up with the tracks.** At each tick it deals as many as eight tracks could take, unless it refuses. Time alone changes no track but for its queue.
- **A straggler that's named is the oldest animal out, and isn't in the paddock.** When one is named is only tested.
- **A tap inside the straggler's ring never changes another animal.** It sends the straggler to sleep or wakes it, and does nothing if that hasn't left the carousel.
- **The track with the earliest prediction is never marked "passed over".** When the others are is only tested.
- **The gate's name gives a reason only if it's true.** That it gives one after half a second with no deal is only tested.
- **A stroke is begun only if there's room for its track,** and reopening never takes the last of that room. That it then makes one is only tested.
- **Of the tracks and animals, a pull can change only the held track's route and length, and a tap only who's asleep.** That a pull, or a tap outside the ring, does change those and picks the right track or animal is only tested.

These are proved of the scoreboard:

- **It has one row for each open track, quickest first,** and ties go to the lower number. Each row promises 30 more than the one above, and its gain is the difference in what they deliver.
- **There's a headline only if the open tracks and the paddock size that's asked for are the same as when the rows were worked out.**
- **The record has each of the last 120 whole seconds.** Each has all that left since the second before, and how many were promised and waiting at its end.

**Delivered, Taking turns and "never chosen" are only tested,** including that each row is rehearsed with the right tracks and paddock size. Just three pieces of a rehearsal are proved: it never has more out than its paddock holds, its rounding takes halves up, and the formula for an animal's running time is exact if it stays awake.

The proofs don't rule out a crash. Some indexes, sums and conversions are checked at run time instead, such as that the clock doesn't overflow.

These are only tested too:

- Every animal gets out in the end.
- With the whole fair in sight, in any window from 320 by 320 up, no track's sign overlaps another, the gate's name in any wording, the paddock's name or a control. Signs stay wholly in the window, and don't move while the tracks and the view are still. The straggler's card may pass over them. One part of this is proved, in board.stet: the rooms that signs are given never overlap each other, or what's set aside for the rest. That each sign gets a room, and that everything fits its own in a browser, is not.
- Rehearsals agree with a plain model that moves every animal, for both gates, and with the real procession if its exit takes no time. Rehearsals get only a copy of the tracks, and the fair goes the same with the panel open or shut.
- A drag carries a track's bends, a small one makes a small change, and one that's taken back leaves exactly the old route. No movement of the view carries a held track, but for its widening to take that track in, and a drag ends a ride.
- Two fingers zoom the fair wherever they land, and change nothing in it. It's the browser that holds back a button's click during a pinch, and only Chromium has been tried.
- A press is over once the mouse moves with no button down. With just the right button still down, that was only tried by hand.
- A track that went while it was held is let go when it's reopened, so it doesn't jump to the pointer.
- The panel's layout, keys and charts, and where the gate's name and the controls are on a phone.
- A drag leaves thousands waiting for one straggler, a long extra track adds nothing, and a small paddock slows everything.
- A hidden tab doesn't run on, and only the main button begins a pull, a stroke or a tap. Of the other buttons, only a right click is tried.
- The shapes of routes, the pointer, the keys, the camera, what's drawn, and the page's words. The pictures have only been checked on a software GPU.

meddling.tests draws presses, pulls, strokes, taps, closings, reopenings and waits for a small world of up to eight tracks. Throughout, it checks the order, the routes, the searchlight, the closed tracks against a plain list, and that each animal is drawn once and in a fitting place. It drives `World` and `Hand` directly, so the page's own handlers have only the examples in app.tests, dragging.tests, pinching.tests, keyboard.tests, straggler.tests, page/signs.tests, page/toolbar.tests and page/scoreboard.tests.

The organ's tune has a test, but nothing checks how it sounds. A test's worker takes no real time, so the rehearsals' speed was measured by hand: with eight tracks, the rows are right about a quarter of a second after a change.

## The code

It's all in site/src. Start with rules/procession.stet, and then world.stet, which puts the procession on the ground. poses.stet says where each animal stands, signage.stet where each sign goes, draw/scene.stet draws it all, and page/ has the controls and the words. The scoreboard's figures come from rules/rehearsal.stet, scores.stet and record.stet, and page/worth.stet runs the rehearsals in a worker. There are no image files: the animals are strokes in draw/carvings.stet, which are painted into one texture when the page loads.

The page uses Stet's look, icons, tooltips and extra/gestures. It leaves out extra/zoomable, which scales a finished picture, because here the camera draws the scene afresh at each scale and a drag usually moves a track. It leaves out widgets/shortcuts because its commands are all buttons that are in sight, and the canvas's keys stand in for a pointer. It leaves out widgets/floating, which keeps one box in the window, because the signs also have to keep clear of one another. The scoreboard leaves out extra/data_table, because its rows are a bar chart whose order is its meaning, widgets/dialog, which would stop the fair from being played, and extra/panes, because there's nothing to resize.
