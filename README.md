# Back in Proper Order

A numbered procession of carousel animals, colored in one long gradient, splits over fast and slow tracks and has to rejoin in its starting order. The gate, at the hub of a carousel, deals each animal to a track. Those that arrive early wait in a paddock, which swells while a searchlight picks out the one straggler that they're all waiting for.

    stet run    # serves it at http://127.0.0.1:8080, for a browser that has WebGPU

- **Drag a track** to make it longer. Hold it at the window's edge, and it keeps growing.
- **Draw on the grass** to add a track, up to eight. A closed track counts until its animals are home, and a stroke with only a little on the open grass makes none. Compare how many leave in a second with how many the tracks could carry.
- **Tap an animal** on a track to send it to sleep, or to wake it. While a straggler is named, a tap inside its ring is for it alone. Now and then one dozes off by itself.
- **A track's sign** gives its number and the gate's prediction, and has buttons to change its pace or close it. One with no clear place on its track stands off it, joined to it by a line in its pace's color.
- **Reopen a closed track** with the bent arrow among the controls, whose tooltip names the one that it would bring back.
- **Scroll or pinch** to get close enough to read the numbers, or **ride along** with one animal.
- **The gate's name** says why it waits, once it has dealt nobody for half a second: no track is open, or else the paddock is booked.
- **Open the scoreboard** to see what each track is worth, and how the last two minutes went.
- **Resize the paddock,** or turn on the barrel organ, which plays a beat for every 50 that leave.
- **With a keyboard,** Tab brings up a crosshair. The arrows move it, Space grips and lets go, Enter taps, and + and − zoom.

## A question for the owner

**Should a drawn track leave a closed track's number free while it can?** A drawn track takes the lowest number that isn't in use, as it always has, and that may belong to a closed track that has gone. The closed one could then only have its old number by replacing a track that's in use, which must never happen. So it's forgotten, and the button passes on to the one closed before. If drawing chose other numbers first, that would only happen once all eight had been used, but drawing would no longer work just as it did.

## Reopening a track

The button names the track that was closed last and hasn't been reopened, as "Reopen track 3". A press brings that one back, and the button then names the one closed before. With none left, it's dimmed, reads "Reopen a track" and does nothing. Start over forgets them all.

A track comes back at once, even during a pause, whether it's still emptying or went long ago. It has its old number, and the pace and route that it last had, including any drag while it was emptying. Its animals carry on undisturbed, and from then on it's an ordinary open track. One that had gone is laid on top of the others, as a new one is. Like closing, reopening doesn't put off the next nap, so closing tracks and reopening them all within one pause changes nothing about how the procession goes on.

## The scoreboard

**What each track adds** has a row for each open track, quickest first by running time in ticks, and then by number. A row stands for its track and all those above it.

- **Promised** is 30 a second for each track.
- **Delivered** is a rehearsal's figure with the real gate, and its gain on the row above. The row says "never chosen" if that rehearsal dealt its own track no animal.
- **Taking turns** is a rehearsal's figure with a gate that deals to each track in turn by number. That gate keeps the paddock's limit and the ten-second queue, and waits rather than skip a track.

A rehearsal starts with an empty fair, just those tracks and the paddock size that's asked for, and nobody naps. At each tick, from tick 1, the animals run, all that can leave in order do, and the gate deals until it refuses. Its figure is how many leave in ticks 7,201 to 21,600, divided by 240 and rounded, halves up. It never changes the real procession. Rows are dimmed, under "Rehearsing…", unless they're exactly right for the fair as it stands, and they catch up within two seconds, even during a pause.

**The last two minutes** charts how many left in each whole second, and how many were promised and were waiting at its end. Each animal that left is counted once, in the second that it left. The record goes on while the panel is shut, stands still in a pause, and begins afresh at Start over.

From 940 by 560 up, the whole fair fits beside the panel. In a smaller window the panel may scroll, and under 700 wide it takes the fair's place, but it never covers a control. Tab goes from its button into it, the arrows scroll it and Escape shuts it. No press or scroll on it reaches the fair. With the whole fair in sight, the gate's name and the controls are inside the window and clear of the figures.

## Its limits

- **Drawn tracks aren't kept** over a reload or Start over.
- **A closed track is forgotten once a drawn one takes its number,** which can only happen after it has gone from the ground.
- **A stroke that's under way keeps its room.** If a key or a second finger presses Reopen meanwhile, and the track would need the last of the eight places, nothing happens.
- **The gate waits when the best track's queue is ten seconds long.** Without that limit, a lone track's queue would grow to a minute and a half. It's a second reason why an extra track can go unused.
- **A track that takes minutes reads low on the scoreboard.** A rehearsal starts counting after two minutes, whether or not the first animals are home.
- **The ten-second queue can let taking turns win.** The real gate waits for a quick track's full queue, and never uses a track that's over about eight and a half seconds slower. Taking turns does use it.
- **The gate's name changes with its red light,** so a gate that was dealing when the fair was paused gives no reason until Play.
- **The gate predicts by a track's pace alone,** so an elephant is a second or two late.
- **The fence may jump outward.** It gives way at once to an early arrival, which can widen it by a quarter of the green in one tick.
- **A sign's buttons come before what's under them,** even the straggler's ring.
- **Signs are laid out for the browser's usual text size.** Once the view is zoomed in by more than half, they only keep clear of each other, and leave the window with their tracks.

## Its rules

These are proved of the whole-number model in site/src/rules:

- **Animals leave the paddock in exactly their starting order, and none is missing.** Every animal that has been released and hasn't left is there exactly once. The next in order can be let out exactly when it has reached the paddock, which it does only by covering its whole track.
- **The gate picks the open track with the earliest predicted arrival,** or the first of those that tie. A prediction is the wait for the track's next free start, plus its length at its pace.
- **A deal keeps its prediction.** The animal gets the start that was predicted, only that track's queue grows, and no two that are on their way share a start on one track.
- **A prediction comes true, to the tick,** for an animal that keeps the track's pace and stays awake, if the track is left alone. Most don't keep it: the gate can't tell a rabbit from an elephant, so a few hundred wait even when nothing's wrong.
- **The paddock can't overflow.** The gate never releases an animal so far ahead of the oldest one that's out that the paddock couldn't hold them all. A paddock that's asked to shrink keeps room for those already out.
- **The gate refuses an animal only** for that reason, or because no track is open, or because the best track's queue is over ten seconds long.
- **An animal that's awake on a track gains ground at every tick,** by its own share of the track's pace.
- **An animal that has covered its whole track is in the paddock by the next tick,** asleep or not, and no animal gets there any other way. Animals keep their distance from the gate when a track changes length, so a shorter one brings home those at or past its end, and their naps are over. A sleeper that's short of the end sleeps on where it is.
- **The scoreboard has one row for each open track, quickest first,** and ties go to the lower number. Each row promises 30 more than the one above, and its gain is the difference in what they deliver.
- **There's a headline only if the rows were worked out for just these open tracks and this paddock size.** That the page dims the rows when there's none is only tested.
- **A rehearsal never has more out than its paddock holds, and its figure is rounded with halves up.** An animal that stays awake arrives after just the running time that a rehearsal gives it. That a whole rehearsal counts what the real procession would is only tested.
- **Changing a track's length or pace, or closing or reopening it, changes nothing else.** A new track never replaces one that's in use, and is refused only when all eight are. A nap touches only its own animal.

These are proved of the `World` that the page shows. Each stops short of the geometry, and of the handlers that turn events into calls:

- **The tracks that have routes are just those in use,** which are open or still have animals on their way. So a closed track goes with its last animal, even if it's being held.
- **The gate knows each route's length,** as `length_of` gives it. That this matches the curve on the ground is only tested.
- **A reopened track has exactly the number, route, length and pace that it last had,** and it's the one that was closed last of those that are remembered. No animal and no other track changes, and nor does the time of the next nap. A closed track is remembered until it's reopened or a drawn one takes its number. The button's words are only tested.
- **Closing any tracks and reopening them all, with no tick between, leaves the world as it was,** except for which routes lie on top. That the procession then goes on the same, whichever is on top, is only tested.
- **The paddock is the size that was asked for,** even during a pause, unless more than that are already out. Then the gate deals none until they fit.
- **The fence goes around the place of every animal that's waiting,** counted from the exit. It eases in and out, but gives way at once to an arrival beyond it. Turning those counts into a circle and into spots inside it is only tested.
- **The parade is every number in turn, up to the last that left,** and an animal drops out of it only past the end of the avenue. How far it has marched is only tested.
- **Every animal between the gate and the big top has a pose,** and nothing asks for a route that isn't there. Where the pose puts it is only tested.
- **A step of the world is one tick,** in which the gate deals as many as eight tracks could take, unless it refuses. It changes no track but for its queue.
- **A straggler that's named is the oldest animal out, and isn't home.** When one is named, and that the searchlight is on it, is only tested.
- **A tap inside the straggler's ring never changes another animal.** It sends the straggler to sleep or wakes it, and does nothing if that hasn't left the carousel. Which places are inside the ring is only tested.
- **No sign says that the track with the earliest prediction is passed over.** When the others say so is only tested.
- **What's rehearsed is the open tracks and the paddock size that was asked for,** whatever is queued or still out.
- **The record has each of the last 120 whole seconds.** The tick that ends a second adds all that have left since the second before, with how many are then promised and waiting, and a step changes the record in no other way. The caption and the chart are only tested.
- **The gate's name gives a reason only if it's true,** and always does once the gate has been holding back with no open track or a booked paddock.
- **A stroke is begun only if there's room for its track,** and reopening never takes the last of that room. That it then makes one, where it was drawn, is only tested.
- **Of the tracks and animals, a pull can change only the held track's route and length, and a tap only who's asleep.** That a pull, or a tap outside the ring, does change those and picks the right track or animal is only tested.

The proofs are about calls that return. Some indexes, sums and conversions are checked at run time instead, such as that the clock doesn't overflow.

These are only tested too:

- Every animal gets out in the end, and how quickly the exit lets a crowd through.
- With the whole fair in sight, in any window from 320 by 320 up, no track's sign overlaps another, the gate's name in any wording, the paddock's name or a control. Signs stay wholly in the window, and don't move while the tracks and the view are still. The straggler's card may pass over them. One part of this is proved, in board.stet: the rooms that signs are given never overlap each other, or what's set aside for the rest. That each sign gets a room, and that everything fits its own in a browser, is not.
- Rehearsals agree with a plain model that moves every animal, for both gates, and with the real procession. They get only a copy of the tracks, and the fair goes the same with the panel open or shut.
- A track that went while it was held is let go when it's reopened, so it doesn't jump to the pointer.
- The panel's layout, keys and charts, and where the gate's name and the controls are on a phone.
- A drag leaves thousands waiting for one straggler, a long extra track adds nothing, and a small paddock slows everything.
- A hidden tab doesn't run on, and only the main button pulls, draws or taps. Of the other buttons, only a right click is tried.
- The shapes of routes, the pointer, the keys, the camera, what's drawn, and the page's words. The pictures have only been checked on a software GPU.

meddling.tests draws presses, pulls, strokes, taps, closings, reopenings and waits for a small world of up to eight tracks. Throughout, it checks the order, the routes, the searchlight, the closed tracks against a plain list, and that each animal is drawn once and in a fitting place. It drives `World` and `Hand` directly, so the page's own handlers have only the examples in app.tests, keyboard.tests, straggler.tests, page/signs.tests, page/toolbar.tests and page/scoreboard.tests.

The organ's tune has a test, but nothing checks how it sounds. A test's worker takes no real time, so the rehearsals' speed was measured by hand: with eight tracks, the rows are right about a quarter of a second after a change.

## The code

It's all in site/src. Start with rules/procession.stet, and then world.stet, which puts the procession on the ground. poses.stet says where each animal stands, signage.stet where each sign goes, draw/scene.stet draws it all, and page/ has the controls and the words. The scoreboard's figures come from rules/rehearsal.stet, scores.stet and record.stet, and page/worth.stet runs the rehearsals in a worker. There are no image files: the animals are strokes in draw/carvings.stet, which are painted into one texture when the page loads.

The page uses Stet's look, icons, tooltips and extra/gestures. It leaves out extra/zoomable, which scales a finished picture, because here the camera draws the scene afresh at each scale and a drag usually moves a track. It leaves out widgets/shortcuts because its commands are all buttons that are in sight, and the canvas's keys stand in for a pointer. It leaves out widgets/floating, which keeps one box in the window, because the signs also have to keep clear of one another. The scoreboard leaves out extra/data_table, because its rows are a bar chart whose order is its meaning, widgets/dialog, which would stop the fair from being played, and extra/panes, because there's nothing to resize.
