# Back in Proper Order

A numbered procession of carousel animals, colored in one long gradient, splits over fast and slow tracks and has to rejoin in its starting order. The gate, at the hub of a carousel, deals each animal to a track. Those that arrive early wait in a paddock, which swells while a searchlight picks out the one straggler that they're all waiting for.

    stet run    # serves it at http://127.0.0.1:8080, for a browser that has WebGPU

- **Drag a track** to make it longer. Hold it at the window's edge, and it keeps growing.
- **Draw on the grass** to add a track, up to eight. Compare how many leave in a second with how many the tracks could carry.
- **Tap an animal** to send it to sleep, or to wake it. Now and then one dozes off by itself.
- **A track's sign** gives the gate's prediction, and has buttons to change its pace or close it.
- **Scroll or pinch** to get close enough to read the numbers, or **ride along** with one animal.
- **Resize the paddock,** or turn on the barrel organ, which plays a beat for every 50 that leave.

## Its rules

These are proved, of the whole-number model in site/src/rules and of `Paddock.usher`:

- **Animals leave the paddock in exactly their starting order, and none is missing.** Every animal that has been released and hasn't left is there exactly once. The next in order can be let out exactly when it has reached the paddock, which it does only by covering its whole track.
- **The gate picks the open track with the earliest predicted arrival.** A prediction is the wait for the track's next free start, plus its length at its pace.
- **The paddock can't overflow.** The gate never releases an animal so far ahead of the oldest one that's out that the paddock couldn't hold them all. A paddock that's asked to shrink keeps room for those already out.
- **The gate refuses an animal only** for that reason, or because no track is open, or because the best track's queue is over ten seconds long.
- **An animal that's awake on a track gains ground at every tick.**

These are only tested:

- Each animal that's dealt lengthens its track's queue, and a prediction comes true for an animal that keeps the track's pace. Most don't: the gate can't tell a rabbit from an elephant, so a few hundred wait even when nothing's wrong.
- Every animal gets out in the end, and the parade is made of those that left, in their order.
- A drag leaves thousands waiting for one straggler, a long extra track adds nothing, and a small paddock slows everything.
- All that has to do with places and pictures: the shapes of routes, where animals stand, the pointer, the camera, what's drawn, and the page's words. The pictures have only been checked on a software GPU.

The organ's tune has a test, but nothing checks how it sounds.

## The code

It's all in site/src. Start with rules/procession.stet, and then world.stet, which puts the procession on the ground. poses.stet says where each animal stands, draw/scene.stet draws it all, and page/ has the controls and the words. There are no image files: the animals are strokes in draw/carvings.stet, which are painted into one texture when the page loads.

The page uses Stet's look, icons, tooltips and extra/gestures. It leaves out extra/zoomable, which scales a finished picture, because here the camera draws the scene afresh at each scale and a drag usually moves a track. It leaves out widgets/shortcuts because its few commands are all buttons that are in sight.
