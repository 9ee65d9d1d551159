# Reviews

## 2027-01-09, at 513a856

One small bug. Nothing broke the spec's three rules: the order, the earliest track and the paddock's limit.

### The bug

**A track follows the mouse with no button down, if the page never hears the release.**

- **Input:** at 1280 by 720, pause. Press track 1 at (660, 120) and move to (660, 110). Press the right button too, which asks for the browser's menu. With neither release reaching the page, move to (660, 5) with no button down, and wait three seconds.
- **Right answer:** the drag is over, and track 1 still takes 14 seconds, for a prediction of 19. README.md says that only the main button pulls.
- **What it did:** the track followed the pointer and kept growing, until its sign said "33s". The next click let go of it and left it that long. Only Start over restores its exact route.
- **How it was seen:** in headless Chromium, with mouse events sent by the DevTools protocol. The page got `contextmenu` and then `lostpointercapture`, and no `pointerup` or `pointercancel`. I withheld the releases myself, as an open menu would, since there was no desktop to show a real one.

### For the owner to decide

README.md already gives the first five as limits. The worst comes first.

1. **Drawing a track can lose a closed one, with no warning.** Close track 2, wait 25 seconds, and draw one on the grass. It becomes track 2, and "Reopen track 2" turns into a dimmed "Reopen a track", though numbers 6 to 8 are free. The ticket says that a track comes back even if it went long ago.
2. **A tap that's meant to wake the straggler can close a track.** At 1280 by 720, click at (535, 215) and wait 15 seconds. The card says "Fast asleep. Tap to wake it." A click at (517, 215) is inside the ring, but closes track 2, and the animal sleeps on. Of 50 sleepers spread along the opening tracks, 12 had a cross in their ring at that size, and 16 at 390 by 800.
3. **Start over throws away every drawn track at one press,** with no way back, and it's between Pause and Scoreboard.
4. **Larger text breaks a phone's layout.** At 390 by 800 with the browser's text at 24 pixels, all five signs overlap another, and two controls overhang the window.
5. **The gate can leave a useful track idle.** With a gallop of 107,149 steps, a trot of 150,000 and a paddock of 3,200, Delivered is 30 and Taking turns is 60. That's from the ten-second queue, and not from the order.
6. **A slow drag shows no straggler.** Pulling track 1 out at 30 units a second, about 18 pixels at 1280 by 720, brought 1,982 into the paddock, and none was named in 40 seconds. At twice the speed, one was.
7. **The Reopen button often doesn't show its track's number.** Its tooltip goes after a press, by mouse or by Enter, and doesn't come back while the pointer or the focus stays. So a second press is made blind.
8. **Escape doesn't shut a scoreboard that has just been opened,** until the focus has moved into it.

### What I tried, and found no fault in

- 70 random closings, reopenings, paces and paddock sizes on the page, two seconds apart. After each, the counts, the record's caption and the Delivered column matched a `World` that ran outside the browser.
- Eight tracks in 119 window sizes from 320 by 320 up, with and without a touch screen, before and after a long pull, and with the scoreboard open from 700 wide. No sign overlapped another, a name, a figure, a control or the panel, or left the window.
- A double click on each sign's cross, in four windows. It closed just that track, though its second click usually sent an animal to sleep.
- A release outside the window, a scribbled track that takes 16 minutes and a drag of it, a ride on a phone, and a ride with every track closed.
- A nine-minute track as the only open one, and then the others reopened. The fair waited for it, and then went on.
- Delivered against the fair itself with no naps, for five paddock sizes. The fair is at most 1.5 a second lower, as with 74.8 against 76. README.md now says so.

Not tried: a real GPU, a real phone, another browser, and how the organ sounds.

## 2027-01-09, a second review, at c6f6bf8

Three bugs, each of which changes a track in a way that wasn't asked for. Only Start over brings back its exact route, and not even that if it was drawn. Nothing broke the spec's three rules. All three bugs were seen in the built page, in headless Chromium with a software GPU.

### The bugs

**1. A pinch drags or draws a track if one finger lands on a sign's button.**

- **Input:** on a touch screen of 390 by 800, pause. Put one finger at (146, 341), on track 3's "Walk", and another at (186, 401). Spread them to (74, 245) and (258, 497), and lift both. Either finger may land first.
- **Right answer:** the view zooms in, as README.md says a pinch does, and no track changes. That's what happens with both fingers 45 pixels lower, clear of the buttons.
- **What it did:** it didn't zoom. The second finger dragged track 4, whose sign went from "19s" to "23s".
- **How often:** I made 100 pinches at random places and angles in the middle of the opening fair, with the fingers 70 pixels apart at first. 24 didn't zoom the fair. Of those, 11 changed a track's prediction and 9 drew a sixth track.
- **With both fingers on buttons,** as on track 3's "Walk" and its cross, the browser zoomed the whole page, by up to five times, which puts the controls out of sight. Pinching inward on the fair didn't undo that, and dragging didn't scroll to them.

**2. During a ride, a dragged track runs away while the pointer is still, even in a pause.**

- **Input:** at 1280 by 720, open the page, press Ride along, and wait 13 seconds, until the animal is on its track. Pause, and wait two seconds. Press at (640, 360), move to (640, 510), and hold still for two seconds.
- **Right answer:** the track moves by those 150 pixels, about two animals' lengths, and stays there. README.md has a track keep growing only at the window's edge. If the ride is ended first, at the same zoom, that drag leaves the running time at 10 seconds.
- **What it did:** the track and the view flew off together, and the track ended up beyond the big top. Its running time went from 10 seconds to 17. With no pause and a hold of six seconds, it reached 29. A drag of just 60 pixels reached 17, by mouse, finger or keys.
- **In a test's tab,** `looking.hold(tab, (640.0, 360.0), (640.0, 510.0), 6s)` shows it too. There the ride began just after Start over, and track 4 went from 13 seconds to 39.

**3. Dragging a winding track outward makes it shorter, and irons out its bends.**

- **Input:** at 1280 by 720, pause. Draw a zigzag from (420, 470) to (820, 470), with a corner every 40 pixels across, at heights of 590 and 470 by turns. It makes track 6, with five deep bends and a running time of 14 seconds. Drag it from (620, 545) to (620, 605), away from the other tracks.
- **Right answer:** it's longer, and still winds. README.md says "Drag a track to make it longer".
- **What it did:** it took 12 seconds, and needed a drag of 130 pixels to get back to 14. A nudge of 12 pixels that was taken back before letting go left it nearly straight, at 11 seconds. The opening tracks lose only about half a percent that way.

### For the owner to decide

1. **The paddock size that's asked for is often shown nowhere.** The slider has no number, and the scoreboard doesn't name the size that it rehearsed. Pause, and slide to 1,200: the rows are for 1,200, but the only size on the page is "with room for 3,200". At 390 by 800 and 900 by 700, that note is hidden too, and so is "the tracks could carry", which README.md tells a viewer to compare.
2. **Delivered is further above the fair than README.md says.** It says "about one fewer" with a small paddock, which the last review measured. With three more gallops, bowed by -20, 0 and 20, and the usual paddock, Delivered is 186 and a `World` with no naps gives 182.3. With all eight at a gallop and a paddock of 2,400, they're 191 and 186.2.

### What I tried, and found no fault in

- Three hours of the fair's time with the scoreboard open, in which 1,358,134 left. There was no error, the page's elements didn't pile up, and the figures still fitted five small windows.
- 2,800 random actions in four windows, mixing the mouse or up to three fingers with keys, the wheel, buttons, the slider and turning the window. There was no error, and the paddock never held more than its room.
- Screens of 30 to 240 frames a second. After eight seconds, all six had the same count.
- Destroying the GPU's device during a stroke, with a track closed and the scoreboard open. The fair came back with the new track, the closed one and the right headline.
- Windows from 200 by 150 to 7680 by 4320, and the straggler's card at 390 by 800 and 800 by 360, where it stayed in the window.
- The notes that the organ starts. It starts none during a pause, or once it's off.

Not tried: a real GPU, real fingers, another browser, and listening to the organ. The first review's bug is still open, as no code has changed since.
