# Reviews

## 2027-01-09, at 513a856

One small bug. Nothing broke the spec's three rules: the order, the earliest track and the paddock's limit.

### The bug

**A track follows the mouse with no button down, if the page never hears the release.**

- **Input:** at 1280 by 720, pause. Press track 1 at (660, 120) and move to (660, 110). Press the right button too, which asks for the browser's menu. With neither release reaching the page, move to (660, 5) with no button down, and wait three seconds.
- **Right answer:** the drag is over, and track 1 still takes 14 seconds, for a prediction of 19. README.md says that only the main button pulls.
- **What it did:** the track followed the pointer and kept growing, until its sign said "33s". The next click let go of it and left it that long. Only Start over restores its exact route.
- **How it was seen:** in headless Chromium, with mouse events sent by the DevTools protocol. The page got `contextmenu` and then `lostpointercapture`, and no `pointerup` or `pointercancel`. I withheld the releases myself, as an open menu would, since there was no desktop to show a real one.

### For the owner to decide

README.md already gives the first five as limits. The worst comes first.

1. **Drawing a track can lose a closed one, with no warning.** Close track 2, wait 25 seconds, and draw one on the grass. It becomes track 2, and "Reopen track 2" turns into a dimmed "Reopen a track", though numbers 6 to 8 are free. The ticket says that a track comes back even if it went long ago.
2. **A tap that's meant to wake the straggler can close a track.** At 1280 by 720, click at (535, 215) and wait 15 seconds. The card says "Fast asleep. Tap to wake it." A click at (517, 215) is inside the ring, but closes track 2, and the animal sleeps on. Of 50 sleepers spread along the opening tracks, 12 had a cross in their ring at that size, and 16 at 390 by 800.
3. **Start over throws away every drawn track at one press,** with no way back, and it's between Pause and Scoreboard.
4. **Larger text breaks a phone's layout.** At 390 by 800 with the browser's text at 24 pixels, all five signs overlap another, and two controls overhang the window.
5. **The gate can leave a useful track idle.** With a gallop of 107,149 steps, a trot of 150,000 and a paddock of 3,200, Delivered is 30 and Taking turns is 60. That's from the ten-second queue, and not from the order.
6. **A slow drag shows no straggler.** Pulling track 1 out at 30 units a second, about 18 pixels at 1280 by 720, brought 1,982 into the paddock, and none was named in 40 seconds. At twice the speed, one was.
7. **The Reopen button often doesn't show its track's number.** Its tooltip goes after a press, by mouse or by Enter, and doesn't come back while the pointer or the focus stays. So a second press is made blind.
8. **Escape doesn't shut a scoreboard that has just been opened,** until the focus has moved into it.

### What I tried, and found no fault in

- 70 random closings, reopenings, paces and paddock sizes on the page, two seconds apart. After each, the counts, the record's caption and the Delivered column matched a `World` that ran outside the browser.
- Eight tracks in 119 window sizes from 320 by 320 up, with and without a touch screen, before and after a long pull, and with the scoreboard open from 700 wide. No sign overlapped another, a name, a figure, a control or the panel, or left the window.
- A double click on each sign's cross, in four windows. It closed just that track, though its second click usually sent an animal to sleep.
- A release outside the window, a scribbled track that takes 16 minutes and a drag of it, a ride on a phone, and a ride with every track closed.
- A nine-minute track as the only open one, and then the others reopened. The fair waited for it, and then went on.
- Delivered against the fair itself with no naps, for five paddock sizes. The fair is at most 1.5 a second lower, as with 74.8 against 76. README.md now says so.

Not tried: a real GPU, a real phone, another browser, and how the organ sounds.
