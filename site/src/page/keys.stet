// The keys, which work the crosshair while the fair has the focus and no pointer is down.
part of session

// An arrow moves by a tenth of this many pixels, which is less than a track's width.
const key_frame = 200.0

pub fn press_key(event: KeyEvent) {
  if @pointers.count() > 0 or event.ctrl or event.alt or event.meta { return }
  if gestures.key(event, key_frame, key_frame) is some(motion) {
    // The motion is that of a picture, so the crosshair goes the other way.
    @crosshair.nudge(edit @visit, -vec2(F32(motion.dx), F32(motion.dy)), F32(motion.scale))
  } else if event.key is " " | "Enter" {
    if not event.repeat { @crosshair.press(edit @visit, is_tap: event.key == "Enter") }
  } else {
    return
  }

  event.prevent_default()
}

// A click gives the canvas the focus too, so this waits for the key that brought it.
pub fn lift_key(event: KeyEvent) {
  if event.key == "Tab" and @pointers.count() == 0 { @crosshair.show(edit @visit) }
}

pub fn hide_crosshair() { @crosshair.hide(edit @visit) }
