// The heading and the toolbar are two bars that lie over the top and the bottom of the window. The
// signs have to keep wholly clear of them, but the fair itself may run under them.
import shading { Vec2 }

// This is in pixels, and is more than the figures or the controls take.
const usual_height: F32 = 75

// How much the signs leave for each bar. A window that's wide and low has slimmer ones.
pub fn height_of_each(window: Vec2) -> F32 {
  if window.x >= 640 and window.y < 560 { 50 } else { usual_height }
}

// How much the camera leaves for both. In a low window that's less, so that the fair isn't tiny.
pub fn taken_from_fair(window: Vec2) -> F32 { min(usual_height * 2, window.y * 0.25) }
