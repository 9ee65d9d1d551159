import shading { vec2 }
import test_tabs { open_tab, wait }
import ./looking { brightness, color_of, look, open_fair }

with test_tabs

test "a browser with no GPU is told that it needs one" {
  tab = open_tab("/")
  wait(100ms)
  expect tab.is_visible("This page needs a browser with WebGPU.")
}

test "the lawn is green, and darker far from the fair" {
  tab = open_fair()
  look(tab)
  (near, far) = (color_of(tab, vec2(0, 310)), color_of(tab, vec2(-900, -520)))
  expect near.g > near.r + 20 and brightness(far) < brightness(near)
}
