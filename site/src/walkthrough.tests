// The walk-through in README.md, step by step.
import shading { vec2 }
import test_tabs { css, wait }
import ./testing/browsing { button, column, drag, number_in, open_fair }

with test_tabs

test "a long pull makes a straggler, and then the scoreboard shows that its track adds nothing" {
  set_time_limit(720s)

  // Nobody follows it to the pixel or the second.
  (width, height, middle_of_top_track, holding) =
    each((1280, 720, vec2(660, 120), 4s), (1920, 1000, vec2(900, 150), 7s))
  tab = open_fair(width: width, height: height)
  tab.click("Start over")
  wait(2s)
  drag(tab, [middle_of_top_track, vec2(middle_of_top_track.x, 2)], holding: holding)
  wait(2s)
  expect number_in(tab.texts(css(".straggler strong"))[0]) > 500

  tab.click(button("Scoreboard"))
  wait(2s)
  expect column(tab, ".numeral") == "2 5 4 3 1"
  expect column(tab, ".promised .amount") == "30 60 90 120 150"
  expect column(tab, ".delivered .amount") == "30 60 90 120 120"
  expect column(tab, ".gain") == "+30 +30 +30 +30 +0"
  expect column(tab, ".course:has(~ * em) .numeral") == "1"

  tab.press_in("Paddock size", "home")
  wait(2s)
  expect tab.texts(css(".headline")) == ["5 tracks promise 150 a second, and deliver 32."]
  expect column(tab, ".delivered .amount") == "30 32 32 32 32"
}
