// The page's figures, hints and controls.
import shading { vec2 }
import test_tabs { css, open_tab, wait }
import ./testing/browsing {
  back_in_order, drag, grass_hint, number_in, open_fair, open_wide, pixel_of,
}
import ./world { World }

with test_tabs

test "a browser with no GPU is told that it needs one" {
  tab = open_tab("/")
  wait(100ms)
  expect tab.is_visible("This page needs a browser with WebGPU.")
}

test "with eight tracks, the hint says to close one, then to wait for it, and then to draw" {
  set_time_limit(180s)
  tab = open_fair()
  drag(tab, [vec2(-300, 300), vec2(300, 290)].map(pixel_of))
  drag(tab, [vec2(-400, 480), vec2(300, 480)].map(pixel_of))
  drag(tab, [vec2(-400, -420), vec2(300, -420)].map(pixel_of))
  expect grass_hint(tab) == "Close a track to draw another."

  tab.click("Close track 1")
  expect grass_hint(tab) == "Wait for a closed track to empty."
  expect test_tabs.becomes_true(45s, () => grass_hint(tab) == "Draw another on the grass.")
}

test "the figures are the procession's own, and the controls pause it, resize it and start it over" {
  set_time_limit(180s)
  tab = open_fair()
  tab.click("Start over")
  tab.click("Pause")
  wait(2s)
  world = World()
  (rejoined, waiting) = (world.procession.rejoined, world.procession.waiting())
  expect back_in_order(tab) == rejoined
    and tab.texts(css("#rejoined dd"))[1..] == ["and none missing"]
  expect tab.texts(css("#waiting dd")) == ["{waiting}", "with room for 3,200"]
  expect tab.texts(css("#flow dd"))[1] == "the tracks could carry 150"
  expect 145 < number_in(tab.texts(css("#flow dd"))[0]) < 155

  tab.type("Paddock size", "2800")
  tab.click("Play")
  wait(4s)
  expect tab.texts(css("#waiting dd"))[1] == "with room for 2,800"
  expect back_in_order(tab) > rejoined + 500

  tab.click("Start over")
  expect back_in_order(tab) == rejoined and tab.value("Paddock size") == "3200"
}

test "the paddock is resized during a pause too, as far as those that are out allow" {
  set_time_limit(180s)
  tab = open_fair()
  tab.click("Start over")
  tab.click("Pause")
  tab.type("Paddock size", "4000")
  expect tab.texts(css("#waiting dd"))[1] == "with room for 4,000"

  tab.type("Paddock size", "400")
  out = World().procession.animals.size
  expect tab.texts(css("#waiting dd"))[1] == "with room for {out.with_commas()}"
}

test "a track's sign gives its number and its prediction, changes its pace, and closes it" {
  set_time_limit(180s)
  tab = open_fair()
  expect tab.texts(css(".pace")) == ["Trot", "Gallop", "Walk", "Trot", "Gallop"]
  expect tab.texts(css(".prediction"))[1].ends_with("queue + 9s")
  expect tab.texts(css(".name")) == ["Starting gate", "Paddock"]

  tab.click(css("[aria-label='Track 2'] .pace"))
  expect tab.texts(css(".prediction"))[1].ends_with("queue + 13s")
  tab.click("Close track 3")
  expect tab.texts(css(".pace")) == ["Trot", "Trot", "Trot", "Gallop"]
  expect tab.texts(css(".track .numeral")) == ["1", "2", "4", "5"]
  expect tab.texts(css("#flow dd"))[1] == "the tracks could carry 120"
}

test "on a phone the signs are apart, and the controls fit" {
  set_time_limit(180s)
  tab = open_fair()
  tab.resize(390, 800)
  wait(200ms)
  signs = tab.bounding_boxes(css(".track"))
  expect signs.all(sign => signs.count(other => other.overlaps(sign)) == 1)
  for box in tab.bounding_boxes(css("button, input, dd")) {
    expect box.x >= 0.0 and box.x + box.width <= 390.0 and box.y + box.height <= 800.0
  }
}

test "on a phone, a track that's drawn down the very edge can still be closed" {
  set_time_limit(180s)
  tab = open_fair()
  tab.resize(390, 800)
  wait(200ms)
  drag(tab, [vec2(385, 170), vec2(385, 650)])
  wait(3s)
  cross = tab.bounding_box("Close track 6")
  expect cross.x + cross.width <= 390.0
}

test "the organ is off until it's asked for, and the fair goes on while it plays" {
  set_time_limit(180s)
  tab = open_fair()
  expect tab.attribute("Barrel organ", "aria-pressed") == "false"
  before = back_in_order(tab)
  tab.click("Barrel organ")
  wait(2s)
  expect tab.attribute("Barrel organ", "aria-pressed") == "true"
  expect back_in_order(tab) != before
}

test "the fair doesn't make up for the minute that its tab was hidden" {
  set_time_limit(180s)
  tab = open_fair()
  before = back_in_order(tab)
  tab.hide()
  wait(1m)
  tab.show()
  wait(333ms)
  expect 0 < back_in_order(tab) - before < 200
}

test "a right click puts no animal to sleep, where a left click does" {
  set_time_limit(180s)
  tab = open_wide()
  tab.right_click(css("canvas"))
  wait(200ms)
  expect tab.count(css(".snore")) == 0

  tab.click(css("canvas"))
  expect tab.count(css(".snore")) == 1
}
