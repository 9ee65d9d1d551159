import shading { vec2 }
import test_tabs { open_tab, wait }
import ./looking { brightness, color_of, look, open_fair, shows_coat }
import ./coats
import ./draw/herd { Herd }
import ./routes
import ./world { World }

with test_tabs

test "a browser with no GPU is told that it needs one" {
  tab = open_tab("/")
  wait(100ms)
  expect tab.is_visible("This page needs a browser with WebGPU.")
}

test "the lawn is green, and darker far from the fair" {
  tab = open_fair()
  look(tab)
  (near, far) = (color_of(tab, vec2(0, 310)), color_of(tab, vec2(-900, -520)))
  expect near.g > near.r + 20 and brightness(far) < brightness(near)
}

test "each track is edged in the color of its pace" {
  tab = open_fair()
  look(tab)

  // This is halfway between two bulbs, on the side that the animals' heads don't cover.
  edges =
    World().routes.values().map(route => color_of(tab, route.beside(409.5, routes.half_width - 1)))
  [trot, gallop, walk, _, _] = edges else panic("there should be five tracks")
  expect walk.b > walk.r + 20 and walk.b > 100
  expect gallop.r > gallop.g + 30
  expect trot.g > trot.b and trot.r > trot.g
}

test "animals are drawn in their own colors on the carousel, the tracks, the green and the avenue" {
  tab = open_fair()
  look(tab)

  herd = Herd.of(World())
  on_green = herd.at_either_end.filter(pose => pose.footing == :green)
  riders = herd.at_either_end.filter(pose => pose.footing == :carousel)
  for group in herd.on_routes[..5] + [riders, on_green, herd.on_avenue] {
    pose = group[group.size / 2]
    expect shows_coat(tab, pose.place, coats.color_of(pose.number))
    expect not shows_coat(tab, pose.place, coats.color_of(pose.number + 1600))
  }
}
