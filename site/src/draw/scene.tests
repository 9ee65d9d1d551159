// The picture, as a browser draws it.
import shading { vec2 }
import test_tabs { css, wait }
import ../coats
import ../grounds { big_top, gatehouse }
import ../parade
import ../routes
import ../testing/browsing { drag, number_in, open_fair, pixel_of, point_at, press_through }
import ../testing/looking {
  brightness, color_of, colors_round, is_boards, is_gold, is_green, is_pale, is_red, look,
  shows_coat,
}

with test_tabs

test "the lawn is green, and darker far from the fair" {
  set_time_limit(180s)
  tab = open_fair()
  look(tab)
  (near, far) = (color_of(tab, vec2(0, 310)), color_of(tab, vec2(-900, -520)))
  expect near.g > near.r + 20 and brightness(far) < brightness(near)
}

test "each track is edged in the color of its pace" {
  set_time_limit(180s)
  tab = open_fair()
  look(tab)

  // This is halfway between two bulbs, on the side that the animals' heads don't cover.
  edges = World().layout.shapes
    .values()
    .map(route => color_of(tab, route.beside(409.5, routes.half_width - 1)))
  [trot, gallop, walk, _, _] = edges else panic("there should be five tracks")
  expect walk.b > walk.r + 20 and walk.b > 100
  expect gallop.r > gallop.g + 30
  expect trot.g > trot.b and trot.r > trot.g
}

test "animals are drawn in their own colors on the carousel, the tracks, the green and the avenue" {
  set_time_limit(180s)
  tab = open_fair()
  look(tab)

  herd = Herd.of(World())
  on_green = herd.at_either_end.filter(pose => pose.footing == :green)
  riders = herd.at_either_end.filter(pose => pose.footing == :carousel)
  for group in herd.on_routes[..5] + [riders, on_green, herd.on_avenue] {
    pose = group[group.size / 2]
    expect shows_coat(tab, pose.place, coats.color_of(pose.number))
    expect not shows_coat(tab, pose.place, coats.color_of(pose.number + 1600))
  }
}

test "the gate's roof is striped green, the big top's red, and the carousel has a red rim" {
  set_time_limit(180s)
  tab = open_fair()
  look(tab)
  (gate, tent) = (colors_round(tab, gatehouse, 0.6), colors_round(tab, big_top, 0.6))
  expect gate.any(is_green) and gate.any(is_pale) and not gate.any(is_red)
  expect tent.any(is_red) and tent.any(is_pale)
  expect colors_round(tab, grounds.carousel, 0.99).count(is_red) > 4
}

test "the paddock's fence stands around its crowd, with bare green beyond" {
  set_time_limit(180s)
  tab = open_fair()
  look(tab)
  fence = World().paddock.fence()
  across =
    List.filled_by(30, i => color_of(tab, fence.center + vec2(fence.radius - 10 + F32(i), 0)))
  expect across.any(is_gold)
  expect brightness(color_of(tab, grounds.green.center + vec2(120, -120))) < 80
}

test "the fence that's drawn swells around thousands" {
  set_time_limit(180s)
  tab = open_fair()
  var twin = World()
  bed = twin.route_of(1).at(780)
  twin.tap(bed)
  for _ in 0..18 * 60 { twin.step() }
  expect twin.procession.waiting() > 2000

  fence = twin.paddock.fence()
  across = List.filled_by(24, i => fence.edge_toward(fence.center + vec2(1, 0), F32(i) - 10))
  look(tab)
  expect not across.any(place => is_gold(color_of(tab, place)))

  drag(tab, [pixel_of(bed)])
  wait(18s)
  look(tab)
  expect across.any(place => is_gold(color_of(tab, place)))
}

test "animals wait behind the exit, a chalk line marks their limit, and the avenue has an edge" {
  set_time_limit(180s)
  tab = open_fair()
  look(tab)
  world = World()
  soon_out = world.procession.rejoined + 70
  expect shows_coat(tab, paddock.exit + vec2(30, -25), coats.color_of(soon_out))
  crowd = List.filled_by(30, i => color_of(tab, paddock.exit + vec2(F32(i) * 3 - 45, -25)))
  expect crowd.count(color => color.b > color.r + 20) > 22

  limit = paddock.circle_for(3200)
  chalk = List.filled_by(12, i => limit.edge_toward(limit.center + vec2(F32(i) * 5, -200), 0))
  expect chalk.any(place => color_of(tab, place).r > 110)

  curb = parade.avenue.beside(703.5, -paddock.exit_half_width - 3)
  expect color_of(tab, curb).r > 100
}

test "a stroke shows while it's drawn, and then becomes a track that can be dragged" {
  set_time_limit(180s)
  tab = open_fair()
  middle = vec2(100, 290)
  press_through(tab, [vec2(-300, 300), vec2(300, 285)].map(pixel_of))
  look(tab)
  expect is_pale(color_of(tab, middle))

  tab.pointer_up()
  look(tab)
  expect is_boards(color_of(tab, middle))

  drag(tab, [middle, vec2(100, 0)].map(pixel_of))
  look(tab)
  expect not is_boards(color_of(tab, middle))
}

test "a stroke that's interrupted is forgotten" {
  set_time_limit(180s)
  tab = open_fair()
  (from, to) = (pixel_of(vec2(-300, 300)), pixel_of(vec2(300, 285)))
  tab.finger_down(css("canvas"), F64(from.x), F64(from.y))
  tab.finger_move(css("canvas"), F64(to.x), F64(to.y))
  look(tab)
  expect is_pale(color_of(tab, vec2(100, 290)))

  tab.cancel_touch()
  look(tab)
  expect not is_pale(color_of(tab, vec2(100, 290))) and tab.count(css(".pace")) == 5
}

test "a longer track shows its straggler in a ring of light, by name, until confetti falls" {
  set_time_limit(180s)
  tab = open_fair()
  (grip, pull) = (World().route_of(2).at(420), vec2(0, 500))
  expect tab.count(css(".straggler")) == 0
  drag(tab, [grip, grip + pull].map(pixel_of))
  wait(5s)
  look(tab)

  // The same pull in a world of the test's own says where to look.
  var twin = World()
  twin.reroute(2, routes.pulled(twin.route_of(2), 420, pull))
  for _ in 0..312 { twin.step() }
  (place, number) = (twin.spotlight.place, twin.procession.rejoined + 1)
  expect shows_coat(tab, place, coats.color_of(number))
  expect List.filled_by(40, i => color_of(tab, place - vec2(0, 45 + F32(i)))).any(is_pale)

  [count, name] = tab.texts(css(".straggler > *")) else panic("the card should have two lines")
  expect (number_in(count) - twin.procession.waiting()).abs() < 60
  expect (number_in(name) - number).abs() < 80 and name.ends_with("the violet elephant")
  card = tab.bounding_box(css(".straggler"))
  expect (card.x + card.width / 2.0 - F64(pixel_of(place).x)).abs() < 20.0

  lawn = List.filled_by(60, i => paddock.exit + vec2(120 + F32(i % 10) * 13, 50 + F32(i / 10) * 13))
  expect lawn.all(spot => brightness(color_of(tab, spot)) < 100)
  expect test_tabs.becomes_true(20s, () => tab.count(css(".straggler")) == 0)
  wait(500ms)
  look(tab)
  expect lawn.any(spot => brightness(color_of(tab, spot)) > 200)
}

test "the wheel zooms in, and so do two fingers" {
  set_time_limit(180s)
  tab = open_fair()
  arc = grounds.Circle { center: big_top.center, radius: 150 }
  look(tab)
  expect not colors_round(tab, arc, 1).any(is_red)

  hub = pixel_of(big_top.center)
  if each(true, false) {
    point_at(tab, hub)
    tab.scroll_by(css("canvas"), 0.0, -400.0)
  } else {
    (x, y) = (F64(hub.x), F64(hub.y))
    tab.finger_down(css("canvas"), x, y)
    tab.finger_down(css("canvas"), x + 100.0, y, finger: 2)
    tab.finger_move(css("canvas"), x + 200.0, y, finger: 2)
  }

  look(tab)
  expect colors_round(tab, arc, 1).any(is_red)
}

test "a tapped animal snores in a ring, and the gate turns red until it's woken" {
  set_time_limit(180s)
  tab = open_fair()
  bed = World().route_of(1).at(780)
  drag(tab, [pixel_of(bed)])
  look(tab)
  expect tab.count(css(".snore")) == 1
  expect List.filled_by(40, i => color_of(tab, bed + vec2(12 + F32(i), 0))).any(is_pale)

  wait(10s)
  look(tab)
  expect tab.is_visible("Fast asleep. Tap to wake it.")
  expect colors_round(tab, gatehouse, 0.6).any(is_red)

  tab.pointer_down()
  tab.pointer_up()
  wait(5s)
  look(tab)
  expect tab.count(css(".snore")) == 0 and colors_round(tab, gatehouse, 0.6).any(is_green)
}

test "on a phone the procession runs down the screen" {
  set_time_limit(180s)
  tab = open_fair()
  tab.resize(390, 800)
  look(tab)
  [gate, paddock_name] = tab.bounding_boxes(css(".name")) else panic("there should be two names")
  expect paddock_name.y > gate.y + 400.0
  expect List.filled_by(20, i => tab.color_at(css("canvas"), 147.0 + F64(i), 168.0)).any(is_green)
}

test "riding along names one animal, and is close enough to see its number" {
  set_time_limit(180s)
  tab = open_fair()
  tab.click("Start over")
  tab.click("Ride along")
  wait(2s)
  tab.click("Pause")
  wait(4s)
  look(tab)
  number = World().procession.released
  expect number_in(tab.texts(css(".mount"))[0]) == number

  // The animal is in the middle of the window, and this line crosses its flank.
  flank = List.filled_by(60, i => tab.color_at(css("canvas"), 520.0 + F64(i), 349.0))
  expect flank.count(is_pale) >= 3
  ring = [(498.0, 350.0), (602.0, 350.0), (550.0, 402.0)]
  expect ring.all(((x, y)) => is_pale(tab.color_at(css("canvas"), x, y)))
  expect shows_coat(tab, grounds.fairground.center(), coats.color_of(number), reach: 40)
}

test "the fair goes on from where it was after the GPU is lost" {
  set_time_limit(180s)
  tab = open_fair()
  tab.click("Close track 1")
  tab.lose_gpu()
  wait(10s)
  look(tab)
  expect tab.count(css(".pace")) == 4 and colors_round(tab, big_top, 0.6).any(is_red)
}
