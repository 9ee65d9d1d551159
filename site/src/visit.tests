import shading { vec2 }
import ./poses
import ./testing/places { distance_from }

// Frames of so many ticks each, in a window that keeps its size.
pub fn pass_frames(edit visit: Visit, count: Int, ticks: Int = 6) {
  camera = copy visit.world.camera
  for _ in 0..count { visit.advance(ticks, camera.window, camera.page_width) }
}

fn Visit.pick_up(edit self, id: Int) -> Vec2 {
  pixel = @world.camera.to_window(@world.route_of(id).at(480))
  @press(pixel)
  pixel
}

test "a frame runs the procession for its ticks, and a paused one only moves the view" {
  var visit = Visit { world: World(), is_paused: each(false, true) }, twin = World()
  visit.toggle_ride()
  pass_frames(edit visit, 10)
  if not visit.is_paused { world.run_for(edit twin, 1) }
  expect visit.world.procession == twin.procession and visit.world.camera.is_close()
}

test "a frame pulls a held track in the window that it then has, before the animals run on it" {
  var visit = Visit()
  pixel = visit.pick_up(0) + vec2(0, 40)
  visit.drag_to(pixel)
  var paused = Visit { ..visit, is_paused: true }, twin = World()
  paused.advance(60, vec2(640, 400), 640)

  // In this window, the 40 pixels are 125 units of ground.
  expect distance_from(paused.world.route_of(0), twin.route_of(0).at(480) + vec2(0, 125)) < 3

  visit.advance(60, vec2(640, 400), 640)
  twin.reroute(0, paused.world.route_of(0))
  world.run_for(edit twin, 1)
  expect visit.world.procession == twin.procession
}

test "a ride is with the straggler, or else with the animal that has just left the gate" {
  var visit = Visit()
  visit.toggle_ride()
  expect visit.ride == :following(visit.world.procession.released)
  visit.toggle_ride()
  expect visit.ride == :pulling_back

  visit.tap(visit.world.camera.to_window(visit.world.route_of(1).at(780)))
  pass_frames(edit visit, 120)
  visit.toggle_ride()
  pass_frames(edit visit, 40)
  straggler = visit.world.straggler() else panic("the paddock should have halted")
  pixel = visit.world.camera.to_window(poses.of_animal(straggler, visit.world).place)
  expect (pixel - visit.world.camera.window / 2).length() < 1
}

test "a drag or a zoom ends a ride or its pulling back, and a grip or a tap doesn't" {
  var visit = Visit()
  for _ in 0..each(1, 2) { visit.toggle_ride() }
  ride = copy visit.ride
  pixel = visit.pick_up(2)
  visit.drag_to(pixel)
  visit.tap(pixel)
  expect visit.ride == ride and ride != :off

  if each(true, false) { visit.drag_to(pixel + 5) } else { visit.pan_and_zoom(pixel, pixel, 2) }
  expect visit.ride == :off
}

test "starting a ride lets go of a held track" {
  var visit = Visit()
  pixel = visit.pick_up(2)
  visit.toggle_ride()
  visit.drag_to(pixel + 100)
  visit.lift()
  expect visit.ride is :following(_) and visit.world.route_of(2) == World().route_of(2)
}

test "a stroke and a ride don't end each other, and the stroke's track is a gallop" {
  var visit = Visit()
  visit.press(visit.world.camera.to_window(vec2(-400, -450)))
  visit.toggle_ride()
  visit.drag_to(visit.world.camera.to_window(vec2(300, -450)))
  visit.lift()
  expect visit.ride is :following(_)
  expect visit.world.layout.track_at(vec2(0, -450)) == 5
    and visit.world.procession.tracks[5].pace == :gallop
}
