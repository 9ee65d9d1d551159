// The world that the page shows, and all that the page can do to it.
import shading { Vec2 }
import ../world { World }

pub var world = World()

pub fn resize(window: Vec2) { @world.camera.resize(window) }

pub fn step() { @world.step() }
