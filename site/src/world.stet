// The fairground: the procession, and everything that gives it a place on the ground.
import ./camera { Camera }
import ./rules/gate { ticks_per_second }
import ./rules/procession { Procession }

const usual_capacity = 4000

pub type World { pub readonly procession: Procession, pub camera: Camera = Camera() }

pub fn World.new() -> World { World { procession: Procession(usual_capacity) } }

pub fn World.seconds(self) -> F32 { F32(@procession.now) / ticks_per_second }

pub fn World.step(edit self) { @procession.tick() }
