// The animals that have left the paddock, marching down the avenue to the big top. They all keep
// one speed, so a gap in the parade shows how long the paddock waited.
import shading { vec2 }
import ./grounds { big_top }
import ./paddock { exit }
import ./rules/gate { ticks_per_second }
import ./trail { Trail }

// This is in units a second.
pub const speed: F32 = 165

const flow_seconds = 6

pub const avenue = Trail.through([
  exit,
  exit + vec2(0, 215),
  vec2(280, 450),
  vec2(-60, 385),
  vec2(-400, 440),
  big_top.center + vec2(0, 15),
]).smoothed(110)

pub data Marcher { number: Int, left_at: Int }

pub type Parade { pub readonly marchers: Deque<Marcher> = Deque() }

pub fn Parade.new() -> Parade { Parade {} }

pub fn Marcher.distance(self, now: Int) -> F32 { F32(now - @left_at) * speed / ticks_per_second }

// Whether the marchers are every number in turn, with this one bringing up the rear.
pub spec fn Parade.leads_up_to(self, last: Int) -> Bool {
  every i, marcher in @marchers.items() { marcher.number == last - @marchers.size + 1 + i }
}

// Whether the newcomers have joined at the back, and only those that have reached the big top have
// left at the front.
pub spec fn Parade.follows(self, before: Parade, newcomers: [Int], now: Int) -> Bool {
  all = before.marchers.items() + newcomers.map(number => Marcher { number, left_at: now })
  gone = all.size - @marchers.size
  gone >= 0
    and @marchers.items() == all[gone..]
    and every i in 0..gone { all[i].distance(now) > avenue.length }
}

pub fn Parade.step(edit self, newcomers: [Int], now: Int) {
  claim @follows(old self, newcomers, now)

  for number in newcomers { @marchers.push_back(Marcher { number, left_at: now }) }
  while @marchers.first() is some(leader) and leader.distance(now) > avenue.length {
    @marchers.pop_front()
  }
}

// How many animals have been joining in a second, lately.
pub fn Parade.flow(self, now: Int) -> Int {
  @marchers.count(marcher => now - marcher.left_at < flow_seconds * ticks_per_second) / flow_seconds
}
