// How the fair's last two minutes went, a second at a time.
import ./gate { ticks_per_second }
import ./procession { Procession }

pub const seconds_kept = 120

// How many left in a second, and how many were promised and were waiting at its end.
pub data Second { left: Int, promised: Int, waiting: Int }

// `seconds` has the oldest first. `counted` is how many had left by the end of the newest.
pub type Record { pub readonly seconds: List<Second> = [], pub readonly counted: Int = 0 }
  claim @seconds.size <= seconds_kept

pub fn Record.new() -> Record { Record {} }

// This is called at every tick, once all that are to leave in it have.
pub fn Record.step(edit self, procession: Procession) {
  claim @follows(old self, procession)

  if procession.now % ticks_per_second != 0 { return }
  @seconds.push(Second {
    left: procession.rejoined - @counted,
    promised: procession.promised_flow(),
    waiting: procession.waiting(),
  })

  @counted = procession.rejoined
  if @seconds.size > seconds_kept { @seconds.remove(0) }
}

// The tick that ends a second adds it, with all that have left since the last. The earlier seconds
// are as they were, but for the oldest of a full record. No other tick changes anything.
pub spec fn Record.follows(self, before: Record, procession: Procession) -> Bool {
  if procession.now % 60 != 0 { return self == before }

  kept = before.seconds[max(before.seconds.size - 119, 0)..]
  @seconds.size == kept.size + 1
    and @seconds[..kept.size] == kept
    and @seconds[kept.size].left == procession.rejoined - before.counted
    and @seconds[kept.size].promised == 30 * procession.tracks.count(track => track.is_open)
    and @seconds[kept.size].waiting == procession.animals.count(animal => animal.is_in_paddock)
    and @counted == procession.rejoined
}

pub fn Record.caption(self) -> Text {
  left = @seconds.sum(second => second.left)
  "{left.with_commas()} left in the last {@seconds.size.with_noun("second", "seconds")}."
}
