// How the fair's last two minutes went, a second at a time.

pub const seconds_kept = 120

// How many left in a second, and how many were promised and were waiting at its end.
pub data Second { left: Int, promised: Int, waiting: Int }

// `seconds` has the oldest first. `counted` is how many had left by the end of the newest.
pub type Record { pub readonly seconds: List<Second> = [], pub readonly counted: Int = 0 }
  claim @seconds.size <= seconds_kept

pub fn Record.new() -> Record { Record {} }

// `rejoined` is how many have left since the fair began.
pub fn Record.end_second(edit self, rejoined: Int, promised: Int, waiting: Int) {
  claim @follows(old self, rejoined, promised, waiting)

  @seconds.push(Second { left: rejoined - @counted, promised, waiting })
  @counted = rejoined
  if @seconds.size > seconds_kept { @seconds.remove(0) }
}

// Whether one second has been added, with all that have left since the last. The earlier ones are
// as they were, but for the oldest of a full record.
pub spec fn Record.follows(self, before: Record, rejoined: Int, promised: Int, waiting: Int) -> Bool {
  kept = before.seconds[max(before.seconds.size - 119, 0)..]
  @seconds.size == kept.size + 1
    and @seconds[..kept.size] == kept
    and @seconds[kept.size].left == rejoined - before.counted
    and @seconds[kept.size].promised == promised
    and @seconds[kept.size].waiting == waiting
    and @counted == rejoined
}

pub fn Record.caption(self) -> Text {
  left = @seconds.sum(second => second.left)
  "{left.with_commas()} left in the last {@seconds.size.with_noun("second", "seconds")}."
}
