// The chart of what each track adds, and the rehearsals behind it.
import worker
import ../rules/gate { Track, ticks_per_second }
import ../rules/scores { Row, Scores }
import ./session

live lineup = session.world.lineup()
var latest: Scores? = none

// A worker rehearses, so that the fair doesn't stutter. The wait saves starting one for each frame
// of a drag.
task rehearse {
  restart on @lineup

  await sleep(150ms)
  wanted = @lineup

  // If the worker's script can't be loaded, a moment's stutter is better than no scores.
  @latest = await worker.run(() => Scores(wanted)) else Scores(wanted)
}

pub view Worth() {
  live headline = @latest?.headline_for(@lineup)
  live rows = @latest?.rows else []
  live longest = @rows.map(row => max(row.promised, max(row.delivered, row.taking_turns))).max()

  <section aria-labelledby="worth-title">
    <h2 id="worth-title">"What each track adds"</h2>
    <p class="headline" role="status">{@headline else "Rehearsing…"}</p>
    if @longest is some(longest) {
      <div class="legend" aria-hidden="true">
        <span>"Track"</span>
        <span class="promised">"Promised"</span>
        <span class="delivered">"Delivered"</span>
        <span class="turns">"Taking turns"</span>
      </div>
      <ol aria-busy={@headline is none}>
        for row in @rows { <TrackRow row={row} longest={longest}/> }
      </ol>
      <p class="footnote">"Each row is its own track together with all those above it."</p>
    }
  </section>
}

view TrackRow(row: Row, longest: Int) {
  <li class={row.track.pace.name}>
    <span class="course">
      <span class="sr-only">"Track "</span>
      <span class="numeral">"{row.id + 1}"</span>
      <b>{row.track.pace.label}</b>
      <span>{running_time(row.track)}</span>
    </span>
    <Figure class="promised" label="Promised" amount={row.promised}></Figure>
    <Figure class="delivered" label="Delivered" amount={row.delivered}>
      <span class="gain" class.no-gain={row.gain <= 0}>{signed(row.gain)}</span>
      if not row.is_chosen { <em>"never chosen"</em> }
    </Figure>
    <Figure class="turns" label="Taking turns" amount={row.taking_turns}></Figure>
    <div class="bars" aria-hidden="true">
      <i class="promised" style.width="{percent(row.promised, longest)}%"></i>
      <i class="delivered" style.width="{percent(row.delivered, longest)}%"></i>
      <i class="turns" style.width="{percent(row.taking_turns, longest)}%"></i>
    </div>
  </li>
}

view Figure(label: Str, amount: Int, children: view() = view() {}, ...span) {
  <span ...><span class="sr-only">"{label} "</span><b class="amount">"{amount}"</b>children()</span>
}

fn percent(amount: Int, whole: Int) -> F64 { F64(amount) * 100.0 / F64(whole) }

fn signed(gain: Int) -> Text {
  if gain < 0 { "−{-gain}" } else { "+{gain}" }
}

expect [16, 0, -2].map(signed) == ["+16", "+0", "−2"]

fn running_time(track: Track) -> Text {
  tenths = (track.running_ticks() * 10 + ticks_per_second / 2) / ticks_per_second
  "{tenths / 10}.{tenths % 10}s"
}
