// The chart of the last two minutes. The newest second is at the right, and those that wait have a
// scale of their own.
import ../rules/record { seconds_kept }
import ./session

pub view History() {
  live record = session.world.record
  live left = @record.seconds.map(second => second.left)
  live promised = @record.seconds.map(second => second.promised)
  live waiting = @record.seconds.map(second => second.waiting)
  live top_flow = scale_for(@left + @promised, 100)
  live top_waiting = scale_for(@waiting, 1000)

  <section aria-labelledby="history-title">
    <div class="titles">
      <h2 id="history-title">"The last two minutes"</h2>
      <div class="key">
        <span class="left">"Left"</span>
        <span class="promised">"Promised"</span>
        <span class="waiting">"Waiting"</span>
      </div>
    </div>
    <p class="total">{@record.caption()}</p>
    <div class="plot">
      <div class="axis left"><span>"{@top_flow}/s"</span><span>"0"</span></div>
      <svg
        viewBox="0 0 {seconds_kept} 100"
        preserveAspectRatio="none"
        role="img"
        aria-label="From {range_of(@left)} left in a second, {range_of(@promised)} were promised, and {range_of(@waiting)} were waiting."
      >
        <linearGradient id="left-glow" x2="0" y2="1">
          <stop offset="0" stop-opacity="0.9"/>
          <stop offset="1" stop-opacity="0.15"/>
        </linearGradient>
        <path class="rule" d="M0 0H{seconds_kept}M0 50H{seconds_kept}M{seconds_kept / 2} 0V100"/>
        <path class="waiting area" d={area(@waiting, @top_waiting)}/>
        <path class="left area" d={area(@left, @top_flow)}/>
        <path class="left line" d={steps(@left, @top_flow)}/>
        <path class="waiting line" d={steps(@waiting, @top_waiting)}/>
        <path class="promised line" d={steps(@promised, @top_flow)}/>
      </svg>
      <div class="axis waiting"><span>{@top_waiting.with_commas()}</span><span>"0"</span></div>
      <div class="times"><span>"2 min ago"</span><span>"1 min ago"</span><span>"now"</span></div>
    </div>
  </section>
}

// The least round number that has room for all the amounts.
fn scale_for(amounts: [Int], round: Int) -> Int {
  max((amounts.max() else 0).ceil_div(round), 1) * round
}

expect [0, 300, 301].map(amount => scale_for([amount], 100)) == [100, 300, 400]

fn range_of(amounts: [Int]) -> Text {
  "{(amounts.min() else 0).with_commas()} to {(amounts.max() else 0).with_commas()}"
}

// A path that has a level step for each second.
fn steps(amounts: [Int], top: Int) -> Text {
  var path = "M{seconds_kept - amounts.size} "
  for i, amount in amounts {
    if i > 0 { path.add("V") }
    path.add("{(100.0 - F64(amount) * 100.0 / F64(top)).to_fixed(1)}h1")
  }

  path
}

expect steps([0, 150, 300], 300) == "M117 100.0h1V50.0h1V0.0h1"

fn area(amounts: [Int], top: Int) -> Text {
  "{steps(amounts, top)}V100H{seconds_kept - amounts.size}Z"
}
