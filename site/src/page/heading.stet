// The title, and the figures that say how the procession is getting on.
import ./session

pub view Heading() {
  live waiting = session.world.procession.waiting()
  live capacity = session.world.procession.capacity
  live flow = session.world.parade.flow(session.world.procession.now)

  <header>
    <hgroup>
      <h1>"Back in Proper Order"</h1>
      <p>"Whichever track they take, they leave in the order that they came."</p>
    </hgroup>
    <dl>
      <Figure
        id="rejoined"
        label="Back in order"
        amount={session.world.procession.rejoined}
        note="and none missing"
      />
      <Figure
        id="flow"
        label="Leaving a second"
        amount={@flow}
        note="the tracks could carry {session.world.procession.promised_flow()}"
      />
      <Figure
        id="waiting"
        label="In the paddock"
        amount={@waiting}
        note="with room for {@capacity.with_commas()}"
      />
    </dl>
  </header>
}

view Figure(label: Str, amount: Int, note: Str, ...div) {
  <div ...>
    <dt>{label}</dt>
    <dd class="amount">{amount.with_commas()}</dd>
    <dd>{note}</dd>
  </div>
}
