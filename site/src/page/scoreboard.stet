// The panel that says what each track is worth, and how the last two minutes went.
import ./history { History }
import ./worth { Worth }

pub var is_open = false

pub fn toggle() { @is_open = not @is_open }

fn dismiss() {
  @is_open = false
  Window.focus("scoreboard-button")
}

// It takes the focus so that the keys can scroll it.
pub view Scoreboard() {
  if not @is_open { return }

  <aside id="scoreboard" aria-label="Scores" tabindex="0" on.keydown.escape={dismiss()}>
    <Worth/>
    <History/>
  </aside>
}
