// Small views that several screens draw.

pub view Progress(done: Int, total: Int) {
  if total == 0 {
    <span class="tally muted">"No visits"</span>
  } else {
    <span class="tally">
      <progress max={total} value={done} aria-hidden="true"></progress>"{done} of {total}"
    </span>
  }
}

pub view DialogButtons(accept: Str, on.cancel) {
  <footer>
    <button type="button" on.click={on.cancel()}>"Cancel"</button>
    <button class="primary">{accept}</button>
  </footer>
}
