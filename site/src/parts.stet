// Small views that several screens draw.
import icons { Icon }
import ../../share/entries { Entry }

pub view Progress(done: Int, total: Int) {
  if total == 0 {
    <span class="tally muted">"No visits"</span>
  } else {
    <span class="tally">
      <progress max={total} value={done} aria-hidden="true"></progress>"{done} of {total}"
    </span>
  }
}

pub view DialogButtons(accept: Str, on.cancel) {
  <footer>
    <button type="button" on.click={on.cancel()}>"Cancel"</button>
    <button class="primary">{accept}</button>
  </footer>
}

pub view BackLink(label: Str, ...a) {
  <a class="back-link" ...><Icon name={icons.arrow_left}/>{label}</a>
}

pub view ProjectHeading(number: Int, entry: Entry) {
  <div class="titled project-heading">
    <span class="table-number">"{number}"</span>
    <hgroup><h1>{entry.title}</h1><p>{byline(entry)}</p></hgroup>
  </div>
}

fn byline(entry: Entry) -> Text {
  who = "{entry.students} · {entry.school}"
  if entry.category.is_empty() { who } else { "{who} · {entry.category}" }
}

pub view ClosedNotice() {
  <p class="alert">"Judging is closed. To change anything here, reopen it from the overview."</p>
}

pub view ProjectLink(number: Int, entry: Entry, children: view(), ...a) {
  <div class="titled">
    <span class="table-number">"{number}"</span>
    <div><a ...><strong>{entry.title}</strong></a><small>{entry.students}</small>children()</div>
  </div>
}
