// Adds many projects at once, from rows that are pasted out of a spreadsheet.
import widgets/dialog
import widgets/toasts
import ../../share/entries { Entry }
import ../../share/pasted_entries
import ../../share/schools
import ../../src/projects

data Reading { entries: List<Entry> = [], problem: Text? = none }

fn read_rows(text: Str) -> Reading {
  Reading {
    entries: pasted_entries.read(text) catch bad {
      return Reading { problem: "Line {bad.line} {bad.problem}." }
    },
  }
}

pub view PasteDialog(on.close) {
  var text = ""
  live reading = read_rows(@text)
  live count = @reading.entries.size

  fn report(added: Int) {
    repeats = if added < @count { " Left out {@count - added} already listed." } else { "" }
    toasts.show("Added {added.with_noun("project", "projects")}.{repeats}", kind: :success)
  }

  <dialog.Dialog class="wide-dialog" aria-label="Paste projects" on.close={on.close()}>
    <form
      on.submit={
        report(await Server.projects.add_all(@reading.entries))
        await on.close()
      }
    >
      <h2>"Paste projects"</h2>
      <p class="muted">
        "Copy them from a spreadsheet, with these columns: title, students, school, and category if you have one."
      </p>
      <textarea aria-label="Rows" class="pasted" rows="6" value={edit @text} autofocus></textarea>
      if @reading.problem is some(problem) { <p class="alert danger" role="alert">{problem}</p> }
      if @count > 0 { <SchoolsFound entries={@reading.entries}/> }
      <footer>
        <button type="button" on.click={on.close()}>"Cancel"</button>
        <button class="primary" disabled={@count == 0}>
          "Add {@count.with_noun("project", "projects")}"
        </button>
      </footer>
    </form>
  </dialog.Dialog>
}

// A school under two names would let its judges through to some of its projects.
view SchoolsFound(entries: List<Entry>) {
  <div class="stack picker">
    <p>"Check that each school appears just once:"</p>
    <div class="row badges">
      for school in schools.distinct(entries.map(entry => Text(entry.school))) {
        <span class="badge">{school}</span>
      }
    </div>
  </div>
}
