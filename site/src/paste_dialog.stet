// Adds many projects at once, from rows that are pasted out of a spreadsheet.
import fields
import extra/data_table
import widgets/dialog
import widgets/toasts
import ../../share/entries { Entry }
import ../../share/pasted_entries { Header, Sheet }
import ../../share/schools
import ../../src/projects

data Reading { sheet: Sheet = Sheet {}, problem: Text? = none }

fn read_rows(text: Str) -> Reading {
  Reading {
    sheet: pasted_entries.read(text) catch bad {
      return Reading { problem: "Line {bad.line} {bad.problem}." }
    },
  }
}

pub view PasteDialog(on.close) {
  var text = ""
  live reading = read_rows(@text)
  live found = @reading.sheet.entries
  live count = @found.size

  fn report(added: Int) {
    repeats = if added < @count { " Left out {@count - added} already listed." } else { "" }
    toasts.show("Added {added.with_noun("project", "projects")}.{repeats}", kind: :success)
  }

  <dialog.Dialog class="wide-dialog" aria-label="Paste projects" on.close={on.close()}>
    <form
      on.submit={
        report(await Server.projects.add_all(@found))
        await on.close()
      }
    >
      <h2>"Paste projects"</h2>
      <p class="muted">
        "Copy them from a spreadsheet, with these columns: title, students, school, and category if you have one."
      </p>
      <textarea aria-label="Rows" class="pasted" rows="6" value={edit @text} autofocus></textarea>
      if @reading.problem is some(problem) { <p class="alert danger" role="alert">{problem}</p> }
      <SkippedHeaders headers={@reading.sheet.headers}/>
      if @found.first() is some(entry) {
        <FirstProject entry={entry}/>
        <SchoolsFound entries={@found}/>
      }
      <footer>
        <button type="button" on.click={on.close()}>"Cancel"</button>
        <button class="primary" disabled={@count == 0}>
          "Add {@count.with_noun("project", "projects")}"
        </button>
      </footer>
    </form>
  </dialog.Dialog>
}

view SkippedHeaders(headers: List<Header>) {
  if headers.is_empty() { return }

  <div class="alert stack small-gap" role="status">
    for header in headers {
      <p class="skipped">"Line {header.line} is skipped as a header: {header.cells.join(" | ")}"</p>
    }
  </div>
}

data Preview { entry: Entry }

Preview is fields.Fields

view FirstProject(entry: Entry) {
  live columns = [
    data_table.column("entry.title", "Title", sortable: false, cell_class: "wrap"),
    data_table.column("entry.students", "Students", sortable: false, cell_class: "wrap"),
    data_table.column("entry.school", "School", sortable: false, cell_class: "wrap"),
    data_table.column("entry.category", "Category", sortable: false, cell_class: "wrap"),
  ]
  live table = data_table.table([Preview { entry }], _ => "first", @columns)

  <div class="stack small-gap first-project">
    <p>"Check that the first project is under the right columns:"</p>
    <data_table.Table table={@table} label="The first project" cards={false}/>
  </div>
}

// A school under two names would let its judges through to some of its projects.
view SchoolsFound(entries: List<Entry>) {
  <div class="stack small-gap">
    <p>"Check that each school appears just once:"</p>
    <div class="row badges">
      for school in schools.distinct(entries.map(entry => Text(entry.school))) {
        <span class="badge">{school}</span>
      }
    </div>
  </div>
}
