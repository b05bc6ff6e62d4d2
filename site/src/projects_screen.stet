// The coordinator's list of projects.
import icons { Icon }
import extra/data_table { DataTable }
import ../../share/entries { name_key }
import ../../src/fair
import ../../src/projects { ProjectRow }
import ./layout { Shell }
import ./parts { ClosedNotice, Progress, ProjectLink }
import ./paste_dialog { PasteDialog }
import ./project_forms { NewProjectDialog }

view ProjectsScreen() at "/projects" in Shell {
  live rows = await Server.projects.list()
  live status = await Server.fair.status()
  live is_closed = @status.stage is :closed
  live columns = [
    data_table.column("entry.title", "Project", cell_class: "wrap", also_shows: [
      "number", "entry.students",
    ]),
    data_table.column("entry.school", "School", filter: true),
    data_table.column("entry.category", "Category", filter: true),
    data_table.column("scored", "Visits scored"),
  ]
  live table = data_table.table(with_categories_spelled_alike(@rows), row => row.id, @columns)
  var is_adding = false
  var is_pasting = false

  <title>"Projects"</title>
  <main class="flow">
    <header>
      <hgroup>
        <h1>"Projects"</h1>
        <p>"Judges find each project by its number, so put that on its table."</p>
      </hgroup>
      <button disabled={@is_closed} on.click={@is_pasting = true}>
        <Icon name={icons.clipboard_paste}/>"Paste a list"
      </button>
      <button class="primary" disabled={@is_closed} on.click={@is_adding = true}>
        <Icon name={icons.plus}/>"Add a project"
      </button>
    </header>
    if @is_closed { <ClosedNotice/> }
    <DataTable table={@table} label="Projects" empty="No projects are listed yet.">
      view cell(row, field) {
        match field {
          "entry.title" => <ProjectLink
            number={row.number}
            entry={row.entry}
            class="row-link"
            href="/projects/{row.id}"
          />
          "scored" => <Progress done={row.scored} total={row.assigned}/>
          else => "{@table.cell_text(row, field)}"
        }
      }
    </DataTable>
    if @is_adding { <NewProjectDialog on.close={@is_adding = false}/> }
    if @is_pasting { <PasteDialog on.close={@is_pasting = false}/> }
  </main>
}

// The table's filter goes by spelling, and would otherwise offer one category several times.
fn with_categories_spelled_alike(take rows: List<ProjectRow>) -> List<ProjectRow> {
  categories = entries.categories_of(rows.map(row => row.entry))
  spellings = Map.of(categories, name => (name_key(name), name))
  for edit row in rows {
    row.entry.category = spellings.get(name_key(row.entry.category)) else ""
  }

  rows
}
