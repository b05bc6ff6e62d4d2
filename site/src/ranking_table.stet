// The adjusted and raw rankings, side by side.
import icons { Icon }
import extra/data_table
import ../../src/ranking { Placing, Standing }
import ./parts { ProjectLink }
import ./wording { closeness, ordinal }

pub view RankingTable(ranked: List<Standing>) {
  live columns = [
    data_table.column("project.entry.title", "Project", cell_class: "wrap", also_shows: [
      "project.number", "project.entry.students",
    ]),
    data_table.column("adjusted.place", "Place", width: 210, searchable: false),
    data_table.column("project.adjusted", "Adjusted", width: 105, searchable: false),
    data_table.column("raw.place", "Raw place", width: 135, searchable: false),
    data_table.column("project.raw", "Raw", width: 85, searchable: false),
    data_table.column("move", "Change", width: 120, has_data: false),
    data_table.column("project.scores", "Visits", width: 75, searchable: false),
  ]
  live table = data_table.table(
    ranked,
    standing => standing.project.id,
    @columns,
    default_sort: "adjusted.place",
    is_paged: false,
  )

  <div class="screen-only"><data_table.Search table={@table}/></div>
  <data_table.Table table={@table} label="Rankings" class="rankings">
    view cell(standing, field) {
      project = standing.project
      match field {
        "project.entry.title" => <ProjectLink
          number={project.number}
          entry={project.entry}
          class="row-link"
          href="/results/{project.id}"
        />
        "adjusted.place" => <Place placing={standing.adjusted} is_main={true}/>
        "project.adjusted" => <b>"{project.adjusted}"</b>
        "raw.place" => <Place placing={standing.raw} is_main={false}/>
        "project.raw" => "{project.raw}"
        "move" => <Change places={standing.raw.place - standing.adjusted.place}/>
        else => "{project.scores}"
      }
    }
  </data_table.Table>
}

view Place(placing: Placing, is_main: Bool) {
  <span class="placing">
    if placing.close_call is some(call) {
      if is_main {
        <span class="badge warning">{closeness(call)}</span>
      } else {
        <span class="badge" title={closeness(call)}>"Close"</span>
      }
      " "
    }
    <span class="place" class.main={is_main}>{ordinal(placing.place)}</span>
  </span>
}

view Change(places: Int) {
  if places > 0 {
    <span class="change success"><Icon name={icons.arrow_up}/>"Up {places}"</span>
  } else if places < 0 {
    <span class="change danger"><Icon name={icons.arrow_down}/>"Down {-places}"</span>
  } else {
    <span class="change muted"><Icon name={icons.minus}/>"Same"</span>
  }
}
