// The adjusted and raw rankings, side by side.
import icons { Icon }
import extra/data_table
import ../../src/ranking { Placing, Standing }
import ./parts { ProjectLink }
import ./wording { closeness, ordinal }

pub view RankingTable(ranked: List<Standing>) {
  live columns = [
    data_table.column("project.entry.title", "Project", cell_class: "wrap", also_shows: [
      "project.number", "project.entry.students",
    ]),
    data_table.column("adjusted.place", "Place", width: 85, searchable: false),
    data_table.column("project.adjusted", "Adjusted", width: 95, searchable: false),
    data_table.column("raw.place", "Raw place", width: 125, searchable: false),
    data_table.column("project.raw", "Raw", width: 75, searchable: false),
    data_table.column("move", "Change", width: 110, numeric: true, has_data: false),
  ]
  live table = data_table.table(
    ranked,
    standing => standing.project.id,
    @columns,
    default_sort: "adjusted.place",
    is_paged: false,
  )

  <div class="screen-only"><data_table.Search table={@table}/></div>
  <data_table.Table table={@table} label="Rankings" class="rankings">
    view cell(standing, field) {
      project = standing.project
      match field {
        "project.entry.title" => <ProjectLink
          number={project.number}
          entry={project.entry}
          class="row-link"
          href="/results/{project.id}"
        >
          if standing.adjusted.close_call is some(call) {
            <span class="badge warning">"Close: {closeness(call)}"</span>
          }
        </ProjectLink>
        "adjusted.place" => <b>{ordinal(standing.adjusted.place)}</b>
        "project.adjusted" => <b>"{project.adjusted}"</b>
        "raw.place" => <RawPlace placing={standing.raw}/>
        "project.raw" => "{project.raw}"
        else => <Change places={standing.raw.place - standing.adjusted.place}/>
      }
    }
  </data_table.Table>
}

view RawPlace(placing: Placing) {
  if placing.close_call is some(call) {
    <span class="badge" title={closeness(call)}>"Close"</span>" "
  }
  <span class="place">{ordinal(placing.place)}</span>
}

view Change(places: Int) {
  if places > 0 {
    <span class="change success"><Icon name={icons.arrow_up}/>"Up {places}"</span>
  } else if places < 0 {
    <span class="change danger"><Icon name={icons.arrow_down}/>"Down {-places}"</span>
  } else {
    <span class="change muted"><Icon name={icons.minus}/>"Same"</span>
  }
}
