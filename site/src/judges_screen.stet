// The panel, and the volunteers who are waiting to be put on it.
import avatar { Avatar }
import icons { Icon }
import extra/data_table { DataTable }
import widgets/dialog
import widgets/menus
import ../../share/schools
import ../../src/lookalikes { Lookalike }
import ../../src/panel { JudgeRow }
import ../../src/people { Person }
import ../../src/projects
import ./away_dialog { AwayDialog }
import ./judge_forms { InviteDialog, SchoolsDialog, SeatDialog }
import ./layout { Shell }
import ./parts { Progress }
import ./wording { project_numbers, taken_back }

view JudgesScreen() at "/judges" in Shell {
  live judges = await Server.panel.list()
  live everyone = await Server.people.list()
  live known = await Server.projects.known_names()
  live alike = await Server.lookalikes.list()
  live volunteers = @everyone.filter(person => person.is_volunteer)
  live columns = [
    data_table.column("name", "Judge"),
    data_table.column("schools", "Own schools", sortable: false, cell_class: "wrap"),
    data_table.column("to_visit", "Still to visit", sortable: false, cell_class: "wrap"),
    data_table.column("scored", "Visits scored"),
    data_table.actions_column("Changes"),
  ]
  live table = data_table.table(@judges, judge => judge.id, @columns)
  var is_inviting = false
  var editing_id: Text? = none
  var leaving_id: Text? = none

  <title>"Judges"</title>
  <main class="flow">
    <header>
      <hgroup>
        <h1>"Judges"</h1>
        <p>"List every school that a judge is tied to, and they'll never get a project from it."</p>
      </hgroup>
      <button class="primary" on.click={@is_inviting = true}>
        <Icon name={icons.mail}/>"Invite a judge"
      </button>
    </header>
    <DataTable
      table={@table}
      label="Judges"
      empty="Nobody is on the panel yet. Invite your judges, or have them create accounts."
    >
      view cell(judge, field) {
        match field {
          "name" => <JudgeName judge={judge}/>
          "schools" => <OwnSchools judge={judge} entered={@known.entered_schools} alike={@alike}/>
          "to_visit" => <span class="to-visit">{project_numbers(judge.to_visit)}</span>
          "scored" => <Progress done={judge.scored} total={judge.assigned}/>
          else => <JudgeMenu
            judge={judge}
            on.edit={@editing_id = judge.id}
            on.leave={@leaving_id = judge.id}
          />
        }
      }
    </DataTable>
    if not @volunteers.is_empty() {
      <section>
        <hgroup>
          <h2>"Volunteers"</h2>
          <p>
            "They have accounts, but see no projects until you add them. Check that you know each address."
          </p>
        </hgroup>
        <ul class="list">
          for person in @volunteers { <Volunteer person={person}/> }
        </ul>
      </section>
    }
    if @is_inviting { <InviteDialog on.close={@is_inviting = false}/> }
    if @judges.first_where(it => it.id == @editing_id) is some(judge) {
      <SchoolsDialog judge={judge} on.close={@editing_id = none}/>
    }
    if @judges.first_where(it => it.id == @leaving_id) is some(judge) {
      <AwayDialog key={judge.id} judge={judge} judges={@judges} on.close={@leaving_id = none}/>
    }
  </main>
}

view JudgeName(judge: JudgeRow) {
  <div class="titled">
    <Avatar name={judge.name}/>
    <strong>{judge.name}</strong>
    if judge.is_away { <span class="badge warning">"Away"</span> }
  </div>
}

// A school that no project is from may be misspelled, and would then keep the judge from nothing.
view OwnSchools(judge: JudgeRow, entered: List<Text>, alike: List<Lookalike>) {
  <div class="row badges">
    if judge.schools.is_empty() { <span class="muted">"None"</span> }
    for i, school in judge.schools key i {
      if entered.any(other => schools.helps_to_name(school, other, judge.schools)) {
        <span class="badge">{school}</span>
      } else {
        <span class="badge warning">"{school} (matches no project)"</span>
      }
    }
    for other in alike.filter(it => it.judge_id == judge.id) key other.school {
      <span class="badge warning lookalike">"Not kept from {other.school}"</span>
    }
  </div>
}

view JudgeMenu(judge: JudgeRow, on.edit, on.leave) {
  action remove() {
    skip if running

    if await dialog.confirm(
      "Take {judge.name} off the panel?",
      detail: taken_back,
      accept: "Take them off",
    ) {
      await Server.panel.remove(judge.id)
    }
  }

  <menus.Menu class="ghost icon" aria-label="Change {judge.name}">
    view label() { <Icon name={icons.ellipsis}/> }
    <menus.MenuItem on.click={on.edit()}>"Edit their schools"</menus.MenuItem>
    if judge.is_away {
      <menus.MenuItem on.click={await Server.panel.set_away(judge.id, false)}>
        "Mark as back"
      </menus.MenuItem>
    } else {
      <menus.MenuItem on.click={on.leave()}>"Mark as away"</menus.MenuItem>
    }
    if judge.scored == 0 {
      <menus.MenuItem on.click={remove()}>"Take off the panel"</menus.MenuItem>
    }
  </menus.Menu>
}

view Volunteer(person: Person) {
  var is_seating = false

  <li>
    <div>{person.name}<small>{person.email}</small></div>
    <button aria-label="Add {person.name} to the panel" on.click={@is_seating = true}>
      "Add to the panel"
    </button>
    if @is_seating {
      <SeatDialog person={person} on.close={@is_seating = false}/>
    }
  </li>
}
