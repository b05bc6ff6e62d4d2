// What the scenes share. Those for accounts are in account.tests and people.tests.
import calls { Edit, ExportCall, Seen }
import test_tabs { BrowserTab, css }
import server/scenarios { TestClient }
import ../share/entries { Entry, School }
import ../share/hours { Hours, Slot }
import ../share/rubric { Scorecard }
import ../share/settings { Minimum, Settings, VisitsEach }
import ./account { signed_in }
import ./fair { Status }
import ./judging
import ./panel
import ./people { invited }
import ./project_team
import ./projects
import ./timetable { Placement, Plan, Timetable }
import ./visits { Assignment }

// ## Judges and projects

pub data TestJudge { id: Text, client: TestClient }

pub fn seated(admin: TestClient, name: Str, schools: List<School> = []) -> TestJudge {
  (client, id) = invited(name)
  admin.send(Server.panel.seat(id, schools))
  TestJudge { id, client }
}

// Adds a project, and returns its id.
pub fn listed(admin: TestClient, title: Str, school: Str = "Oak", category: Str = "") -> Text {
  admin.send(Server.projects.add(Entry { title, students: "Mia", school, category }))
}

// The call that edits a project, from a screen that's up to date.
pub fn editing_entry(admin: TestClient, id: Str, make_edit: fn(edit Entry)) -> ExportCall<Entry> {
  saved = admin.send(Server.projects.get(id)).entry
  var entry = copy saved
  make_edit(edit entry)
  Server.projects.update(id, Edit.of(saved, entry))
}

pub fn edit_entry(admin: TestClient, id: Str, make_edit: fn(edit Entry)) {
  _ = admin.send(editing_entry(admin, id, make_edit))
}

pub fn remove_project(admin: TestClient, id: Str) {
  admin.send(Server.projects.remove(Seen.of(admin.send(Server.projects.get(id)))))
}

// ## The settings

// The call that replaces all the settings, from a screen that's up to date.
pub fn saving_settings(admin: TestClient, chosen: Settings) -> ExportCall<Settings> {
  Server.fair.save_settings(Edit.of(admin.send(Server.fair.get_settings()), chosen))
}

pub fn set_settings(admin: TestClient, chosen: Settings) {
  _ = admin.send(saving_settings(admin, chosen))
}

pub fn set_minimum(admin: TestClient, minimum: Minimum) {
  set_settings(admin, Settings { ..admin.send(Server.fair.get_settings()), minimum })
}

// ## The fair's stage

pub fn status_seen(admin: TestClient) -> Seen<Status> { Seen.of(admin.send(Server.fair.status())) }

// Opens judging, or reopens it.
pub fn open_fair(admin: TestClient) { admin.send(Server.fair.open_judging(status_seen(admin))) }

pub fn deal_and_open(admin: TestClient) {
  _ = admin.send(Server.visits.deal())
  open_fair(admin)
}

pub fn close_fair(admin: TestClient) { admin.send(Server.fair.close_judging(status_seen(admin))) }

pub fn start_new_fair(admin: TestClient) { admin.send(Server.fair.start_over(status_seen(admin))) }

// ## The timetable

pub fn plan_seen(admin: TestClient) -> Seen<Plan> {
  Seen.of(admin.send(Server.timetable.get()).plan)
}

pub fn make_timetable(admin: TestClient, from: Slot = 0) {
  admin.send(Server.timetable.make(plan_seen(admin), from))
}

pub fn set_hours(admin: TestClient, chosen: Hours) {
  _ = admin.send(Server.timetable.save_hours(Edit.of(plan_seen(admin).value.hours, chosen)))
}

// The call that puts a visit in a slot, from a screen that's up to date.
pub fn putting(admin: TestClient, project_id: Str, judge_id: Str, slot: Slot) -> ExportCall<()> {
  Timetable { plan, judges } = admin.send(Server.timetable.get())
  stops = judges.first_where(it => it.id == judge_id)?.stops else []
  was = stops.first_where(it => it.project_id == project_id)?.slot
  Server.timetable.put(Seen.of(Placement { project_id, judge_id, slot: was, plan }), slot)
}

// ## Scores

// A scorecard whose marks add up to `total`.
pub fn card_of(total: Int) -> Scorecard {
  Scorecard {
    question: total / 5,
    method: (total + 1) / 5,
    analysis: (total + 2) / 5,
    creativity: (total + 3) / 5,
    presentation: (total + 4) / 5,
  }
}

// The call that gives a project its first score.
pub fn scoring(project_id: Str, total: Int) -> ExportCall<Scorecard?> {
  Server.judging.score(project_id, Edit.of(none, some(card_of(total))))
}

pub fn TestJudge.score(self, project_id: Str, total: Int) {
  _ = @client.send(scoring(project_id, total))
}

pub fn strike_out(admin: TestClient, project_id: Str, judge_id: Str) {
  admin.send(Server.visits.take_back(Seen.of(Assignment { project_id, judge_id, is_scored: true })))
}

// ## Reading back

pub fn visitors_of(admin: TestClient, project_id: Str) -> List<Text> {
  admin.send(Server.project_team.get(project_id)).visitors.map(visitor => visitor.name)
}

// Each visit that has a time, as in "Ann 1 9:00", by judge and then project.
pub fn times(admin: TestClient) -> List<Text> {
  shown = admin.send(Server.timetable.get())
  shown.judges.flat_map(judge => judge.stops.filter_map(stop => {
    "{judge.name} {stop.number} {shown.plan.hours.time_of(try stop.slot)}"
  }))
}

// The grid's headings, and then its rows, with a bar between the cells.
pub fn grid(tab: BrowserTab) -> List<Text> {
  headings = tab.texts(css("thead th"))
  cells = headings + tab.texts(css("tbody tr > *"))
  cells.chunks(headings.size).map(row => row.join("|"))
}

// The numbers and times of a judge's visits to make, as their page shows them.
pub fn to_visit(judge: TestJudge) -> Text {
  judge.client.open_tab("/").texts(css(".waiting .table-number, .waiting .time")).join(" ")
}

// ## Fairs to start from

// Ann's one high score is all that puts the volcano ahead. Judging is still open.
pub data NarrowWin { admin: TestClient, volcano: Text, kites: Text, judges: List<TestJudge> }

pub fn NarrowWin.judged() -> NarrowWin {
  admin = signed_in("admin")
  (volcano, kites) = (listed(admin, "Volcano", "Elm"), listed(admin, "Kites", "Elm"))
  judges = ["Ann", "Bo", "Cy"].map(name => seated(admin, name))
  deal_and_open(admin)
  for i, total in [45, 30, 30] { judges[i].score(volcano, total) }
  for i, total in [30, 33, 33] { judges[i].score(kites, total) }
  NarrowWin { admin, volcano, kites, judges }
}

// Ann gives 6 more than a project is worth, Bo gives what it's worth, and Cy gives 3 less.
//
//                          Worth  Ann  Bo  Cy   Raw
//     1 Volcano  Earth      38    44   38       41
//     2 Kites    Physics    41         41  38   39.5
//     3 Slime    Physics    30    36       27   31.5
//     4 Worms    Earth      30         30  27   28.5
//     5 Magnets  Physics    44    50   due
//
// Ann shares two projects, and the others three each. Over those eight scores the judges give
// (12 - 9) / 8 = 0.375 too much on average, so that's added to each worth and taken off each lean.
pub data SmallFair { admin: TestClient, ids: List<Text>, judges: List<TestJudge> }

pub fn SmallFair.judged() -> SmallFair {
  admin = signed_in("admin")
  entered = [
    ("Volcano", "Earth"), ("Kites", "Physics"), ("Slime", "physics "), ("Worms", "Earth"),
    ("Magnets", "Physics"),
  ]
  ids = entered.map(((title, category)) => listed(admin, title, category: category))
  judges = ["ann", "bo", "cy"].map(name => seated(admin, name))
  given = [
    (0, 0, 44), (0, 1, 38), (1, 1, 41), (1, 2, 38), (2, 0, 36), (2, 2, 27), (3, 1, 30), (3, 2, 27),
    (4, 0, 50),
  ]
  for (project, judge, _) in given {
    admin.send(Server.visits.send(ids[project], judges[judge].id))
  }

  admin.send(Server.visits.send(ids[4], judges[1].id))
  open_fair(admin)
  for (project, judge, total) in given { judges[judge].score(ids[project], total) }
  SmallFair { admin, ids, judges }
}

// Ann and Bo cross over between two projects, and Cy has no visits. Judging is open.
pub data Crossover {
  admin: TestClient,
  ids: List<Text>,
  ann: TestJudge,
  bo: TestJudge,
  cy: TestJudge,
}

pub const crossed: List<Text> = ["Ann 1 9:00", "Ann 2 9:10", "Bo 1 9:10", "Bo 2 9:00"]

pub fn Crossover.arranged() -> Crossover {
  admin = signed_in("admin")
  ids = ["Volcano", "Kites"].map(title => listed(admin, title))

  // They join out of alphabetical order, so that going by id isn't going by name.
  (cy, bo, ann) = (seated(admin, "Cy"), seated(admin, "Bo"), seated(admin, "Ann"))
  make_timetable(admin)
  for (project, judge, slot) in [(0, ann.id, 0), (1, ann.id, 1), (1, bo.id, 0), (0, bo.id, 1)] {
    admin.send(Server.visits.send(ids[project], judge))
    admin.send(putting(admin, ids[project], judge, slot))
  }

  open_fair(admin)
  Crossover { admin, ids, ann, bo, cy }
}

// A fair of any size, in which no judge has a school. The judges are named "Judge00" or "Late18"
// and so on, so the panel lists them as they arrived.
pub data EvenFair { admin: TestClient, judges: List<TestJudge> = [] }

pub fn EvenFair.dealt(
  project_count: Size,
  judge_count: Size,
  visits_each: VisitsEach = 3,
) -> EvenFair {
  var day = EvenFair { admin: signed_in("admin") }
  set_settings(day.admin, Settings { visits_each })
  day.add_projects(project_count)
  day.add_judges(judge_count, called: "Judge")
  _ = day.admin.send(Server.visits.deal())
  day
}

pub fn EvenFair.timetabled(project_count: Size, judge_count: Size) -> EvenFair {
  day = EvenFair.dealt(project_count, judge_count)
  make_timetable(day.admin)
  day
}

pub fn EvenFair.add_projects(self, count: Size) {
  first = @admin.send(Server.projects.list()).size
  _ = @admin.send(Server.projects.add_all(List.filled_by(count, i => Entry {
    title: "Project {first + i}",
    students: "Mia",
    school: "Oak",
  })))
}

pub fn EvenFair.add_judges(edit self, count: Size, called: Str = "Late") {
  for _ in 0..count {
    @judges.push(seated(@admin, "{called}{@judges.size.zero_pad(2)}"))
  }
}
