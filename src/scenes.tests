// Helpers that set a fair up for a scene.
import calls { Edit, ExportCall, Seen }
import server/scenarios { TestClient }
import ../share/entries { Entry, School }
import ../share/hours { Hours, Slot }
import ../share/rubric { Scorecard }
import ./account { signed_in }
import ./fair { Status }
import ./judging
import ./panel
import ./people { invited }
import ./project_team
import ./projects
import ./timetable { Placement, Plan, Timetable }
import ./visits { Assignment }

pub data TestJudge { id: Text, client: TestClient }

pub fn seated(admin: TestClient, name: Str, schools: List<School> = []) -> TestJudge {
  (client, id) = invited(name)
  admin.send(Server.panel.seat(id, schools))
  TestJudge { id, client }
}

// Adds a project, and returns its id.
pub fn listed(admin: TestClient, title: Str, school: Str = "Oak", category: Str = "") -> Text {
  admin.send(Server.projects.add(Entry { title, students: "Mia", school, category }))
}

pub fn visitors_of(admin: TestClient, project_id: Str) -> List<Text> {
  admin.send(Server.project_team.get(project_id)).visitors.map(visitor => visitor.name)
}

pub fn status_seen(admin: TestClient) -> Seen<Status> { Seen.of(admin.send(Server.fair.status())) }

// Deals the visits, and opens judging.
pub fn open_fair(admin: TestClient) {
  _ = admin.send(Server.visits.deal())
  admin.send(Server.fair.open_judging(status_seen(admin)))
}

pub fn close_fair(admin: TestClient) { admin.send(Server.fair.close_judging(status_seen(admin))) }

pub fn reopen_fair(admin: TestClient) { admin.send(Server.fair.open_judging(status_seen(admin))) }

pub fn start_new_fair(admin: TestClient) { admin.send(Server.fair.start_over(status_seen(admin))) }

pub fn strike_out(admin: TestClient, project_id: Str, judge_id: Str) {
  admin.send(Server.visits.take_back(Seen.of(Assignment { project_id, judge_id, is_scored: true })))
}

pub fn plan_seen(admin: TestClient) -> Seen<Plan> {
  Seen.of(admin.send(Server.timetable.get()).plan)
}

pub fn make_timetable(admin: TestClient, from: Slot = 0) {
  admin.send(Server.timetable.make(plan_seen(admin), from))
}

pub fn set_hours(admin: TestClient, chosen: Hours) {
  _ = admin.send(Server.timetable.save_hours(Edit.of(plan_seen(admin).value.hours, chosen)))
}

// The call that puts a visit in a slot, from a screen that's up to date.
pub fn putting(admin: TestClient, project_id: Str, judge_id: Str, slot: Slot) -> ExportCall<()> {
  Timetable { plan, judges } = admin.send(Server.timetable.get())
  stops = judges.first_where(it => it.id == judge_id)?.stops else []
  was = stops.first_where(it => it.project_id == project_id)?.slot
  Server.timetable.put(Seen.of(Placement { project_id, judge_id, slot: was, plan }), slot)
}

// Each visit that has a time, as in "Ann 1 9:00", by judge and then project.
pub fn times(admin: TestClient) -> List<Text> {
  shown = admin.send(Server.timetable.get())
  shown.judges.flat_map(judge => judge.stops.filter_map(stop => {
    "{judge.name} {stop.number} {shown.plan.hours.time_of(try stop.slot)}"
  }))
}

// A scorecard whose marks add up to `total`.
pub fn card_of(total: Int) -> Scorecard {
  Scorecard {
    question: total / 5,
    method: (total + 1) / 5,
    analysis: (total + 2) / 5,
    creativity: (total + 3) / 5,
    presentation: (total + 4) / 5,
  }
}

// The call that gives a project its first score.
pub fn scoring(project_id: Str, total: Int) -> ExportCall<Scorecard?> {
  Server.judging.score(project_id, Edit.of(none, some(card_of(total))))
}

pub fn TestJudge.score(self, project_id: Str, total: Int) {
  _ = @client.send(scoring(project_id, total))
}

// Ann's one high score is all that puts the volcano ahead. Judging is still open.
pub data NarrowWin { admin: TestClient, volcano: Text, kites: Text, judges: List<TestJudge> }

pub fn NarrowWin.judged() -> NarrowWin {
  admin = signed_in("admin")
  (volcano, kites) = (listed(admin, "Volcano", "Elm"), listed(admin, "Kites", "Elm"))
  judges = ["Ann", "Bo", "Cy"].map(name => seated(admin, name))
  open_fair(admin)
  for i, total in [45, 30, 30] { judges[i].score(volcano, total) }
  for i, total in [30, 33, 33] { judges[i].score(kites, total) }
  NarrowWin { admin, volcano, kites, judges }
}
