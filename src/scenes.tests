// Helpers that set a fair up for a scene.
import calls { Edit, ExportCall, Seen }
import server/scenarios { TestClient }
import ../share/entries { Entry, School }
import ../share/rubric { Scorecard }
import ./fair { Status }
import ./judging
import ./panel
import ./people { invited }
import ./project_team
import ./projects
import ./visits

pub data TestJudge { id: Text, client: TestClient }

pub fn seated(admin: TestClient, name: Str, schools: List<School> = []) -> TestJudge {
  (client, id) = invited(name)
  admin.send(Server.panel.seat(id, schools))
  TestJudge { id, client }
}

// Adds a project, and returns its id.
pub fn listed(admin: TestClient, title: Str, school: Str = "Oak", category: Str = "") -> Text {
  admin.send(Server.projects.add(Entry { title, students: "Mia", school, category }))
}

pub fn visitors_of(admin: TestClient, project_id: Str) -> List<Text> {
  admin.send(Server.project_team.get(project_id)).visitors.map(visitor => visitor.name)
}

pub fn status_seen(admin: TestClient) -> Seen<Status> { Seen.of(admin.send(Server.fair.status())) }

// Deals the visits, and opens judging.
pub fn open_fair(admin: TestClient) {
  _ = admin.send(Server.visits.deal())
  admin.send(Server.fair.open_judging(status_seen(admin)))
}

pub fn close_fair(admin: TestClient) { admin.send(Server.fair.close_judging(status_seen(admin))) }

// A scorecard whose marks add up to `total`.
pub fn card_of(total: Int) -> Scorecard {
  Scorecard {
    question: total / 5,
    method: (total + 1) / 5,
    analysis: (total + 2) / 5,
    creativity: (total + 3) / 5,
    presentation: (total + 4) / 5,
  }
}

// The call that gives a project its first score.
pub fn scoring(project_id: Str, total: Int) -> ExportCall<Scorecard?> {
  Server.judging.score(project_id, Edit.of(none, some(card_of(total))))
}

pub fn TestJudge.score(self, project_id: Str, total: Int) {
  _ = @client.send(scoring(project_id, total))
}
