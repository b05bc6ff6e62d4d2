// Helpers that set a fair up for a scene.
import calls { Seen }
import server/scenarios { TestClient }
import ../share/entries { Entry, School }
import ./fair { Status }
import ./panel
import ./people { invited }
import ./project_team
import ./projects
import ./visits

pub data TestJudge { id: Text, client: TestClient }

pub fn seated(admin: TestClient, name: Str, schools: List<School> = []) -> TestJudge {
  (client, id) = invited(name)
  admin.send(Server.panel.seat(id, schools))
  TestJudge { id, client }
}

// Adds a project, and returns its id.
pub fn listed(admin: TestClient, title: Str, school: Str = "Oak", category: Str = "") -> Text {
  admin.send(Server.projects.add(Entry { title, students: "Mia", school, category }))
}

pub fn visitors_of(admin: TestClient, project_id: Str) -> List<Text> {
  admin.send(Server.project_team.get(project_id)).visitors.map(visitor => visitor.name)
}

pub fn status_seen(admin: TestClient) -> Seen<Status> { Seen.of(admin.send(Server.fair.status())) }

// Deals the visits, and opens judging.
pub fn open_fair(admin: TestClient) {
  _ = admin.send(Server.visits.deal())
  admin.send(Server.fair.open_judging(status_seen(admin)))
}

pub fn close_fair(admin: TestClient) { admin.send(Server.fair.close_judging(status_seen(admin))) }
