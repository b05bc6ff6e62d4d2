// Helpers that set a fair up for a scene.
import server/scenarios { TestClient }
import ../share/entries { Entry, School }
import ./panel
import ./people { invited }
import ./project_team
import ./projects

pub data TestJudge { id: Text, client: TestClient }

pub fn seated(admin: TestClient, name: Str, schools: List<School> = []) -> TestJudge {
  (client, id) = invited(name)
  admin.send(Server.panel.seat(id, schools))
  TestJudge { id, client }
}

// Adds a project, and returns its id.
pub fn listed(admin: TestClient, title: Str, school: Str = "Oak", category: Str = "") -> Text {
  admin.send(Server.projects.add(Entry { title, students: "Mia", school, category }))
}

pub fn visitors_of(admin: TestClient, project_id: Str) -> List<Text> {
  admin.send(Server.project_team.get(project_id)).visitors.map(visitor => visitor.name)
}
