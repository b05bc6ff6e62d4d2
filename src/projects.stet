// The coordinator's list of projects.
import fields
import server/backend { Staff, Tx }
import ../share/entries { Entry }
import ./access
import ./state { Project, State }

pub data ProjectRow { key id: Text, number: Int, entry: Entry }

pub ProjectRow is fields.Fields

export query list(_: Staff, db: State) -> List<ProjectRow> {
  db.projects.all()
    .to_list()
    .map(((id, project)) => ProjectRow { id, number: project.number, entry: project.entry })
}

export mutation add(_: Staff, edit db: State, edit tx: Tx, entry: Entry) -> Text {
  access.check_not_closed(db)
  id = tx.new_id()
  db.last_number += 1
  db.projects.insert(id, Project { number: db.last_number, entry })
  id
}
