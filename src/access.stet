// Who may see and do what. Queries and mutations get their rows from these functions, and don't
// test the caller themselves. Only a coordinator can call an export that takes a `Staff`.
import calls
import server/backend { Staff }
import ./state { Judge, Project, State }

pub fn check_not_closed(db: State) {
  if db.fair.stage == :closed {
    fail calls.invalid("Judging is closed. Reopen it before you change anything.")
  }
}

pub fn judge(db: State, _: Staff, id: Str) -> Judge {
  db.judges.get(id) else fail calls.not_found("That judge is no longer on the panel.")
}

pub fn project(db: State, _: Staff, id: Str) -> Project {
  db.projects.get(id) else fail calls.not_found("That project has been removed.")
}
