// Who may see and do what. Queries and mutations get their rows from these functions, and don't
// test the caller themselves. Only a coordinator can call an export that takes a `Staff`.
import calls
import server/backend { Staff, User }
import server/private_rows
import ../share/rubric { Scorecard }
import ./state { Judge, Project, State, VisitKey }

// ## Judges

pub fn assigned_projects(db: State, user: User) -> List<(Text, Project)> {
  db.projects.get_all(db.visits_by(user.id).map(key => key.0))
}

// The answer is the same whether or not the project exists.
pub fn assigned_project(db: State, judge_id: Str, id: Str) -> Project {
  claim if succeeds { db.visits.has((id, judge_id)) }

  if db.visits.has((id, judge_id)) and db.projects.get(id) is some(found) { return found }
  fail calls.not_found("That project isn't on your list.")
}

pub fn own_scorecard(db: State, user: User, project_id: Str) -> Scorecard? {
  claim if result is not none { db.scorecards.get((project_id, user.id))?.owner == user.id }

  stored = try db.scorecards.get((project_id, user.id))
  stored.read(private_rows.read_as(user.id))?.card
}

pub fn check_judging_is_open(db: State) {
  match db.fair.stage {
    :setup => fail calls.invalid("Judging hasn't opened yet.")
    :judging => {}
    :closed => fail calls.invalid("Judging is closed, so that wasn't saved. Tell the coordinator.")
  }
}

// ## Coordinators

// No coordinator is ever put on the panel, but a judge's privacy doesn't rest on that.
pub fn may_see_scores(db: State, staff: Staff) -> Bool {
  db.fair.stage == :closed and not db.judges.has(staff.id)
}

// This is the only way to read a scorecard that isn't the caller's own.
pub fn closed_scorecard(db: State, staff: Staff, key: VisitKey) -> Scorecard? {
  claim if result is not none { db.fair.stage == :closed and not db.judges.has(staff.id) }

  if not may_see_scores(db, staff) { return none }
  stored = try db.scorecards.get(key)
  stored.read(private_rows.read_as(stored.owner))?.card
}

pub fn check_not_closed(db: State) {
  if db.fair.stage == :closed {
    fail calls.invalid("Judging is closed. Reopen it before you change anything.")
  }
}

pub fn judge(db: State, _: Staff, id: Str) -> Judge {
  db.judges.get(id) else fail calls.not_found("That judge is no longer on the panel.")
}

pub fn project(db: State, _: Staff, id: Str) -> Project {
  db.projects.get(id) else fail calls.not_found("That project has been removed.")
}
