// Who has one project, who has had it, and who else could be sent to it.
import server/backend { Staff }
import ./access
import ./account
import ./panel
import ./state { State }
import ./visits { Assignment }

pub data Visitor { name: Text, assignment: Assignment }
pub data FormerVisitor { key id: Text, name: Text, stepped_aside: Bool }
pub data Candidate { key id: Text, name: Text, unscored: Int }

pub data ProjectTeam {
  visitors: List<Visitor>,
  former: List<FormerVisitor>,
  candidates: List<Candidate>,
}

export query get(staff: Staff, db: State, id: Text) -> ProjectTeam {
  _ = access.project(db, staff, id)
  ProjectTeam {
    visitors: db.visits_to(id)
      .map(key => Visitor {
        name: account.name_of(db, key.1),
        assignment: Assignment {
          project_id: id,
          judge_id: key.1,
          is_scored: db.scorecards.has(key),
        },
      })
      .sorted_by(visitor => copy visitor.name),
    former: db.exclusions.all().under(id).to_list().map(((key, reason)) => FormerVisitor {
      id: key.1,
      name: account.name_of(db, key.1),
      stepped_aside: reason is :stepped_aside,
    }),
    candidates: candidates(staff, db, id),
  }
}

// Those with the least left to do come first. The proofs in privacy.stet can follow the store
// through a `map`, but not through a `filter` that passes it on.
fn candidates(staff: Staff, db: State, project_id: Str) -> List<Candidate> {
  panel.rows(staff, db)
    .map(judge => as_candidate(db, project_id, judge))
    .filter_map(candidate => candidate)
    .sorted_by(candidate => candidate.unscored)
}

fn as_candidate(db: State, project_id: Str, judge: panel.JudgeRow) -> Candidate? {
  if visits.obstacle(db, (project_id, judge.id)) is not none { return none }
  Candidate { id: judge.id, name: judge.name, unscored: judge.to_visit.size }
}
