// The schools that a judge isn't kept from, but that may be their own under another name.
import text_search
import server/backend { Staff }
import ../share/entries { School }
import ../share/schools { Spelling }
import ./account
import ./state { Judge, State }

// `school` is a project's, and `own` is the one of the judge's that it's alike to.
pub data Lookalike { judge_id: Text, judge: Text, own: School, school: School }

// Those that any project is from.
export query list(_: Staff, db: State) -> List<Lookalike> {
  entered = db.projects.all().values().map(project => Spelling(project.entry.school))
  db.judges.all().to_list().flat_map(((id, judge)) => among(entered, db, id, judge))
}

// Those that the judge has a visit to, whether or not it's scored.
pub fn visited(_: Staff, db: State) -> List<Lookalike> {
  db.judges.all()
    .to_list()
    .flat_map(((id, judge)) => among(schools_visited_by(db, id), db, id, judge))
    .sorted_by(it => text_search.fold(it.judge))
}

fn schools_visited_by(db: State, judge_id: Str) -> List<Spelling> {
  db.projects.get_all(db.visits_by(judge_id).map(key => key.0))
    .map(((_, project)) => Spelling(project.entry.school))
}

fn among(entered: [Spelling], db: State, judge_id: Str, judge: Judge) -> List<Lookalike> {
  name = account.name_of(db, judge_id)
  schools.lookalikes(judge.schools, entered)
    .map(((own, school)) => Lookalike { judge_id, judge: name, own, school })
}
