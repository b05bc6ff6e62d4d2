// How the coordinator assigns visits: by a deal, or one at a time.
import calls { Seen }
import server/backend { Staff }
import ../share/schools
import ./access
import ./dealer { Hindrance }
import ./state { State, Visit, VisitKey }
import ./swaps { Team }

// Returns why this visit can't be assigned, or none if it can.
pub fn obstacle(db: State, key: VisitKey) -> Str? {
  // The rules would all hold if every visit were refused, so this says exactly when one is allowed.
  claim (result is none)
    == (db.projects.get(key.0) is some(project)
      and db.judges.get(key.1) is some(sent)
      and not sent.is_away
      and every own in sent.schools { schools.key(own) != schools.key(project.entry.school) }
      and not db.visits.has(key)
      and not db.exclusions.has(key))

  if not db.projects.has(key.0) { return "That project has been removed." }
  judge = db.judges.get(key.1) else return "That judge is no longer on the panel."
  if db.visits.has(key) { return "That judge already has this project." }
  if db.exclusions.has(key) {
    return "That judge has had this project, and can't have it again."
  }

  if not db.is_impartial(key) { return "This project is from that judge's own school." }
  if judge.is_away { return "That judge is away." }
  none
}

fn add(edit db: State, key: VisitKey, visit: Visit) {
  if obstacle(db, key) is some(reason) { fail calls.invalid(reason) }
  db.visits.insert(key, visit)
}

export mutation send(_: Staff, edit db: State, project_id: Text, judge_id: Text) {
  access.check_not_closed(db)
  add(edit db, (project_id, judge_id), :picked)
}

// A visit as the coordinator saw it, so that they can't strike out a score that they didn't know
// of.
pub data Assignment { project_id: Text, judge_id: Text, is_scored: Bool }

export mutation take_back(_: Staff, edit db: State, seen: Seen<Assignment>) {
  access.check_not_closed(db)
  key: VisitKey = (seen.value.project_id, seen.value.judge_id)
  if not db.visits.has(key) { return }

  is_scored = db.scorecards.has(key)
  seen.check_unchanged(
    Assignment { ..seen.value, is_scored },
    message: "That visit has just been scored.",
  )
  db.visits.remove(key)
  if is_scored {
    db.scorecards.remove(key)
    db.exclusions.put(key, :struck_out)
  }
}

// Gives more judges to each project that's short of them, and returns how many visits it added.
export mutation deal(_: Staff, edit db: State) -> Int {
  access.check_not_closed(db)
  hall = Hall(db)
  additions = dealer.top_up(hall.teams, hall.judge_ids.size, db.fair.settings.visits_each)
  for addition in additions {
    add(edit db, hall.key(addition.project, addition.judge), :dealt)
  }

  additions.size
}

// Returns how many visits were moved.
export mutation even_out(_: Staff, edit db: State) -> Int {
  access.check_not_closed(db)
  hall = Hall(db)
  moves = dealer.even_out(hall.teams, hall.judge_ids.size)
  for move in moves {
    given_up = hall.key(move.project, move.from)
    if db.scorecards.has(given_up) { panic("a scored visit isn't movable") }
    db.visits.remove(given_up)
    add(edit db, hall.key(move.project, move.to), if move.is_to_latecomer { :late } else { :dealt })
  }

  moves.size
}

// Why evening out would move nothing, or none if it would move something.
export query hindrance(_: Staff, db: State) -> Hindrance? {
  hall = Hall(db)
  dealer.hindrance(hall.teams, hall.judge_ids.size)
}

// The fair as the dealer sees it, with the ids that its numbers stand for.
type Hall { project_ids: List<Text>, judge_ids: List<Text>, teams: List<Team> }

fn Hall.new(db: State) -> Hall {
  (project_ids, judge_ids) = (db.projects.all().keys(), db.judges.all().keys())
  teams = project_ids.map(id => team_of(db, id, judge_ids))
  Hall { project_ids, judge_ids, teams }
}

fn Hall.key(self, project: Int, judge: Int) -> VisitKey {
  (@project_ids[project], @judge_ids[judge])
}

fn team_of(db: State, project_id: Str, judge_ids: [Text]) -> Team {
  claim result.judges.all_distinct(it => it)

  var team = Team { eligible: [] }
  for judge, judge_id in judge_ids {
    invariant team.judges.all_distinct(it => it) and every it in team.judges { 0 <= it < judge }

    key: VisitKey = (project_id, judge_id)
    if db.visits.get(key) is some(visit) {
      team.judges.push(judge)
      if visit is not :picked and not db.scorecards.has(key) { team.movable.push(judge) }
      if visit is :late { team.latecomers.push(judge) }
    }

    if obstacle(db, key) is none { team.eligible.push(judge) }
  }

  team
}
