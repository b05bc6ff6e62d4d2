// The fair as dealing and evening out see it, with the ids that its numbers stand for.
import ./moves { Move }
import ./state { State, Visit, VisitKey }
import ./swaps { Team }
import ./visits

pub type Hall {
  project_ids: List<Text>,
  pub readonly judge_ids: List<Text>,
  pub readonly teams: List<Team>,
}

pub fn Hall.new(db: State) -> Hall {
  claim result.describes(db) and moves.has_no_repeats(result.teams)

  (project_ids, judge_ids) = (db.projects.all().keys(), db.judges.all().keys())
  teams = project_ids.map(id => team_of(db, id, judge_ids))
  Hall { project_ids, judge_ids, teams }
}

pub fn Hall.key(self, project: Int, judge: Int) -> VisitKey {
  (@project_ids[project], @judge_ids[judge])
}

fn team_of(db: State, project_id: Str, judge_ids: [Text]) -> Team {
  claim result.judges.all_distinct(it => it)
  claim is_team_of(result, db, project_id, judge_ids)

  // The proofs in privacy.stet can follow the store through a `map`, but not through a loop.
  ties = judge_ids.map(judge_id => Tie(db, (project_id, judge_id)))
  Team {
    judges: judges_with(ties, tie => tie.visit is not none),
    movable: judges_with(ties, tie => tie.is_movable),
    eligible: judges_with(ties, tie => tie.is_eligible),
    marked_late: judges_with(ties, tie => tie.visit is some(:late)),
  }
}

fn judges_with(ties: [Tie], is_wanted: fn(Tie) -> Bool) -> List<Int> {
  List.filled_by(ties.size, judge => Int(judge)).filter(judge => is_wanted(ties[judge]))
}

// What one judge has to do with one project.
type Tie { visit: Visit?, is_movable: Bool, is_eligible: Bool }

fn Tie.new(db: State, key: VisitKey) -> Tie {
  visit = db.visits.get(key)
  Tie {
    visit,
    is_movable: visit is some(:dealt | :late) and not db.scorecards.has(key),
    is_eligible: visits.obstacle(db, key) is none,
  }
}

// ## What a hall has to do with the saved rows

pub spec fn Hall.describes(self, db: State) -> Bool {
  @project_ids.all_distinct(id => id)
    and @judge_ids.all_distinct(id => id)
    and @teams.size == @project_ids.size
    and every project, id in @project_ids { is_team_of(@teams[project], db, id, @judge_ids) }
}

spec fn is_team_of(team: Team, db: State, project_id: Str, judge_ids: [Text]) -> Bool {
  (every judge in team.judges { 0 <= judge < judge_ids.size })
    and every judge, judge_id in judge_ids {
      key: VisitKey = (project_id, judge_id)
      match db.visits.row(key) {
        none => not team.judges.has(judge)
        some(visit) if visit is :picked or db.scorecards.has(key) => team.is_fixed(judge)
        some(_) => team.judges.has(judge)
      }
    }
}

// Whether each of these moves has given its judge the visit, and no other visit has changed.
pub spec fn Hall.has_made(self, made: [Move], before: State, after: State) -> Bool {
  (every move in made {
    @has(move.project, move.to) and after.visits.has(@key(move.project, move.to))
  })
    and every key: VisitKey {
      if before.visits.has(key) {
        after.visits.row(key) == before.visits.row(key)
          or any move in made { @is_key(key, move.project, move.from) }
      } else {
        not after.visits.has(key) or any move in made { @is_key(key, move.project, move.to) }
      }
    }
}

spec fn Hall.has(self, project: Int, judge: Int) -> Bool {
  0 <= project < @project_ids.size and 0 <= judge < @judge_ids.size
}

spec fn Hall.is_key(self, key: VisitKey, project: Int, judge: Int) -> Bool {
  @has(project, judge) and key.0 == @project_ids[project] and key.1 == @judge_ids[judge]
}

pub proof fn saved_moves_are_harmless(hall: Hall, made: [Move], before: State, after: State) {
  require hall.describes(before),
    moves.are_harmless(made, hall.teams),
    hall.has_made(made, before, after)
  claim visits.keeps_fixed_visits(before, after)
  claim visits.separates_nobody(before, after)

  prove every group: List<Text> {
    if visits.is_cut_off(group, after, after) {
      visits.is_cut_off(group, before, before) and visits.is_cut_off(group, before, after)
    }
  } by {
    no_move_crosses(group, hall, made, before, after)
  }
}

spec fn Hall.stays_on_its_side(self, move: Move, group: [Text]) -> Bool {
  @has(move.project, move.from)
    and @has(move.project, move.to)
    and group.has(@judge_ids[move.from]) == group.has(@judge_ids[move.to])
}

proof fn no_move_crosses(group: [Text], hall: Hall, made: [Move], before: State, after: State) {
  require hall.describes(before),
    moves.are_harmless(made, hall.teams),
    hall.has_made(made, before, after)
  require visits.is_cut_off(group, after, after)
  claim every move in made { hall.stays_on_its_side(move, group) }

  // The plan's promise is about numbered judges, so this is the same group by their numbers.
  numbered = range_list(0, hall.judge_ids.size).filter(judge => group.has(hall.judge_ids[judge]))
  prove every judge, id in hall.judge_ids { numbered.has(judge) == group.has(id) }
  prove every project in 0..hall.teams.size {
    every judge: Int {
      if moves.has_after(made, hall.teams, project, judge) {
        hall.has(project, judge) and after.visits.has(hall.key(project, judge))
      }
    }
  }

  prove moves.is_cut_off_after(made, hall.teams, numbered)
}
