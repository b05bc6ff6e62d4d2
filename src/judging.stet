// What a judge sees and does. Nothing here takes a judge's id, since it's always the caller's.
import calls { Edit }
import server/backend { Tx, User }
import server/private_rows { Private }
import ../share/entries { Entry }
import ../share/rubric { Scorecard }
import ./access
import ./state { Project, Score, State, VisitKey }

// `time` is in minutes after midnight.
pub data MyVisit { key project_id: Text, number: Int, entry: Entry, card: Scorecard?, time: Int? }

pub type Seat = volunteer | away | seated

// A judge's visits, in the order of their projects' numbers.
pub data Round { seat: Seat, visits: List<MyVisit>, has_timetable: Bool = false }

fn MyVisit.new(db: State, user: User, project_id: Str, project: Project) -> MyVisit {
  MyVisit {
    project_id,
    number: project.number,
    entry: project.entry,
    card: access.own_scorecard(db, user, project_id),
    time: db.slots.get((project_id, user.id)).map(slot => db.timing.hours.start_of(slot)),
  }
}

export query my_round(user: User, db: State) -> Round {
  claim succeeds
    and every visit in result.visits { db.judges.has(user.id) and visit.is_for(user.id, db) }

  judge = db.judges.get(user.id) else return Round { seat: :volunteer, visits: [] }
  Round {
    seat: if judge.is_away { :away } else { :seated },
    visits: access.assigned_projects(db, user)
      .map(((id, project)) => MyVisit(db, user, id, project)),
    has_timetable: db.timing.is_made,
  }
}

export query my_visit(user: User, db: State, id: Text) -> MyVisit {
  claim succeeds == is_assigned(db, (id, user.id))
  claim if succeeds { result.project_id == id and result.is_for(user.id, db) }

  MyVisit(db, user, id, access.assigned_project(db, user.id, id))
}

// The Edit begins from none for a project that hasn't been scored yet.
export mutation score(
  user: User,
  edit db: State,
  edit tx: Tx,
  id: Text,
  change: Edit<Scorecard?>,
) -> Scorecard? {
  // The rules would all hold if no score were ever saved. So this says that a card is saved as it
  // was sent, unless it's from a stale screen.
  spec may_score = (old tx).user_id == user.id
    and is_assigned(old db, (id, user.id))
    and (old db).fair.stage == :judging
  claim every sent: Scorecard {
    if may_score
        and identical(change, Edit.of(access.own_scorecard(old db, user, id), some(sent))) {
      succeeds and access.own_scorecard(db, user, id) == sent
    }
  }

  claim if succeeds {
    db.scorecards.differs_only_at((old db).scorecards, (id, tx.user_id))
  }

  _ = access.assigned_project(db, tx.user_id, id)
  access.check_judging_is_open(db)
  card = change.over(access.own_scorecard(db, user, id))
    else fail calls.invalid("Give each part a mark.")
  db.scorecards.put((id, tx.user_id), Private(tx.user_id, Score { card }))
  card
}

// For a judge who finds that they know the students.
export mutation step_aside(edit db: State, edit tx: Tx, id: Text) {
  claim succeeds
    == (is_assigned(old db, (id, tx.user_id))
      and (old db).fair.stage != :closed
      and not (old db).scorecards.has((id, tx.user_id)))
  claim if succeeds {
    db.exclusions.has((id, tx.user_id)) and not db.visits.has((id, tx.user_id))
  }

  _ = access.assigned_project(db, tx.user_id, id)
  if db.fair.stage == :closed { fail calls.invalid("Judging is closed.") }

  key: VisitKey = (id, tx.user_id)
  if db.scorecards.has(key) {
    fail calls.invalid("You've scored this project. Ask the coordinator to strike your score out.")
  }

  db.remove_visit(key)
  db.exclusions.put(key, :stepped_aside)
}

spec fn is_assigned(db: State, key: VisitKey) -> Bool {
  db.visits.has(key) and db.projects.has(key.0)
}

spec fn MyVisit.is_for(self, judge_id: Str, db: State) -> Bool {
  db.visits.has((@project_id, judge_id))
    and db.projects.row(@project_id) == Project { number: @number, entry: @entry }
    and match db.slots.row((@project_id, judge_id)) {
      none => @time is none
      some(slot) => @time == db.timing.hours.start_of(slot)
    }
}
