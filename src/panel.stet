// The panel of judges, which the coordinator chooses.
import calls { Edit }
import fields
import text_search
import server/backend { After, Staff, Tx }
import ../share/entries { School }
import ./access
import ./account { UserName }
import ./account_mail
import ./people
import ./roles
import ./state { Judge, State }
import ./take_back

pub data JudgeRow {
  key id: Text,
  name: Text,
  schools: List<School>,
  is_away: Bool,
  assigned: Int,
  scored: Int,
  to_visit: List<Int>,  // the numbers of the projects that they haven't scored
}

pub JudgeRow is fields.Fields

export query list(staff: Staff, db: State) -> List<JudgeRow> { rows(staff, db) }

pub fn rows(_: Staff, db: State) -> List<JudgeRow> {
  db.judges.all()
    .to_list()
    .map(((id, judge)) => JudgeRow(db, id, judge))
    .sorted_by(judge => text_search.fold(judge.name))
}

fn JudgeRow.new(db: State, id: Str, judge: Judge) -> JudgeRow {
  visits = db.visits_by(id)
  JudgeRow {
    id,
    name: account.name_of(db, id),
    schools: judge.schools,
    is_away: judge.is_away,
    assigned: visits.size,
    scored: db.count_scored(visits),
    // The proofs in privacy.stet can't follow `listed_project` here.
    to_visit: db.unscored(visits).filter_map(key => db.projects.get(key.0)?.number),
  }
}

// Puts someone who already has an account on the panel.
export mutation seat(_: Staff, edit db: State, edit tx: Tx, id: Text, schools: List<School>) {
  member = tx.members.get(id) else fail calls.not_found("That person no longer has an account.")
  if member.disabled { fail calls.invalid("That person's account is disabled.") }
  add_judge(edit db, tx, id, schools)
}

fn add_judge(edit db: State, tx: Tx, id: Str, schools: [School]) {
  if roles.with_rank(tx.members.get(id)?.role else 0) is :coordinator {
    fail calls.invalid("A coordinator can't judge, since they see everyone's scores.")
  }

  if db.insiders.has(id) {
    fail calls.invalid(
      "They were a coordinator while judging was closed, so they could have read everyone's scores. They can't judge until a new fair starts."
    )
  }

  if db.judges.has(id) { fail calls.invalid("They're already on the panel.") }
  db.judges.insert(id, Judge { schools })
}

// An invited judge can be dealt visits before they've chosen a password.
export mutation invite(
  _: Staff,
  name: UserName,
  email: Text,
  schools: List<School>,
) -> After<JudgeInvitation, ()> {
  account_mail.check_can_send()
  After(JudgeInvitation { name, email, schools })
}

data JudgeInvitation { name: UserName, email: Text, schools: List<School> }

JudgeInvitation is backend.Change {
  fn save(self, staff: Staff, edit db: State, edit tx: Tx) {
    id = people.add_invitee(staff, edit db, edit tx, @name, @email)
    add_judge(edit db, tx, id, @schools)
  }
}

export mutation set_schools(
  staff: Staff,
  edit db: State,
  id: Text,
  schools: Edit<List<School>>,
) -> List<School> {
  var judge = access.judge(db, staff, id)
  judge.schools = schools.over(judge.schools)
  db.judges.put(id, judge)
  take_back.own_school_visits(edit db, db.visits_by(id))
  judge.schools
}

// A judge who goes away keeps their scores, and hands back the visits that they haven't made.
export mutation set_away(staff: Staff, edit db: State, edit tx: Tx, id: Text, is_away: Bool) {
  judge = access.judge(db, staff, id)
  if is_away { return send_away(edit db, id) }
  if tx.members.get(id)?.disabled == true {
    fail calls.invalid("That person's account is disabled.")
  }

  db.judges.put(id, Judge { ..judge, is_away: false })
}

pub fn send_away(edit db: State, id: Str) {
  judge = db.judges.get(id) else return
  db.judges.put(id, Judge { ..judge, is_away: true })
  take_back.unscored(edit db, db.visits_by(id))
}

export mutation remove(_: Staff, edit db: State, id: Text) { unseat(edit db, id) }

pub fn unseat(edit db: State, id: Str) {
  take_back.unscored(edit db, db.visits_by(id))
  if not db.visits_by(id).is_empty() {
    fail calls.invalid(
      "A judge who has given scores stays on the panel. Mark them as away instead."
    )
  }

  db.judges.remove(id)
}
