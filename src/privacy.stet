// Proofs that no reply or refusal gives a score away. Each makes a call, changes a saved score, and
// makes the call again. Nothing runs this code.
import calls { Edit, Seen }
import server/backend { Staff, Tx, User }
import server/private_rows { Private }
import ../share/rubric { Scorecard }
import ./account
import ./fair
import ./halls
import ./judging
import ./lookalikes
import ./overview
import ./panel
import ./project_team
import ./projects
import ./results
import ./state { Score, State, VisitKey }
import ./timetable
import ./visits { Assignment }

// One visit's score as it might have been, which is none if it hadn't been given.
pub data Secret { key: VisitKey, score: Private<Score>? }

// ## A judge can't tell what another has scored, or whether they have

pub fn hidden_from_judges_queries(
  secret: Secret,
  db: State,
  user: User,
  id: Text,
) -> ProofOnly<Bool> fails nothing {
  claim result

  if secret.key.1 == user.id { return proof_only(true) }
  round = secret.is_unseen(db, it => judging.my_round(user, it))
  visit = secret.is_unseen(db, it => judging.my_visit(user, it, id))
  status = secret.is_unseen(db, it => fair.status(user, it))
  me = secret.is_unseen(db, it => account.me(user, it))
  proof_only(round and visit and status and me)
}

pub fn hidden_from_judges_mutations(
  secret: Secret,
  db: State,
  user: User,
  edit tx: Tx,
  id: Text,
  change: Edit<Scorecard?>,
) -> ProofOnly<Bool> fails nothing {
  claim result

  // The server makes each change in its caller's name.
  if secret.key.1 == user.id or tx.user_id != user.id { return proof_only(true) }
  score = secret.is_unused(db, (edit it) => judging.score(user, edit it, edit tx, id, change))
  step_aside = secret.is_unused(db, (edit it) => judging.step_aside(edit it, edit tx, id))
  proof_only(score and step_aside)
}

// ## A coordinator can't tell any marks until judging is closed

// They're meant to see which visits have been scored, so only the marks and the note may differ.
fn Secret.is_sealed(self, db: State) -> Bool {
  db.fair.stage != :closed and db.scorecards.has(@key) and @score is not none
}

pub fn sealed_in_results(
  secret: Secret,
  db: State,
  staff: Staff,
  category: Text,
  id: Text,
) -> ProofOnly<Bool> fails nothing {
  claim result

  if not secret.is_sealed(db) { return proof_only(true) }
  rankings = secret.is_unseen(db, it => results.get(staff, it, category))
  breakdown = secret.is_unseen(db, it => results.breakdown(staff, it, id))
  proof_only(rankings and breakdown)
}

pub fn sealed_in_lists(secret: Secret, db: State, staff: Staff, id: Text) -> ProofOnly<Bool>
    fails nothing {
  claim result

  if not secret.is_sealed(db) { return proof_only(true) }
  settings = secret.is_unseen(db, it => fair.get_settings(staff, it))
  listed = secret.is_unseen(db, it => projects.list(staff, it))
  project = secret.is_unseen(db, it => projects.get(staff, it, id))
  names = secret.is_unseen(db, it => projects.known_names(staff, it))
  judges = secret.is_unseen(db, it => panel.list(staff, it))
  alike = secret.is_unseen(db, it => lookalikes.list(staff, it))
  proof_only(settings and listed and project and names and judges and alike)
}

pub fn sealed_in_project_team(secret: Secret, db: State, staff: Staff, id: Text) -> ProofOnly<Bool>
    fails nothing {
  claim result

  if not secret.is_sealed(db) { return proof_only(true) }
  same_judges = secret.is_unseen(db, it => panel.rows(staff, it))
  prove same_judges
  secret.is_unseen(db, it => project_team.get(staff, it, id))
}

pub fn sealed_in_overview(secret: Secret, db: State, staff: Staff) -> ProofOnly<Bool>
    fails nothing {
  claim result

  if not secret.is_sealed(db) { return proof_only(true) }
  same_judges = secret.is_unseen(db, it => panel.rows(staff, it))
  prove same_judges
  same_projects = secret.is_unseen(db, it => projects.rows(staff, it))
  prove same_projects
  same_untimed = secret.is_unseen(db, it => timetable.untimed(it))
  prove same_untimed
  secret.is_unseen(db, it => overview.get(staff, it))
}

pub fn sealed_in_timetable(secret: Secret, db: State, staff: Staff) -> ProofOnly<Bool>
    fails nothing {
  claim result

  if not secret.is_sealed(db) { return proof_only(true) }
  same_judges = secret.is_unseen(db, it => panel.rows(staff, it))
  prove same_judges
  whole = secret.is_unseen(db, it => timetable.get(staff, it))
  slips = secret.is_unseen(db, it => timetable.slips(staff, it))
  proof_only(whole and slips)
}

pub fn sealed_in_hindrance(secret: Secret, db: State, staff: Staff) -> ProofOnly<Bool>
    fails nothing {
  claim result

  if not secret.is_sealed(db) { return proof_only(true) }
  same_hall = secret.is_unseen(db, it => halls.Hall(it))
  prove same_hall
  secret.is_unseen(db, it => visits.hindrance(staff, it))
}

// A proof can't compare two runs of a loop that edits the store, as most of their other mutations
// have. main.stet claims that those read no scorecard, and access.tests compares their replies.
pub fn sealed_in_changes_by_hand(
  secret: Secret,
  db: State,
  staff: Staff,
  edit tx: Tx,
  key: VisitKey,
  seen: Seen<Assignment>,
) -> ProofOnly<Bool> fails nothing {
  claim result

  if not secret.is_sealed(db) { return proof_only(true) }
  send = secret.is_unused(db, (edit it) => visits.send(staff, edit it, key.0, key.1))
  take_back = secret.is_unused(db, (edit it) => visits.take_back(staff, edit it, edit tx, seen))
  proof_only(send and take_back)
}

// ## Comparing two runs

// Whether a query gives the same reply or refusal either way.
fn Secret.is_unseen<T, E>(self, db: State, call: fn(State) -> T fails E) -> ProofOnly<Bool> {
  other = @put_in(copy db)
  (first, second) = (outcome(() => call(db)), outcome(() => call(other)))
  proof_only(identical(first, second))
}

// The same for a mutation, which also mustn't copy the secret to where a later call could show it.
fn Secret.is_unused<T, E>(self, db: State, call: fn(edit State) -> T fails E) -> ProofOnly<Bool> {
  (first, first_left) = run(copy db, call)
  (second, second_left) = run(@put_in(copy db), call)
  proof_only(identical(first, second) and differ_only_in(@key, first_left, second_left))
}

fn Secret.put_in(self, take db: State) -> State {
  if @score is some(score) { db.scorecards.put(@key, score) } else { db.scorecards.remove(@key) }
  db
}

spec fn differ_only_in(secret_key: VisitKey, db: State, other: State) -> Bool {
  identical(db, State { ..other, scorecards: db.scorecards }) and every key: VisitKey {
    key == secret_key or identical(db.scorecards.row(key), other.scorecards.row(key))
  }
}

type Outcome<T, E> = replied(T) | refused(E)

fn outcome<T, E>(call: fn() -> T fails E) -> Outcome<T, E> {
  :replied(call() catch failure { return :refused(failure) })
}

fn run<T, E>(take db: State, call: fn(edit State) -> T fails E) -> (Outcome<T, E>, State) {
  ending = outcome(() => call(edit db))
  (ending, db)
}
