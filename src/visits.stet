// How the coordinator assigns visits: by a deal, or one at a time.
import calls { Seen }
import server/backend { Staff, Tx }
import ../share/schools
import ./access
import ./account
import ./amendments
import ./booking { MovedVisit }
import ./dealer
import ./evening_out
import ./halls { Hall }
import ./moves { Move }
import ./standstill { Hindrance }
import ./state { State, Visit, VisitKey }

// Returns why this visit can't be assigned, or none if it can.
pub fn obstacle(db: State, key: VisitKey) -> Str? {
  // The rules would all hold if every visit were refused, so this says exactly when one is allowed.
  claim (result is none)
    == (db.projects.get(key.0) is some(project)
      and db.judges.get(key.1) is some(sent)
      and not sent.is_away
      and not schools.is_among(project.entry.school, sent.schools)
      and not db.visits.has(key)
      and not db.exclusions.has(key))

  if not db.projects.has(key.0) { return "That project has been removed." }
  judge = db.judges.get(key.1) else return "That judge is no longer on the panel."
  if db.visits.has(key) { return "That judge already has this project." }
  if db.exclusions.has(key) {
    return "That judge has had this project, and can't have it again."
  }

  if not db.is_impartial(key) { return "This project is from that judge's own school." }
  if judge.is_away { return "That judge is away." }
  none
}

pub fn add(edit db: State, key: VisitKey, visit: Visit) {
  if obstacle(db, key) is some(reason) { fail calls.invalid(reason) }
  db.visits.insert(key, visit)
}

export mutation send(_: Staff, edit db: State, project_id: Text, judge_id: Text) {
  access.check_not_closed(db)
  add(edit db, (project_id, judge_id), :picked)
}

// A visit as the coordinator saw it, so that they can't strike out a score that they didn't know
// of.
pub data Assignment { project_id: Text, judge_id: Text, is_scored: Bool }

export mutation take_back(staff: Staff, edit db: State, edit tx: Tx, seen: Seen<Assignment>) {
  access.check_not_closed(db)
  key: VisitKey = (seen.value.project_id, seen.value.judge_id)
  if not db.visits.has(key) { return }

  is_scored = db.scorecards.has(key)
  seen.check_unchanged(
    Assignment { ..seen.value, is_scored },
    message: "That visit has just been scored.",
  )
  db.remove_visit(key)
  if is_scored {
    db.scorecards.remove(key)
    db.exclusions.put(key, :struck_out)
    (project, judge) = (access.project(db, staff, key.0), account.name_of(db, key.1))
    amendments.note(edit db, tx, :struck_out(project.number, project.entry.title, judge))
  }
}

// Gives more judges to each project that's short of them, and returns how many visits it added.
export mutation deal(_: Staff, edit db: State) -> Int {
  access.check_not_closed(db)
  hall = Hall(db)
  additions = dealer.top_up(hall.teams, hall.judge_ids.size, db.fair.settings.visits_each)
  for addition in additions {
    add(edit db, hall.key(addition.project, addition.judge), :dealt)
  }

  additions.size
}

// Returns how many visits were moved.
export mutation even_out(_: Staff, edit db: State) -> Int {
  claim if succeeds { keeps_fixed_visits(old db, db) }
  claim if succeeds { separates_nobody(old db, db) }
  claim if succeeds { keeps_visit_counts(old db, db) }
  claim if succeeds { keeps_times(old db, db) }
  claim identical(db, State { ..old db, visits: db.visits, slots: db.slots })

  access.check_not_closed(db)
  hall = Hall(db)
  planned = evening_out.plan(hall.teams, hall.judge_ids.size)
  moved_visits = planned.map(move => MovedVisit {
    to: hall.key(move.project, move.to),
    slot: db.slots.get(hall.key(move.project, move.from)),
  })

  make_moves(edit db, hall, planned)
  booking.keep_slots(edit db, moved_visits)
  proof halls.saved_moves_are_harmless(hall, planned, old db, db)
  planned.size
}

fn make_moves(edit db: State, hall: Hall, planned: [Move]) {
  proved require hall.describes(db) and moves.are_distinct(planned)
  proved require every move in planned { move.is_free(hall.teams) }
  claim if succeeds { hall.has_made(planned, old db, db) }
  claim if succeeds { keeps_visit_counts(old db, db) }
  claim if succeeds {
    only_frees_slots(old db, db) and adds_only_allowed(old db, db)
  }

  claim identical(db, State { ..old db, visits: db.visits, slots: db.slots })

  for done, move in planned {
    invariant hall.has_made(planned[..done], old db, db)
    invariant keeps_visit_counts(old db, db)
    invariant only_frees_slots(old db, db) and adds_only_allowed(old db, db)

    prove db.visits.has(hall.key(move.project, move.from))
    db.remove_visit(hall.key(move.project, move.from))
    add(edit db, hall.key(move.project, move.to), if move.is_to_latecomer { :late } else { :dealt })
  }
}

// Why evening out would move nothing, or none if it would move something.
export query hindrance(_: Staff, db: State) -> Hindrance? {
  hall = Hall(db)
  standstill.hindrance(hall.teams, hall.judge_ids.size)
}

// ## What evening out promises

pub spec fn keeps_fixed_visits(before: State, after: State) -> Bool {
  every key: VisitKey {
    if before.visits.row(key) is some(visit) and (visit is :picked or before.scorecards.has(key)) {
      after.visits.row(key) == visit
    }
  }
}

// All the judges who had a project or have it now end up linked. So do any two who were linked
// before, since each step of their chain is.
pub spec fn separates_nobody(before: State, after: State) -> Bool {
  every group: List<Text> {
    if is_cut_off(group, after, after) {
      is_cut_off(group, before, before) and is_cut_off(group, before, after)
    }
  }
}

// Whether no project has a judge in the group in one of these states, and one outside it in the
// other. Judges are linked just when every group that's cut off has both of them or neither.
pub spec fn is_cut_off(group: [Text], db: State, other: State) -> Bool {
  every a: VisitKey {
    every b: VisitKey {
      if db.visits.has(a) and other.visits.has(b) and a.0 == b.0 {
        group.has(a.1) == group.has(b.1)
      }
    }
  }
}

spec fn keeps_visit_counts(before: State, after: State) -> Bool {
  every id: Text {
    after.visits.count_in(:under(id)) == before.visits.count_in(:under(id))
  }
}

// A visit that stays with its judge stays in its slot, and no project is due at a new time.
spec fn keeps_times(before: State, after: State) -> Bool {
  every key: VisitKey {
    if before.visits.has(key) and after.visits.has(key) {
      after.slots.row(key) == before.slots.row(key)
    } else if after.slots.row(key) is some(slot) {
      any earlier: VisitKey { earlier.0 == key.0 and before.slots.row(earlier) == slot }
    }
  }
}

spec fn only_frees_slots(before: State, after: State) -> Bool {
  every key: VisitKey {
    is_gone = before.visits.has(key) and not after.visits.has(key)
    if is_gone { not after.slots.has(key) } else { after.slots.row(key) == before.slots.row(key) }
  }
}

spec fn adds_only_allowed(before: State, after: State) -> Bool {
  every key: VisitKey {
    if after.visits.has(key) and after.visits.row(key) != before.visits.row(key) {
      before.is_impartial(key) and not before.exclusions.has(key)
    }
  }
}
