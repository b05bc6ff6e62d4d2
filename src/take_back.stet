// Taking visits back from judges, when a judge leaves or a school is corrected.
import calls
import ./account
import ./state { State, VisitKey }

pub fn unscored(edit db: State, keys: [VisitKey]) {
  claim identical(db, State { ..old db, visits: db.visits, slots: db.slots })
  claim takes_only_unscored(keys, old db, db)

  for key in db.unscored(keys) {
    invariant takes_only_unscored(keys, old db, db)

    db.remove_visit(key)
  }
}

// Takes back those of these visits that now pair a judge with their own school. A score is never
// thrown away as a side effect, so this refuses if one of them has been scored.
pub fn own_school_visits(edit db: State, keys: [VisitKey]) {
  claim if succeeds {
    every left: VisitKey {
      if db.visits.has(left) {
        (old db).visits.has(left) and (not keys.has(left) or db.is_impartial(left))
      }
    }
  }

  claim identical(db, State { ..old db, visits: db.visits, slots: db.slots })
  claim takes_only_unscored(keys, old db, db)

  for done, key in keys {
    invariant takes_only_unscored(keys, old db, db)
    invariant every left: VisitKey {
      if db.visits.has(left) { (old db).visits.has(left) }
    }

    invariant every i in 0..done { not db.visits.has(keys[i]) or db.is_impartial(keys[i]) }

    if db.is_impartial(key) { continue }
    if db.scorecards.has(key) {
      (name, number) = (account.name_of(db, key.1), db.projects.get(key.0)?.number else 0)
      fail calls.invalid(
        "{name} has scored project {number}, which would then be from their own school. Strike that score out first, on the project's page."
      )
    }

    db.remove_visit(key)
  }
}

spec fn takes_only_unscored(keys: [VisitKey], before: State, after: State) -> Bool {
  every key: VisitKey {
    (after.visits.row(key) == before.visits.row(key)
        and after.slots.row(key) == before.slots.row(key))
      or (keys.has(key)
        and not before.scorecards.has(key)
        and not after.visits.has(key)
        and not after.slots.has(key))
  }
}
