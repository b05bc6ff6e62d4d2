// How a stand-in takes over from a judge who leaves.
import calls
import server/backend { Staff }
import ./access
import ./account
import ./booking { adds_no_clash, is_due }
import ./panel
import ./state { State, VisitKey }
import ./visits

// Marks the judge as away, and returns how many visits went to the stand-in.
export mutation hand_over(staff: Staff, edit db: State, id: Text, stand_in_id: Text) -> Int {
  claim identical(db, State { ..old db, judges: db.judges, visits: db.visits, slots: db.slots })
  claim db.judges.differs_only_at((old db).judges, id)
  claim if succeeds {
    db.fair.stage != :closed
      and id != stand_in_id
      and (old db).judges.row(id)?.is_away == false
      and db.judges.row(id)?.is_away == true
      and db.judges.row(stand_in_id)?.is_away == false
  }

  claim if succeeds { hands_over(id, stand_in_id, old db, db) }
  claim if succeeds and only_visits_have_slots(old db) { changes_no_slip(old db, db) }

  access.check_not_closed(db)
  if access.judge(db, staff, id).is_away { fail calls.invalid("That judge is already away.") }
  if stand_in_id == id { fail calls.invalid("A judge can't be their own stand-in.") }
  stand_in = db.judges.get(stand_in_id) else fail calls.invalid("That stand-in isn't on the panel.")
  if stand_in.is_away { fail calls.invalid("That stand-in is away.") }

  due = db.unscored(db.visits_by(id))
  check_can_take(db, due, stand_in_id)
  pass_on(edit db, due, id, stand_in_id)
  panel.send_away(edit db, id)
  due.size
}

// A visit that was left out would lose its time for good, where another stand-in might have kept
// it. So this refuses the whole list, and names every project that's in the way.
fn check_can_take(db: State, due: [VisitKey], stand_in_id: Str) {
  var numbers = Map<Text, List<Text>>()
  for key in due {
    reason = obstacle(db, key, stand_in_id) else continue
    numbers.get_or_insert(reason, []).push("#{db.listed_project(key.0).number}")
  }

  if numbers.size == 0 { return }
  reasons = numbers.map((reason, listed) => "{listed.join(", ")}: {reason}").join(" ")
  fail calls.invalid(
    "{account.name_of(db, stand_in_id)} can't take every visit. {reasons} Choose someone else, or first take those visits back on their projects' pages."
  )
}

// Returns why the stand-in can't take this visit at its time, or none if they can.
fn obstacle(db: State, key: VisitKey, stand_in_id: Str) -> Text? {
  taken: VisitKey = (key.0, stand_in_id)
  if visits.obstacle(db, taken) is some(reason) { return reason }
  slot = try db.slots.get(key)
  is_busy = db.clashes(taken, slot).any(other => other != key)
  if is_busy { "That judge has another visit at that time." } else { none }
}

fn pass_on(edit db: State, due: [VisitKey], id: Text, stand_in_id: Text) {
  proved require id != stand_in_id and every key in due { key.1 == id }
  claim identical(db, State { ..old db, visits: db.visits, slots: db.slots })
  claim if succeeds {
    has_passed(due, id, stand_in_id, old db, db) and adds_no_clash(old db, db)
  }

  for done, key in due {
    invariant has_passed(due[..done], id, stand_in_id, old db, db) and adds_no_clash(old db, db)

    taken: VisitKey = (key.0, stand_in_id)
    visit = db.visits.get(key) else panic("each visit is passed on once")
    slot = db.slots.get(key)
    db.remove_visit(key)
    visits.add(edit db, taken, visit)
    if slot is some(kept) { booking.book(edit db, taken, kept) }
  }
}

// ## What a hand-over promises

// Each of the judge's unscored visits has gone to the stand-in, and no other visit has changed.
spec fn hands_over(id: Text, stand_in_id: Text, before: State, after: State) -> Bool {
  every key: VisitKey {
    given: VisitKey = (key.0, id)
    if is_due(before, given) and (key.1 == id or key.1 == stand_in_id) {
      has_moved(given, (key.0, stand_in_id), before, after)
    } else {
      is_unchanged(key, before, after)
    }
  }
}

// Every project is due at just the times that it was.
spec fn changes_no_slip(before: State, after: State) -> Bool {
  has_times_of(before, after) and has_times_of(after, before)
}

spec fn has_times_of(db: State, other: State) -> Bool {
  every key: VisitKey {
    if other.slots.has(key) {
      any same: VisitKey {
        same.0 == key.0 and db.slots.row(same) == other.slots.row(key)
      }
    }
  }
}

// The store's rules keep this true, but a claim on one function can't assume them.
spec fn only_visits_have_slots(db: State) -> Bool {
  every key: VisitKey {
    if db.slots.has(key) { db.visits.has(key) }
  }
}

spec fn has_passed(
  passed: [VisitKey],
  id: Text,
  stand_in_id: Text,
  before: State,
  after: State,
) -> Bool {
  every key: VisitKey {
    given: VisitKey = (key.0, id)
    if passed.has(given) and (key.1 == id or key.1 == stand_in_id) {
      has_moved(given, (key.0, stand_in_id), before, after)
    } else {
      is_unchanged(key, before, after)
    }
  }
}

spec fn has_moved(given: VisitKey, taken: VisitKey, before: State, after: State) -> Bool {
  not before.visits.has(taken)
    and not after.visits.has(given)
    and not after.slots.has(given)
    and after.visits.row(taken) == before.visits.row(given)
    and (after.slots.row(taken) == before.slots.row(given) or not only_visits_have_slots(before))
}

spec fn is_unchanged(key: VisitKey, before: State, after: State) -> Bool {
  after.visits.row(key) == before.visits.row(key) and after.slots.row(key) == before.slots.row(key)
}
