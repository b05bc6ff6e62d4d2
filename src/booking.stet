// Gives visits their slots. Nothing else does.
import calls
import ../share/hours { Slot }
import ./account
import ./state { State, VisitKey }

// Refuses, with the reason, unless the visit is still to be made and the slot will do for it.
pub fn book(edit db: State, key: VisitKey, slot: Int) {
  claim succeeds
    == (db.timing.is_made
      and is_due(db, key)
      and db.timing.hours.has(slot)
      and (old db).has_room(key, slot))
  claim if succeeds { db.slots.row(key) == slot }
  claim db.slots.differs_only_at((old db).slots, key)
  claim identical(db, State { ..old db, slots: db.slots })

  check_made(db)
  if not db.visits.has(key) { fail calls.invalid("That judge no longer has this project.") }
  if db.scorecards.has(key) {
    fail calls.invalid("That visit is scored, so it can't be moved.")
  }

  if not db.timing.hours.has(slot) { fail calls.invalid(too_late) }
  if not db.is_free(key, slot) { fail calls.invalid(why_busy(db, key, slot)) }
  db.slots.put(key, slot)
}

pub const too_late = "That would end a visit after midnight."

pub fn check_made(db: State) {
  if not db.timing.is_made { fail calls.invalid("There's no timetable. Make one first.") }
}

fn why_busy(db: State, key: VisitKey, slot: Slot) -> Text {
  meetings = db.clashes(key, slot).map(other => {
    "{account.name_of(db, other.1)} is at project {db.listed_project(other.0).number}"
  })

  "At {db.timing.hours.time_of(slot)}, {meetings.join(", and ")}."
}

// A visit that evening out has moved, and the slot that it had.
pub data MovedVisit { to: VisitKey, slot: Slot? }

// This comes after all the moves, since a judge may take one visit and give up another in its slot.
pub fn keep_slots(edit db: State, moved_visits: [MovedVisit]) {
  claim identical(db, State { ..old db, slots: db.slots })
  claim adds_no_clash(old db, db)
  claim only_keeps(moved_visits, old db, db)

  for moved in moved_visits {
    invariant adds_no_clash(old db, db) and only_keeps(moved_visits, old db, db)

    if moved.slot is some(slot) and db.is_free(moved.to, slot) { book(edit db, moved.to, slot) }
  }
}

// Wipes all times, as a timetable is made or dropped.
pub fn start_afresh(edit db: State, is_made: Bool) {
  db.slots.clear()
  db.timing.is_made = is_made
  db.timing.revision += 1
}

// ## What booking promises

pub spec fn is_due(db: State, key: VisitKey) -> Bool {
  db.visits.has(key) and not db.scorecards.has(key)
}

pub spec fn adds_no_clash(before: State, after: State) -> Bool {
  every key: VisitKey {
    if after.slots.row(key) is some(slot) and before.slots.row(key) != slot {
      after.has_room(key, slot)
    }
  }
}

spec fn only_keeps(moved_visits: [MovedVisit], before: State, after: State) -> Bool {
  every key: VisitKey {
    after.slots.row(key) == before.slots.row(key)
      or (after.slots.row(key) is some(slot)
        and after.timing.is_made
        and is_due(after, key)
        and after.timing.hours.has(slot)
        and any moved in moved_visits { moved.to == key and moved.slot == slot })
  }
}
