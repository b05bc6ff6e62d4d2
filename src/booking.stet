// Gives visits their slots. Nothing else does.
import calls
import ../share/hours { Slot }
import ./account
import ./state { State, VisitKey }

// Refuses, with the reason, if the slot is too late, or the judge or the project is busy in it.
pub fn book(edit db: State, key: VisitKey, slot: Int) {
  if not db.timing.hours.has(slot) { fail calls.invalid(too_late) }
  if not db.is_free(key, slot) { fail calls.invalid(why_busy(db, key, slot)) }
  db.slots.put(key, slot)
}

pub const too_late = "That would end a visit after midnight."

fn why_busy(db: State, key: VisitKey, slot: Slot) -> Text {
  in_the_way = db.slots.all_with_key(it => it.judge, (key.1, slot)).keys()
    + db.slots.all_with_key(it => it.project, (key.0, slot)).keys()
  meetings = in_the_way.map(other => {
    "{account.name_of(db, other.1)} is at project {db.listed_project(other.0).number}"
  })

  "At {db.timing.hours.time_of(slot)}, {meetings.join(", and ")}."
}

// A visit that evening out has moved, and the slot that it had.
pub data Handover { to: VisitKey, slot: Slot? }

// This comes after all the moves, since a judge may take one visit and give up another in its slot.
pub fn keep_slots(edit db: State, handovers: [Handover]) {
  for moved in handovers {
    if moved.slot is some(slot) and db.is_free(moved.to, slot) { book(edit db, moved.to, slot) }
  }
}

// Wipes all times, as a timetable is made or dropped.
pub fn start_afresh(edit db: State, is_made: Bool) {
  db.slots.clear()
  db.timing.is_made = is_made
  db.timing.revision += 1
}
