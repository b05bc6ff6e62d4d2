// How the coordinator sets the timetable, and sees it.
import calls { Edit, Seen }
import fields
import text_search
import server/backend { Staff }
import ../share/hours { Hours, Slot }
import ./access
import ./account
import ./booking { is_due }
import ./panel
import ./scheduler
import ./state { Project, State, Timing, VisitKey }

// What a coordinator's choice of a slot depends on. It repeats `Timing`, since that's saved and
// this is sent to the page and back, so a field that's added to either mustn't change the other.
pub data Plan { hours: Hours, is_made: Bool, revision: Int }

pub fn Plan.new(db: State) -> Plan {
  Plan { hours: db.timing.hours, is_made: db.timing.is_made, revision: db.timing.revision }
}

// One of a judge's visits.
pub data Stop { key project_id: Text, number: Int, title: Text, slot: Slot?, is_scored: Bool }

fn Stop.new(db: State, key: VisitKey) -> Stop {
  project = db.listed_project(key.0)
  Stop {
    project_id: key.0,
    number: project.number,
    title: project.entry.title,
    slot: db.slots.get(key),
    is_scored: db.scorecards.has(key),
  }
}

// `stops` are in the order of their projects' numbers.
pub data JudgeDay { key id: Text, name: Text, stops: List<Stop> }

pub JudgeDay is fields.Fields

pub data Timetable { plan: Plan, judges: List<JudgeDay> }

export query get(staff: Staff, db: State) -> Timetable {
  Timetable {
    plan: Plan(db),
    judges: panel.rows(staff, db).map(judge => JudgeDay {
      id: judge.id,
      name: judge.name,
      stops: db.visits_by(judge.id).map(key => Stop(db, key)),
    }),
  }
}

// What's left on a project's table. Students read it, so it says nothing of who is coming.
pub data Slip { key number: Int, title: Text, students: Text, slots: List<Slot>, untimed: Int }

fn Slip.new(db: State, id: Str, project: Project) -> Slip {
  stops = db.visits_to(id).map(key => Stop(db, key))
  Slip {
    number: project.number,
    title: project.entry.title,
    students: project.entry.students,
    slots: stops.filter_map(stop => stop.slot).sorted(),
    untimed: stops.count(stop => stop.slot is none and not stop.is_scored),
  }
}

pub data Slips { plan: Plan, slips: List<Slip> }

export query slips(_: Staff, db: State) -> Slips {
  Slips {
    plan: Plan(db),
    slips: db.projects.all().to_list().map(((id, project)) => Slip(db, id, project)),
  }
}

export mutation save_hours(_: Staff, edit db: State, change: Edit<Hours>) -> Hours {
  claim identical(db, State {
    ..old db,
    timing: Timing { ..(old db).timing, hours: db.timing.hours },
  })

  access.check_not_closed(db)
  chosen = change.over(db.timing.hours)
  if not db.all_end_by_midnight(chosen) { fail calls.invalid(booking.too_late) }
  db.timing.hours = chosen
  db.timing.hours
}

// Wipes all times, and gives every unscored visit a slot.
export mutation make(_: Staff, edit db: State, seen: Seen<Plan>, from: Slot) {
  claim identical(db, State { ..old db, timing: db.timing, slots: db.slots })
  claim db.timing.hours == (old db).timing.hours
  claim if succeeds {
    every key: VisitKey { db.slots.has(key) == is_due(db, key) }
  }

  access.check_not_closed(db)
  seen.check_unchanged(Plan(db))
  due = db.unscored(db.visits.all().keys())
  needed = scheduler.slots_needed(due)
  if needed > 0 and not db.timing.hours.has(from + needed - 1) {
    fail calls.invalid(
      "{booking.too_late} The timetable needs {needed.with_noun("slot", "slots")}."
    )
  }

  booking.start_afresh(edit db, true)
  offsets = scheduler.arrange(due)
  for done, key in due {
    invariant every i in 0..done { db.slots.has(due[i]) }
    invariant every timed: VisitKey {
      if db.slots.row(timed) is some(slot) { db.has_room(timed, slot) }
    }

    booking.book(edit db, key, from + offsets[done])
  }
}

export mutation drop(_: Staff, edit db: State, seen: Seen<Plan>) {
  claim identical(db, State { ..old db, timing: db.timing, slots: db.slots })
  claim db.timing.hours == (old db).timing.hours
  claim if succeeds { not db.timing.is_made and db.slots.size() == 0 }

  access.check_not_closed(db)
  seen.check_unchanged(Plan(db))
  booking.start_afresh(edit db, false)
}

// The unscored visits that have no time yet. With no timetable, none is waiting for one.
pub fn untimed(db: State) -> List<VisitKey> {
  claim every key: VisitKey {
    result.has(key) == (db.timing.is_made and is_due(db, key) and not db.slots.has(key))
  }

  if not db.timing.is_made { return [] }
  db.unscored(db.visits.all().keys().filter(key => not db.slots.has(key)))
}

// Returns how many visits it gave a time.
export mutation time_rest(_: Staff, edit db: State, seen: Seen<Plan>, from: Slot) -> Int {
  claim identical(db, State { ..old db, slots: db.slots })
  claim if succeeds {
    every key: VisitKey {
      if is_due(db, key) and not (old db).slots.has(key) {
        db.slots.row(key) is some(slot) and slot >= from
      } else {
        db.slots.row(key) == (old db).slots.row(key)
      }
    }
  }

  access.check_not_closed(db)
  booking.check_made(db)
  seen.check_unchanged(Plan(db))
  waiting = untimed(db).sorted_by(key => {
    (db.listed_project(key.0).number, text_search.fold(account.name_of(db, key.1)))
  })

  for done, key in waiting {
    invariant every i in 0..done { db.slots.row(waiting[i]) is some(slot) and slot >= from }
    invariant every other: VisitKey {
      waiting.has(other) or db.slots.row(other) == (old db).slots.row(other)
    }

    invariant booking.adds_no_clash(old db, db)

    booking.book(edit db, key, earliest_free(db, key, from))
  }

  waiting.size
}

fn earliest_free(db: State, key: VisitKey, from: Slot) -> Int {
  claim result >= from and db.has_room(key, result)
  claim every earlier in from..result { not db.has_room(key, earlier) }

  var slot: Int = from
  while not db.is_free(key, slot) { slot += 1 }
  slot
}

// A visit's slot as the coordinator saw it, so that they can't undo a move that they didn't know
// of.
pub data Placement { project_id: Text, judge_id: Text, slot: Slot?, plan: Plan }

export mutation put(_: Staff, edit db: State, seen: Seen<Placement>, slot: Slot) {
  spec chosen = (seen.value.project_id, seen.value.judge_id)
  claim identical(db, State { ..old db, slots: db.slots })
  claim db.slots.differs_only_at((old db).slots, chosen)
  claim if succeeds { is_due(db, chosen) and db.slots.row(chosen) == slot }

  access.check_not_closed(db)
  key: VisitKey = (seen.value.project_id, seen.value.judge_id)
  seen.check_unchanged(Placement { ..seen.value, slot: db.slots.get(key), plan: Plan(db) })
  booking.book(edit db, key, slot)
}
