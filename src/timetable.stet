// How the coordinator sets the timetable, and sees it.
import calls { Edit, Seen }
import fields
import text_search
import server/backend { Staff }
import ../share/hours { Hours, Slot }
import ./access
import ./account
import ./booking
import ./panel
import ./scheduler
import ./state { Project, State, VisitKey }

// What a coordinator's choice of a slot depends on.
pub data Plan { hours: Hours, is_made: Bool, revision: Int }

pub fn Plan.new(db: State) -> Plan {
  Plan { hours: db.timing.hours, is_made: db.timing.is_made, revision: db.timing.revision }
}

// One of a judge's visits.
pub data Stop { key project_id: Text, number: Int, title: Text, slot: Slot?, is_scored: Bool }

fn Stop.new(db: State, key: VisitKey) -> Stop {
  project = db.listed_project(key.0)
  Stop {
    project_id: key.0,
    number: project.number,
    title: project.entry.title,
    slot: db.slots.get(key),
    is_scored: db.scorecards.has(key),
  }
}

// `stops` are in the order of their projects' numbers.
pub data JudgeDay { key id: Text, name: Text, stops: List<Stop> }

pub JudgeDay is fields.Fields

pub data Timetable { plan: Plan, judges: List<JudgeDay> }

export query get(staff: Staff, db: State) -> Timetable {
  Timetable {
    plan: Plan(db),
    judges: panel.rows(staff, db).map(judge => JudgeDay {
      id: judge.id,
      name: judge.name,
      stops: db.visits_by(judge.id).map(key => Stop(db, key)),
    }),
  }
}

// What's left on a project's table. Students read it, so it says nothing of who is coming.
pub data Slip { key number: Int, title: Text, students: Text, slots: List<Slot>, untimed: Int }

fn Slip.new(db: State, id: Str, project: Project) -> Slip {
  stops = db.visits_to(id).map(key => Stop(db, key))
  Slip {
    number: project.number,
    title: project.entry.title,
    students: project.entry.students,
    slots: stops.filter_map(stop => stop.slot).sorted(),
    untimed: stops.count(stop => stop.slot is none and not stop.is_scored),
  }
}

pub data Slips { plan: Plan, slips: List<Slip> }

export query slips(_: Staff, db: State) -> Slips {
  Slips {
    plan: Plan(db),
    slips: db.projects.all().to_list().map(((id, project)) => Slip(db, id, project)),
  }
}

export mutation save_hours(_: Staff, edit db: State, change: Edit<Hours>) -> Hours {
  access.check_not_closed(db)
  chosen = change.over(db.timing.hours)
  if not db.all_end_by_midnight(chosen) { fail calls.invalid(booking.too_late) }
  db.timing.hours = chosen
  db.timing.hours
}

// Wipes all times, and gives every unscored visit a slot.
export mutation make(_: Staff, edit db: State, seen: Seen<Plan>, from: Slot) {
  access.check_not_closed(db)
  seen.check_unchanged(Plan(db))
  due = db.visits.all().keys().filter(key => not db.scorecards.has(key))
  needed = scheduler.slots_needed(due)
  if needed > 0 and not db.timing.hours.has(from + needed - 1) {
    fail calls.invalid(
      "{booking.too_late} The timetable needs {needed.with_noun("slot", "slots")}."
    )
  }

  booking.start_afresh(edit db, true)
  offsets = scheduler.arrange(due)
  for i, key in due { booking.book(edit db, key, from + offsets[i]) }
}

export mutation drop(_: Staff, edit db: State, seen: Seen<Plan>) {
  access.check_not_closed(db)
  seen.check_unchanged(Plan(db))
  booking.start_afresh(edit db, false)
}

// The unscored visits that have no time yet. With no timetable, none is waiting for one.
pub fn untimed(db: State) -> List<VisitKey> {
  if not db.timing.is_made { return [] }
  db.visits.all().keys().filter(key => not db.slots.has(key) and not db.scorecards.has(key))
}

// Returns how many visits it gave a time.
export mutation time_rest(_: Staff, edit db: State, seen: Seen<Plan>, from: Slot) -> Int {
  access.check_not_closed(db)
  check_made(db)
  seen.check_unchanged(Plan(db))
  waiting = untimed(db).sorted_by(key => {
    (db.listed_project(key.0).number, text_search.fold(account.name_of(db, key.1)))
  })

  for key in waiting {
    var slot: Int = from
    while not db.is_free(key, slot) { slot += 1 }
    booking.book(edit db, key, slot)
  }

  waiting.size
}

// A visit's slot as the coordinator saw it, so that they can't undo a move that they didn't know
// of.
pub data Placement { project_id: Text, judge_id: Text, slot: Slot?, plan: Plan }

export mutation put(_: Staff, edit db: State, seen: Seen<Placement>, slot: Slot) {
  access.check_not_closed(db)
  check_made(db)
  key: VisitKey = (seen.value.project_id, seen.value.judge_id)
  if not db.visits.has(key) { fail calls.invalid("That judge no longer has this project.") }
  if db.scorecards.has(key) {
    fail calls.invalid("That visit is scored, so it can't be moved.")
  }

  seen.check_unchanged(Placement { ..seen.value, slot: db.slots.get(key), plan: Plan(db) })
  if db.slots.get(key) != slot { booking.book(edit db, key, slot) }
}

fn check_made(db: State) {
  if not db.timing.is_made { fail calls.invalid("There's no timetable. Make one first.") }
}
