// The fair as a whole: its settings, and opening and closing it.
import calls { Edit, Seen }
import server/backend { Staff, Tx, User }
import ../share/settings { Settings }
import ../share/stages { Stage }
import ./access
import ./amendments
import ./booking
import ./insiders
import ./state { State }

pub data Status { name: Text, stage: Stage, revision: Int }

fn Status.new(db: State) -> Status {
  Status { name: db.fair.settings.name, stage: db.fair.stage, revision: db.fair.revision }
}

export query status(_: User, db: State) -> Status { Status(db) }

export query get_settings(_: Staff, db: State) -> Settings { db.fair.settings }

export mutation save_settings(
  _: Staff,
  edit db: State,
  edit tx: Tx,
  change: Edit<Settings>,
) -> Settings {
  access.check_not_closed(db)
  chosen = change.over(db.fair.settings)
  if chosen.minimum != db.fair.settings.minimum {
    amendments.note(edit db, tx, :minimum(db.fair.settings.minimum, chosen.minimum))
  }

  db.fair.settings = chosen
  db.fair.settings
}

// This also reopens a fair that's closed.
export mutation open_judging(_: Staff, edit db: State, edit tx: Tx, seen: Seen<Status>) {
  seen.check_unchanged(Status(db))
  if db.fair.stage == :setup and db.visits.size() == 0 {
    fail calls.invalid("Deal the visits before you open judging.")
  }

  insiders.note_all(edit db, tx)
  if db.fair.stage == :closed { db.fair.was_reopened = true }
  move_to(edit db, :judging)
}

export mutation close_judging(_: Staff, edit db: State, seen: Seen<Status>) {
  seen.check_unchanged(Status(db))
  if db.fair.stage != :judging { fail calls.invalid("Judging isn't open.") }
  move_to(edit db, :closed)
}

// Erases the projects with their visits, scores and timetable, and keeps the panel, the settings
// and the hours.
export mutation start_over(_: Staff, edit db: State, seen: Seen<Status>) {
  seen.check_unchanged(Status(db))
  if db.fair.stage == :judging {
    fail calls.invalid("Close judging before you start a new fair.")
  }

  db.scorecards.clear()
  db.visits.clear()
  db.exclusions.clear()
  db.projects.clear()
  db.insiders.clear()
  db.amendments.clear()
  booking.start_afresh(edit db, false)
  db.fair.was_reopened = false
  db.last_number = 0
  move_to(edit db, :setup)
}

fn move_to(edit db: State, stage: Stage) {
  db.fair.stage = stage
  db.fair.revision += 1
}
