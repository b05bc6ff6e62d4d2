// How the coordinator sets the timetable, and sees it.
import calls { Edit }
import server/backend { Staff }
import ../share/hours { Hours }
import ./access
import ./state { State }

pub data Plan { hours: Hours }

pub fn Plan.new(db: State) -> Plan { Plan { hours: db.timing.hours } }

pub data Timetable { plan: Plan }

export query get(_: Staff, db: State) -> Timetable { Timetable { plan: Plan(db) } }

export mutation save_hours(_: Staff, edit db: State, change: Edit<Hours>) -> Hours {
  access.check_not_closed(db)
  db.timing.hours = change.over(db.timing.hours)
  db.timing.hours
}
