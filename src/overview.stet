// How the fair is going. It counts scores, and never looks inside one.
import server/backend { Staff }
import ../share/settings { Settings }
import ./circles { Circles }
import ./lookalikes { Lookalike }
import ./panel { JudgeRow }
import ./projects { ProjectRow }
import ./state { State }
import ./timetable { Plan }

pub data Overview {
  settings: Settings,
  projects: List<ProjectRow>,
  judges: List<JudgeRow>,
  // The judges whom the assigned visits don't link to the largest circle.
  unlinked: List<Text>,
  lookalikes: List<Lookalike>,
  plan: Plan,
  untimed: Int,  // how many unscored visits have no time yet
}

export query get(staff: Staff, db: State) -> Overview {
  judges = panel.rows(staff, db)
  Overview {
    settings: db.fair.settings,
    projects: projects.rows(staff, db),
    unlinked: unlinked_names(db, judges.filter(judge => judge.assigned > 0)),
    lookalikes: lookalikes.visited(staff, db),
    plan: Plan(db),
    untimed: timetable.untimed(db).size,
    judges,
  }
}

fn unlinked_names(db: State, judges: [JudgeRow]) -> List<Text> {
  ids = judges.map(judge => judge.id)
  teams = db.projects.all()
    .keys()
    .map(id => db.visits_to(id).filter_map(key => ids.find(key.1).map(at => Int(at))))
  Circles(judges.size, teams).outsiders().map(judge => judges[judge].name)
}
