// The coordinator's list of projects.
import calls { Edit, Seen }
import fields
import server/backend { Staff, Tx }
import ../share/entries { Entry }
import ../share/schools
import ./access
import ./amendments
import ./state { Project, State, VisitKey }
import ./take_back

pub data ProjectRow { key id: Text, number: Int, entry: Entry, assigned: Int, scored: Int }

pub ProjectRow is fields.Fields

fn ProjectRow.new(db: State, id: Str, project: Project) -> ProjectRow {
  visits = db.visits_to(id)
  ProjectRow {
    id,
    number: project.number,
    entry: project.entry,
    assigned: visits.size,
    scored: db.count_scored(visits),
  }
}

pub fn rows(_: Staff, db: State) -> List<ProjectRow> {
  db.projects.all().to_list().map(((id, project)) => ProjectRow(db, id, project))
}

export query list(staff: Staff, db: State) -> List<ProjectRow> { rows(staff, db) }

export query get(staff: Staff, db: State, id: Text) -> ProjectRow {
  ProjectRow(db, id, access.project(db, staff, id))
}

// What forms suggest, so that a name is spelled one way. `schools` includes the judges' own.
pub data KnownNames { entered_schools: List<Text>, schools: List<Text>, categories: List<Text> }

export query known_names(_: Staff, db: State) -> KnownNames {
  entered = db.projects.all().values().map(project => project.entry)
  entered_schools = entered.map(entry => Text(entry.school))
  judges_schools = db.judges.all().values().flat_map(judge => judge.schools.map(it => Text(it)))
  KnownNames {
    schools: schools.distinct(entered_schools + judges_schools),
    entered_schools: schools.distinct(entered_schools),
    categories: entries.categories_of(entered),
  }
}

export mutation add(_: Staff, edit db: State, edit tx: Tx, entry: Entry) -> Text {
  access.check_not_closed(db)
  check_unlisted(db, entry)
  insert(edit db, edit tx, entry)
}

fn check_unlisted(db: State, entry: Entry) {
  identity = entry.identity()
  twin = db.projects.all().values().first_where(it => it.entry.identity() == identity) else return
  fail calls.invalid("That's already listed, as project {twin.number}.")
}

// Leaves out any that are already listed, so that a longer list can be pasted over a shorter one.
// Returns how many it added.
export mutation add_all(_: Staff, edit db: State, edit tx: Tx, pasted: List<Entry>) -> Int {
  access.check_not_closed(db)
  size_before = db.projects.size()
  var known = Set.of(db.projects.all().values().map(project => project.entry.identity()))
  for entry in pasted {
    invariant every id: Text {
      if (old db).projects.has(id) { db.projects.row(id) == (old db).projects.row(id) }
    }

    if known.add(entry.identity()) { _ = insert(edit db, edit tx, entry) }
  }

  db.projects.size() - size_before
}

fn insert(edit db: State, edit tx: Tx, entry: Entry) -> Text {
  id = tx.new_id()
  db.last_number += 1
  db.projects.insert(id, Project { number: db.last_number, entry })
  id
}

export mutation update(
  staff: Staff,
  edit db: State,
  edit tx: Tx,
  id: Text,
  change: Edit<Entry>,
) -> Entry {
  access.check_not_closed(db)
  var project = access.project(db, staff, id)
  entry = change.over(project.entry)
  if entry.identity() != project.entry.identity() {
    check_unlisted(db, entry)
    amendments.note(edit db, tx, :edited(project.number, project.entry, entry))
  }

  (from, to) = (project.entry.category, entry.category)
  if entries.name_key(from) != entries.name_key(to) {
    amendments.note(edit db, tx, :moved(project.number, entry.title, from, to))
  }

  project.entry = entry
  db.projects.put(id, project)
  take_back.own_school_visits(edit db, db.visits_to(id))
  project.entry
}

// Its visits and scores go with it.
export mutation remove(_: Staff, edit db: State, edit tx: Tx, seen: Seen<ProjectRow>) {
  access.check_not_closed(db)
  id = seen.value.id
  project = db.projects.get(id) else return
  seen.check_unchanged(ProjectRow(db, id, project))
  amendments.note(edit db, tx, :removed(project.number, project.entry.title))
  erase(edit db, id)
}

fn erase(edit db: State, id: Str) {
  claim every left: VisitKey {
    if db.visits.has(left) { left.0 != id }
  }

  claim every other: VisitKey {
    other.0 == id or identical(db.scorecards.row(other), (old db).scorecards.row(other))
  }

  keys = db.visits_to(id)
  for done, key in keys {
    invariant every left: VisitKey {
      if db.visits.has(left) { (old db).visits.has(left) }
    }

    invariant every i in 0..done { not db.visits.has(keys[i]) }

    db.scorecards.remove(key)
    db.remove_visit(key)
  }

  for key in db.exclusions.all().under(id).keys() { db.exclusions.remove(key) }
  db.projects.remove(id)
}
