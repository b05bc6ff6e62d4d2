// These tests break each rule on purpose. The mutations never do, so nothing else would notice if a
// rule were weakened or removed.

fn project_from(school: Str, number: Int = 1, title: Str = "Volcano") -> Project {
  Project { number, entry: Entry { title, students: "Mia", school } }
}

fn card_by(judge_id: Str, mark: Int = 5) -> Private<Score> {
  card = Scorecard { question: mark, method: 5, analysis: 5, creativity: 5, presentation: 5 }
  Private(judge_id, Score { card })
}

// The volcano is from Oak. Ann has scored it, Bo has yet to, and Cy has stepped aside. Di could be
// sent to it, but Ed is from Oak. It's project 1, and project 2 has been removed. Ivy is an
// insider. Ann's visit is in the timetable's first slot, and Bo's in the second.
fn sample_state(stage: Stage) -> State {
  var sample = State { fair: Fair { stage }, last_number: 2 }
  sample.projects.put("volcano", project_from("Oak"))
  for id in ["ann", "bo", "cy", "di"] { sample.judges.put(id, Judge { schools: ["Elm"] }) }
  sample.judges.put("ed", Judge { schools: ["Elm", "OAK "] })
  for id in ["ann", "bo"] { sample.visits.put(("volcano", id), :dealt) }
  sample.scorecards.put(("volcano", "ann"), card_by("ann"))
  sample.exclusions.put(("volcano", "cy"), :stepped_aside)
  sample.insiders.put("ivy", ())
  sample.timing.is_made = true
  for slot, id in ["ann", "bo"] { sample.slots.put(("volcano", id), slot) }
  sample
}

// Returns whether the rules let someone make this edit to the sample. Cora is the coordinator.
fn is_allowed(user_id: Str, stage: Stage = :judging, make_edit: fn(edit State)) -> Bool {
  may_edit(user_id, sample_state(stage), make_edit)
}

fn may_edit(user_id: Str, before: State, make_edit: fn(edit State)) -> Bool {
  role: Role = if user_id == "cora" { :coordinator } else { :judge }
  var after = copy before, tx = saved_state.fake_tx(user_id, Moment.epoch(), role.rank())
  make_edit(edit after)
  saved_state.run_rules(before, after, edit tx)
  tx.broken_rule is none
}

fn add_kites(edit db: State, number: Int = 3, title: Str = "Kites") {
  db.last_number = 3
  db.projects.put("kites", project_from("Oak", number, title))
}

fn reopen(edit db: State) {
  db.fair = Fair { ..db.fair, stage: :judging, was_reopened: true }
}

fn exclude(edit db: State, judge_id: Str) {
  key: VisitKey = ("volcano", judge_id)
  db.scorecards.remove(key)
  db.remove_visit(key)
  db.exclusions.put(key, :struck_out)
}

test "only a coordinator can set someone else's name" {
  expect is_allowed(each("ann", "cora"), db => db.names.put("ann", "Ann"))
  expect not is_allowed("bo", db => db.names.put("ann", "Ann"))
}

test "only a coordinator can set up the fair" {
  (who, may) = each(("cora", true), ("ann", false))
  expect is_allowed(who, db => add_kites(edit db)) == may
  expect is_allowed(who, db => db.judges.put("ann", Judge {})) == may
  expect is_allowed(who, db => { db.fair.stage = :closed }) == may
  expect is_allowed(who, db => { db.fair.settings.minimum = 1 }) == may
  expect is_allowed(who, db => { db.last_number += 1 }) == may
}

// Each half of the rule covers for the other here, so this looks at which of them is broken.
test "nobody is both a coordinator and on the panel, whichever they were first" {
  (was_seated, refusal) = each(
    (false, "a coordinator isn't put on the panel"),
    (true, "a judge on the panel isn't made a coordinator"),
  )

  role = each(Role.judge, Role.coordinator)
  var tx = saved_state.fake_tx("cora", Moment.epoch(), Role.coordinator.rank())
  id = members.add_account(edit tx, "flo", members.no_password(), database).id
  members.set_role(edit tx, id, role.rank(), members.allowed_by_app(), database)

  var before = sample_state(:judging)
  if was_seated { before.judges.put(id, Judge {}) }
  var after = copy before
  after.judges.put(id, Judge {})
  saved_state.run_rules(before, after, edit tx)
  expect (tx.broken_rule?.text() else "") == if role is :coordinator { refusal } else { "" }
}

test "reopening lists every coordinator as an insider" {
  (role, is_listed) = (each(Role.judge, Role.coordinator), each(false, true))
  var tx = saved_state.fake_tx("cora", Moment.epoch(), Role.coordinator.rank())
  id = members.add_account(edit tx, "flo", members.no_password(), database).id
  members.set_role(edit tx, id, role.rank(), members.allowed_by_app(), database)

  var after = sample_state(:closed)
  reopen(edit after)
  if is_listed { after.insiders.put(id, ()) }
  saved_state.run_rules(sample_state(:closed), after, edit tx)
  expect (tx.broken_rule is none) == (is_listed or role is :judge)
}

test "an insider stays one, and isn't put on the panel" {
  expect is_allowed("cora", db => db.judges.put("flo", Judge {}))
  expect not is_allowed("cora", db => db.judges.put("ivy", Judge {}))
  expect not is_allowed("cora", db => db.insiders.remove("ivy"))
}

test "a project's number is never changed or used again" {
  expect is_allowed("cora", db => add_kites(edit db))
  expect not is_allowed("cora", db => add_kites(edit db, number: each(1, 2, 4)))
  expect not is_allowed("cora", db => { db.last_number = 1 })
  expect not is_allowed("cora", db => {
    db.last_number = 3
    db.projects.put("volcano", project_from("Oak", number: each(2, 3)))
  })
}

test "the numbers start again only with a new fair, and not when the last project is removed" {
  (fair, may) = each(
    (Fair { stage: :setup, revision: 1 }, true),
    (Fair { stage: :setup, revision: 0 }, false),
    (Fair { stage: :judging, revision: 1 }, false),
  )

  expect may == is_allowed("cora", stage: :setup, db => {
    db.scorecards.clear()
    db.visits.clear()
    db.slots.clear()
    db.exclusions.clear()
    db.projects.clear()
    (db.fair, db.last_number) = (fair, 0)
  })

  expect not is_allowed("cora", stage: :setup, db => { (db.fair, db.last_number) = (fair, 0) })
}

test "a project isn't listed twice" {
  expect not is_allowed("cora", db => add_kites(edit db, title: " VOLCANO"))

  var before = sample_state(:judging)
  add_kites(edit before, title: "Volcano")
  var after = copy before
  _ = after.projects.update("kites", project => { project.entry.category = "Earth" })
  expect after.adds_no_copy(before)
}

test "copies that differ only in spacing can't be added, but saved ones can be edited or removed" {
  var before = sample_state(:judging)
  before.projects.put("volcano", project_from("Oak", title: "Hot ice"))
  twin = each("Hot  ice", "Hot\nice", "Hot \u{200b}ice")
  expect not may_edit("cora", before, db => add_kites(edit db, title: twin))

  add_kites(edit before, title: twin)
  expect may_edit("bo", before, db => db.scorecards.put(("volcano", "bo"), card_by("bo")))
  expect may_edit("cora", before, db => add_kites(edit db, title: each("Hot ice", "Kites")))
  expect may_edit("cora", before, db => db.projects.remove("kites"))
}

test "only a coordinator can assign visits" {
  expect is_allowed("cora", db => db.visits.put(("volcano", "di"), :picked))
  expect not is_allowed("di", db => db.visits.put(("volcano", "di"), :picked))
  expect is_allowed("bo", db => exclude(edit db, "bo"))
  expect not is_allowed("ann", db => exclude(edit db, "bo"))
}

test "a judge steps aside only from a visit that they have, and that's always recorded" {
  expect not is_allowed("bo", db => db.remove_visit(("volcano", "bo")))
  expect not is_allowed("di", db => exclude(edit db, "di"))
}

test "only its judge writes a score, and only while judging is open" {
  judge = each("ann", "bo")
  key: VisitKey = ("volcano", judge)
  card = card_by(judge, 9)
  expect is_allowed(judge, db => db.scorecards.put(key, card))
  expect not is_allowed(each("di", "cora"), db => db.scorecards.put(key, card))
  expect not is_allowed(judge, stage: each(:setup, :closed), db => db.scorecards.put(key, card))
}

test "only a coordinator strikes out a score, and that excludes its judge" {
  expect is_allowed("cora", db => exclude(edit db, "ann"))
  expect not is_allowed("ann", db => exclude(edit db, "ann"))
  expect not is_allowed("cora", db => db.scorecards.remove(("volcano", "ann")))
}

test "a judge never gets back a project that they're excluded from" {
  expect not is_allowed("cora", db => db.visits.put(("volcano", "cy"), :picked))
  expect not is_allowed(each("cora", "cy"), db => db.exclusions.remove(("volcano", "cy")))
  expect not is_allowed("cora", db => db.exclusions.put(("volcano", "bo"), :struck_out))
}

test "closed results don't change" {
  expect not is_allowed("cora", stage: :closed, db => exclude(edit db, "ann"))
  expect not is_allowed("cora", stage: :closed, db => add_kites(edit db))
  expect not is_allowed("cora", stage: :closed, db => { db.fair.settings.minimum = 1 })
  expect is_allowed("cora", stage: :closed, db => reopen(edit db))
}

fn amend(edit db: State, change: Change) {
  match change {
    :struck_out(_, _, _) => exclude(edit db, "ann")
    :removed(_, _) => db.projects.remove("kites")
    :moved(_, _, _, to) => _ = db.projects.update("kites", it => { it.entry.category = to })
    :edited(_, _, to) => _ = db.projects.update("kites", it => { it.entry = to })
    :minimum(_, to) => db.fair.settings.minimum = to
  }
}

// The same as `is_allowed`, for Cora, once the sample has been reopened and has one amendment.
fn is_allowed_after_reopening(stage: Stage = :judging, make_edit: fn(edit State)) -> Bool {
  var before = sample_state(stage)
  add_kites(edit before)
  for name in ["Ann", "Cora"] { before.names.put(name.lower_ascii(), name) }
  before.fair.was_reopened = true
  before.amendments.put(0, by_cora(:minimum(3, 2)))
  may_edit("cora", before, make_edit)
}

fn by_cora(change: Change) -> Amendment { Amendment { coordinator: "Cora", change } }

test "after a reopening, each amendment needs a true line" {
  kites = project_from("Oak", title: "Kites").entry
  change: Change = each(
    :edited(3, kites, Entry { ..kites, title: "Bees" }),
    :edited(3, kites, Entry { ..kites, students: "Leo" }),
    :edited(3, kites, Entry { ..kites, school: "Ash" }),
    :struck_out(1, "Volcano", "Ann"),
    :removed(3, "Kites"),
    :moved(3, "Kites", "", "Physics"),
    :minimum(2, 3),
  )

  line: Amendment? =
    each(none, by_cora(change), by_cora(:minimum(2, 1)), Amendment { coordinator: "Ann", change })

  expect (line == by_cora(change)) == is_allowed_after_reopening(db => {
    amend(edit db, change)
    if line is some(added) { db.amendments.put(1, added) }
  })
}

test "an edit that also moves a project needs both lines" {
  kites = project_from("Oak", title: "Kites").entry
  bees = Entry { ..kites, title: "Bees", category: "Physics" }
  both: List<Change> = [:edited(3, kites, bees), :moved(3, "Bees", "", "Physics")]
  lines = each(both[..1], both[1..], both[..])
  expect (lines.size == 2) == is_allowed_after_reopening(db => {
    amend(edit db, both[0])
    for i, change in lines { db.amendments.put(1 + i, by_cora(change)) }
  })
}

test "nothing hides a reopening, or alters what's listed" {
  line = by_cora(:minimum(1, 2))
  expect not is_allowed("cora", stage: :closed, db => { db.fair.stage = :judging })
  expect not is_allowed("cora", db => { db.fair.was_reopened = true })
  expect not is_allowed("cora", db => db.amendments.put(0, line))
  expect not is_allowed_after_reopening(db => { db.fair.was_reopened = false })
  expect not is_allowed_after_reopening(db => db.amendments.remove(0))
  expect not is_allowed_after_reopening(db => db.amendments.put(each(-1, 0, 2), line))
  expect not is_allowed_after_reopening(stage: :closed, db => db.amendments.put(1, line))
}

test "no judge has a project from their own school" {
  expect not is_allowed("cora", db => db.visits.put(("volcano", each("ed", "nobody")), :picked))
  expect not is_allowed("cora", db => db.projects.put("volcano", project_from("elm")))
  expect not is_allowed("cora", db => db.judges.put("bo", Judge { schools: ["Oak"] }))
  expect not is_allowed("cora", db => db.judges.remove("bo"))
  expect not is_allowed("cora", db => db.projects.remove("volcano"))
  expect is_allowed("cora", db => db.projects.put("volcano", project_from("Pine")))
}

test "every score is for a visit that's assigned to its judge" {
  expect not is_allowed("di", db => db.scorecards.put(("volcano", "di"), card_by("di")))
  expect not is_allowed("bo", db => db.scorecards.put(("volcano", "bo"), card_by("ann")))
  expect not is_allowed("cora", db => db.remove_visit(("volcano", "ann")))
}

test "only a coordinator sets the timetable, and not while judging is closed" {
  (who, stage) = (each("cora", "bo"), each(Stage.setup, Stage.judging, Stage.closed))
  may = who == "cora" and stage != :closed
  expect is_allowed(who, stage: stage, db => { db.timing.hours.slot_length = 15 }) == may
  expect is_allowed(who, stage: stage, db => db.slots.put(("volcano", "bo"), 2)) == may
}

test "work on the timetable changes nothing else, and nothing else changes a visit's time" {
  expect is_allowed("cora", db => db.slots.put(("volcano", "bo"), 2))
  other = each(0..4)
  retimes = each(false, true)
  expect not is_allowed("cora", db => {
    if retimes { db.slots.put(("volcano", "bo"), 2) } else { db.timing.hours.slot_length = 15 }
    match other {
      0 => db.visits.put(("volcano", "di"), :picked)
      1 => exclude(edit db, "ann")
      2 => db.fair.settings.minimum = 1
      else => add_kites(edit db)
    }
  })
}

test "a visit loses its slot only to Make or Drop, and a scored one is never given another" {
  expect not is_allowed("cora", db => db.slots.remove(("volcano", each("ann", "bo"))))
  expect not is_allowed("cora", db => db.slots.put(("volcano", "ann"), 2))
  expect is_allowed("cora", db => {
    db.slots.clear()
    db.timing.revision += 1
  })
}

test "only a visit has a slot, and only in a timetable" {
  expect not is_allowed("cora", db => db.slots.put(("volcano", "di"), 2))
  expect not is_allowed("cora", db => db.visits.remove(("volcano", "bo")))
  expect not is_allowed("cora", db => { db.timing.is_made = false })
}

test "no judge or project has two visits in one slot" {
  var before = sample_state(:judging)
  add_kites(edit before)
  before.visits.put(("kites", "bo"), :dealt)
  slot = each(0, 1, 2)
  expect may_edit("cora", before, db => db.slots.put(("kites", "bo"), slot)) == (slot != 1)
  expect may_edit("cora", before, db => db.slots.put(("volcano", "bo"), slot)) == (slot != 0)
}

test "no visit ends after midnight" {
  (slot, start, may) = each((89, 23 * 60 + 40, true), (90, 23 * 60 + 41, false))
  expect is_allowed("cora", db => db.slots.put(("volcano", "bo"), slot)) == may
  expect is_allowed("cora", db => { db.timing.hours.start.minutes = start }) == may
}
