// These tests break each rule on purpose. The mutations never do, so nothing else would notice if a
// rule were weakened or removed.

fn project_from(school: Str) -> Project {
  Project { number: 1, entry: Entry { title: "A project", students: "Mia", school } }
}

fn sample_state() -> State {
  var sample = State {}
  sample.projects.put("volcano", project_from("Oak"))
  sample
}

// Returns whether the rules let someone make this edit to the sample. Cora is the coordinator.
fn is_allowed(user_id: Str, make_edit: fn(edit State)) -> Bool {
  role: Role = if user_id == "cora" { :coordinator } else { :judge }
  before = sample_state()
  var after = copy before, tx = saved_state.fake_tx(user_id, Moment.epoch(), role.rank())
  make_edit(edit after)
  saved_state.run_rules(before, after, edit tx)
  tx.broken_rule is none
}

test "only a coordinator can set someone else's name" {
  expect is_allowed(each("ann", "cora"), db => db.names.put("ann", "Ann"))
  expect not is_allowed("bo", db => db.names.put("ann", "Ann"))
}

test "only a coordinator can set up the fair" {
  (who, may) = each(("cora", true), ("ann", false))
  expect is_allowed(who, db => db.projects.put("kites", project_from("Oak"))) == may
}
