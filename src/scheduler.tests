import random

fn check_arrangement(visits: [VisitKey]) {
  loads = visits.map(
    visit => max(
      visits.count(other => other.0 == visit.0),
      visits.count(other => other.1 == visit.1),
    )
  )
  busiest = loads.max() else 0
  slots = arrange(visits)
  expect slots_needed(visits) == busiest and slots.size == visits.size
  expect Set.of(slots).size == busiest and slots.all(slot => 0 <= slot < busiest)
  for i, a in visits {
    for j, b in visits[..i] { expect slots[i] != slots[j] or (a.0 != b.0 and a.1 != b.1) }
  }
}

// Giving each visit the earliest slot in turn would take three.
test "Ann's projects 1 and 3, and Bo's 2 and 3, take two slots" {
  visits: List<VisitKey> = [("1", "ann"), ("2", "bo"), ("3", "ann"), ("3", "bo")]
  check_arrangement(visits)
  expect arrange(visits).max() == 1
}

test "no visits take no slots" { check_arrangement([]) }

type OneOfSix = Int where 0 <= it < 6

// A project and a judge may have the same id here, and still aren't confused.
test "any visits fit in as many slots as the busiest has, with no clash" (
  pairs: List<(OneOfSix, OneOfSix)>,
) {
  var visits = List<VisitKey>()
  for (project, judge) in pairs {
    visit: VisitKey = ("{project}", "{judge}")
    if not visits.has(visit) { visits.push(visit) }
  }

  check_arrangement(visits)
}

test "so does a hall in which nobody has a slot to spare, in any order" {
  var visits = List.filled_by(144, i => ("p{i / 8}", "j{(i / 8 + i % 8) % 18}"))
  var rng = random.new(each(0..20))
  rng.shuffle(edit visits)
  check_arrangement(visits)
}
