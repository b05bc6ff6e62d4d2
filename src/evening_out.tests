import ./sample_halls {
  DrawnProject, are_even, dealt, evened_out, joined_late, late_counts, linked_to, loads_of,
  open_teams, panel_size, teams_from, would_be_linked,
}

test "a late judge takes an even share, in as few moves as it needs" {
  var teams = dealt(open_teams(6, 3), 3, 2)
  for edit team in teams { team.eligible.push(3) }
  moves = plan(teams, 4)
  expect moves.map(move => move.from).sorted() == [0, 1, 2] and moves.all(move => move.to == 3)
  expect Set.of(moves.map(move => move.project)).size == 3
}

test "evening out moves only what may be moved, to judges who may have it" (masks: List<u8>) {
  // Judges 0 and 1 have every project, and only 1's visits may be moved.
  teams = teams_from(masks).map(team => Team {
    judges: [0, 1],
    movable: [1],
    eligible: team.eligible.filter(judge => judge > 1),
  })

  var holders = List.filled(teams.size, 1)
  for move in plan(teams, 8) {
    expect holders[move.project] == move.from
    expect move.to == 1 or teams[move.project].eligible.has(move.to)
    holders[move.project] = move.to
  }
}

test "evening out keeps every link, and links whoever takes a visit to whoever gave it up" (
  hall: List<DrawnProject>,
) {
  before = hall.map(project => project.team())
  after = evened_out(before, panel_size)
  for judge in 0..panel_size {
    linked = linked_to(judge, after)
    for colleague in linked_to(judge, before) { expect linked.has(colleague) }
  }

  for move in plan(before, panel_size) { expect linked_to(move.from, after).has(move.to) }
}

test "evening out only stops when every move that's left would break a link" (
  hall: List<DrawnProject>,
) {
  teams = evened_out(hall.map(project => project.team()), panel_size)
  loads = loads_of(teams, panel_size)
  for project, team in teams {
    for from in team.movable {
      for to in team.eligible.filter(judge => loads[from] - loads[judge] >= 2) {
        expect not would_be_linked(teams, project, from, to)
      }
    }
  }

  expect plan(teams, panel_size).is_empty()
}

// ## Latecomers

test "evening out spreads latecomers evenly over the projects that aren't scored" {
  (late_count, visits_each) = (Size(each(2, 3, 5)), each(2, 3, 4))
  for project_count in 12..=24 by 3 {
    for early_count in 4..=8 {
      for scored in [0, project_count / 2] {
        var teams = joined_late(project_count, early_count, late_count, visits_each)
        for project in 0..scored { teams[project].movable = [] }
        after = evened_out(teams, early_count + late_count)
        expect are_even(late_counts(after[scored..], early_count))
        expect scored > 0 or are_even(loads_of(after, early_count + late_count))
      }
    }
  }
}

test "latecomers who arrive one at a time are spread evenly too" {
  visits_each = each(2, 3, 4)
  for project_count in 12..=24 by 3 {
    for early_count in 4..=8 {
      var teams = dealt(open_teams(project_count, early_count), early_count, visits_each)
      for latecomer in early_count..early_count + 3 {
        for edit team in teams { team.eligible.push(latecomer) }
        teams = evened_out(teams, latecomer + 1)
      }

      expect are_even(late_counts(teams, early_count))
        and are_even(loads_of(teams, early_count + 3))
    }
  }
}

test "one press also makes the moves that spreading the latecomers frees" {
  // Each project's judges, and those of them whose visits may move.
  held: List<(List<Int>, List<Int>)> = [
    ([0], []),
    ([0, 1], [0]),
    ([0, 1], [0, 1]),
    ([0, 1], [0, 1]),
    ([0, 1], [0]),
    ([0], [0]),
    ([0], []),
  ]
  teams = held.map(((judges, movable)) => Team {
    judges,
    movable,
    eligible: [0, 1, 2, 3, 4, 5, 6, 7].filter(it => not judges.has(it)),
  })

  expect plan(evened_out(teams, 8), 8).is_empty()
}
