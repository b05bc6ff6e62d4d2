// Which judges can be compared. Two are in the same circle if they share a project, or are linked
// by a chain of judges who do. Judges are numbered from 0.

pub type Circles { labels: List<Int> }

// Proofs speak of links through groups: judges are linked just when every group that splits no team
// has both of them or neither.
pub type Group = List<Int>

pub spec fn splits(group: Group, team: [Int]) -> Bool {
  any a in team {
    any b in team { group.has(a) and not group.has(b) }
  }
}

// Whether each circle is wholly in the group, or wholly outside it.
pub spec fn Circles.fit(self, group: Group) -> Bool {
  every judge in 0..@labels.size { group.has(judge) == group.has(@labels[judge]) }
}

// `teams` has the judges of each project.
pub fn Circles.new(judge_count: Size, teams: [List<Int>]) -> Circles {
  claim every group: Group {
    result.fit(group) or any team in teams { splits(group, team) }
  }

  var circles = Circles { labels: List.filled_by(judge_count, judge => judge) }
  for team in teams { circles.join(team) }

  circles
}

pub fn Circles.join(edit self, team: [Int]) {
  claim every group: Group {
    if (old self).fit(group) and not splits(group, team) { @fit(group) }
  }

  for judge in team {
    kept = @labels[team[0]]
    dropped = @labels[judge]
    if kept == dropped { continue }
    for edit label in @labels {
      if label == dropped { label = kept }
    }
  }
}

// The number of one judge in this judge's circle, which is the same for all of them.
pub fn Circles.label(self, judge: Int) -> Int { @labels[judge] }

pub fn Circles.are_linked(self, a: Int, b: Int) -> Bool { @labels[a] == @labels[b] }

// The judges who aren't in the largest circle.
pub fn Circles.outsiders(self) -> List<Int> {
  largest = @labels.max_by(label => @labels.count(other => other == label))
  List.filled_by(@labels.size, judge => Int(judge)).filter(judge => some(@labels[judge]) != largest)
}

// Whether this project's team is all that links two other teams.
pub fn is_sole_link(project: Int, judge_count: Size, teams: [List<Int>]) -> Bool {
  var without = Circles(judge_count, []), is_elsewhere = List.filled(judge_count, false)
  for other, team in teams {
    if other == project { continue }
    without.join(team)
    for judge in team { is_elsewhere[judge] = true }
  }

  ends = teams[project].filter(judge => is_elsewhere[judge])
  ends.any(judge => not without.are_linked(judge, ends[0]))
}

test "a sole link isn't in a ring, or at the end of a chain" {
  teams: List<List<Int>> = [[0, 1], [1, 2], [2, 0], [2, 3], [3, 4], [], [5]]
  project = each(0..teams.size)
  expect is_sole_link(project, 6, teams) == (project == 3)
}

test "judges are linked through a chain of shared projects" {
  circles = Circles(6, [[0, 1], [3, 2], [4], [], [1, 2]])
  expect circles.label(each(1, 2, 3)) == circles.label(0)
  expect Set.of([circles.label(0), circles.label(4), circles.label(5)]).size == 3
  expect circles.outsiders() == [4, 5]
}
