// One project's judges, and how two judges can change places without anyone being cut off. Projects
// and judges are numbered from 0.
import ./circles { Circles, Group }

pub data Team {
  judges: List<Int> = [],
  movable: List<Int> = [],      // those of `judges` whose visit may go to someone else
  eligible: List<Int>,          // the others who may be sent
  marked_late: List<Int> = [],  // those whose visit was saved as `:late` (latecomers.stet)
}

// Whether this judge has a visit here that has to stay theirs.
pub spec fn Team.is_fixed(self, judge: Int) -> Bool {
  @judges.has(judge) and not @movable.has(judge) and not @eligible.has(judge)
}

pub spec fn keeps_fixed_visits(before: [Team], after: [Team]) -> Bool {
  after.size == before.size and every project in 0..before.size {
    every judge: Int {
      if before[project].is_fixed(judge) { after[project].is_fixed(judge) }
    }
  }
}

// Whether nobody has come to have a project twice.
pub spec fn repeats_nobody(before: [Team], after: [Team]) -> Bool {
  after.size == before.size and every project in 0..before.size {
    if before[project].judges.all_distinct(it => it) {
      after[project].judges.all_distinct(it => it)
    }
  }
}

// What any number of swaps keeps true.
pub spec fn does_no_harm(before: [Team], after: [Team]) -> Bool {
  cuts_nobody_off(before, after)
    and keeps_fixed_visits(before, after)
    and repeats_nobody(before, after)
}

// Whether no project is shared between a judge in the group and one outside it.
pub spec fn is_cut_off(group: Group, teams: [Team]) -> Bool {
  every project in 0..teams.size { not circles.splits(group, teams[project].judges) }
}

// Each project has as many visits as it had. Any group that's cut off already was, and no visit has
// passed into it or out of it.
pub spec fn cuts_nobody_off(before: [Team], after: [Team]) -> Bool {
  after.size == before.size
    and (every project in 0..before.size {
      after[project].judges.size == before[project].judges.size
    })
    and every group: Group {
      if is_cut_off(group, after) {
        is_cut_off(group, before) and every project in 0..before.size {
          every seat in 0..before[project].judges.size {
            group.has(before[project].judges[seat]) == group.has(after[project].judges[seat])
          }
        }
      }
    }
}

// Whether two judges would be linked if they changed places in these projects. If so, the swap
// separates nobody, since a chain that ran through one of them can run through both.
pub fn keeps_links(teams: [Team], judge_count: Size, a: Int, b: Int, projects: [Int]) -> Bool {
  claim if result { would_link(teams, a, b, projects) }

  var after = Circles(judge_count, [])
  for project, team in teams {
    invariant every group: Group {
      if would_cut_off(group, teams, a, b, projects) { after.fit(group) }
    }

    if projects.has(project) {
      after.join(swapped(team.judges, a, b))
    } else {
      after.join(team.judges)
    }

    if after.are_linked(a, b) { return true }
  }

  false
}

pub spec fn would_link(teams: [Team], a: Int, b: Int, projects: [Int]) -> Bool {
  every group: Group {
    if would_cut_off(group, teams, a, b, projects) { group.has(a) == group.has(b) }
  }
}

spec fn would_cut_off(group: Group, teams: [Team], a: Int, b: Int, projects: [Int]) -> Bool {
  every project in 0..teams.size {
    if projects.has(project) {
      not circles.splits(group, swapped(teams[project].judges, a, b))
    } else {
      not circles.splits(group, teams[project].judges)
    }
  }
}

pub fn swap(edit teams: List<Team>, a: Int, b: Int, projects: [Int]) {
  proved require would_link(teams, a, b, projects)
  claim cuts_nobody_off(old teams, teams)
  claim repeats_nobody(old teams, teams)
  claim every project in 0..teams.size {
    every judge: Int {
      if (old teams)[project].is_fixed(judge) {
        teams[project].is_fixed(judge) or (projects.has(project) and (judge == a or judge == b))
      }
    }
  }

  for project in 0..teams.size {
    invariant every i in 0..teams.size {
      if i < project and projects.has(i) {
        teams[i].judges == swapped((old teams)[i].judges, a, b)
          and teams[i].movable == swapped((old teams)[i].movable, a, b)
          and teams[i].eligible == swapped((old teams)[i].eligible, a, b)
      } else {
        teams[i] == (old teams)[i]
      }
    }

    if not projects.has(project) { continue }
    edit team = teams[project]
    team.judges = swapped(team.judges, a, b)
    team.movable = swapped(team.movable, a, b)
    team.eligible = swapped(team.eligible, a, b)
  }
}

// One visit that passes from one judge to another, which is a swap in just that project.
pub data Transfer { project: Int, from: Int, to: Int }

pub spec fn Transfer.is_allowed(self, teams: [Team]) -> Bool {
  0 <= @project < teams.size
    and teams[@project].movable.has(@from)
    and teams[@project].eligible.has(@to)
    and would_link(teams, @from, @to, [@project])
}

fn swapped(judges: [Int], a: Int, b: Int) -> List<Int> {
  claim every other: Int {
    other == a or other == b or result.has(other) == judges.has(other)
  }

  claim if judges.all_distinct(it => it) { result.all_distinct(it => it) }

  judges.map(judge => if judge == a { b } else if judge == b { a } else { judge })
}
