// One project's judges, and how two judges can change places without anyone being cut off. Projects
// and judges are numbered from 0.
import ./circles { Circles }

pub data Team {
  judges: List<Int> = [],
  movable: List<Int> = [],  // those of `judges` whose visit may go to someone else
  eligible: List<Int>,  // the others who may be sent
  latecomers: List<Int> = [],  // those who took their visit over as latecomers, before this change
}

// Whether two judges would be linked if they changed places in these projects. If so, the swap
// separates nobody, since a chain that ran through one of them can run through both.
pub fn keeps_links(teams: [Team], judge_count: Size, a: Int, b: Int, projects: [Int]) -> Bool {
  var after = Circles(judge_count, [])
  for project, team in teams {
    if projects.has(project) {
      after.join(swapped(team.judges, a, b))
    } else {
      after.join(team.judges)
    }

    if after.are_linked(a, b) { return true }
  }

  false
}

pub fn swap(edit teams: List<Team>, a: Int, b: Int, projects: [Int]) {
  for project in 0..teams.size {
    if not projects.has(project) { continue }
    edit team = teams[project]
    team.judges = swapped(team.judges, a, b)
    team.movable = swapped(team.movable, a, b)
    team.eligible = swapped(team.eligible, a, b)
  }
}

fn swapped(judges: [Int], a: Int, b: Int) -> List<Int> {
  judges.map(judge => if judge == a { b } else if judge == b { a } else { judge })
}
