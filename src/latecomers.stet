// Who counts as a latecomer, for mixing.stet to spread among the other judges.
//
// Nothing records when a judge arrived, so this goes by who is *behind*, with no visits or a whole
// visit below the average. Evening out then catches them up, which would hide them from the next
// press. So each visit that it gives a latecomer is saved as `:late`, and halls.stet reads those
// back as a team's `marked_late`.
import ./swaps { Team }
import ./workloads { Workloads }

pub type Latecomers { is_late: List<Bool> }  // by judge

// A deal goes by just this. In a first deal, it's everyone.
pub fn Latecomers.behind(teams: [Team], so_far: Workloads) -> Latecomers {
  in_play = so_far.loads_in_play(teams)
  Latecomers {
    is_late: so_far.loads.map(load => load == 0 or (load + 1) * in_play.size <= in_play.sum()),
  }
}

// Evening out also counts those who still have a visit that it gave them as latecomers.
pub fn Latecomers.behind_or_marked(teams: [Team], so_far: Workloads) -> Latecomers {
  var found = Latecomers.behind(teams, so_far)
  for team in teams {
    for judge in team.marked_late { found.is_late[judge] = true }
  }

  found
}

pub fn Latecomers.has(self, judge: Int) -> Bool { @is_late[judge] }

pub fn Latecomers.count_among(self, judges: [Int]) -> Int { judges.count(judge => @has(judge)) }

pub fn Latecomers.is_nobody(self) -> Bool { not @is_late.has(true) }

pub fn Latecomers.is_everyone(self) -> Bool { not @is_late.has(false) }
