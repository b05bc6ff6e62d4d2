// Explains why evening out would move nothing.
import ./latecomers { Latecomers }
import ./leveling
import ./swaps { Team }
import ./workloads { Workloads }

// Why no visit can go to a judge who has at least two fewer.
pub type Hindrance =
  | no_taker  // No such judge may be sent to its project.
  | fixed     // Each one that has a taker is scored, or was picked by hand.
  | links     // Each one that could otherwise move would leave its two judges unlinked.

// Returns none if a visit can be moved.
pub fn hindrance(teams: [Team], judge_count: Size) -> Hindrance? {
  workloads = Workloads(teams, judge_count)
  late = Latecomers.behind(teams, workloads)
  if leveling.best_transfer(teams, workloads, late) is not none { return none }

  if teams.any(team => has_taker(workloads, team.movable, team.eligible)) { return :links }
  if teams.any(team => has_taker(workloads, team.judges, team.eligible)) {
    :fixed
  } else {
    :no_taker
  }
}

fn has_taker(workloads: Workloads, givers: [Int], takers: [Int]) -> Bool {
  givers.any(from => takers.any(to => workloads.loads[from] - workloads.loads[to] >= 2))
}
