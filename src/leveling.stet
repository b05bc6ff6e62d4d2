// Moves visits, one at a time, from busy judges to those who have at least two fewer. Evening out
// does that with every visit that may move, and a first deal with its own.
import ./latecomers { Latecomers }
import ./swaps { Team, Transfer }
import ./workloads { Workloads }

// Returns whether any visit moved.
pub fn level_loads(edit teams: List<Team>, judge_count: Size, late: Latecomers) -> Bool {
  claim swaps.does_no_harm(old teams, teams)

  var workloads = Workloads(teams, judge_count), has_moved = false
  while best_transfer(teams, workloads, late) is some(transfer) {
    invariant swaps.does_no_harm(old teams, teams)

    staying = teams[transfer.project].judges.filter(judge => judge != transfer.from)
    workloads.remove(transfer.from, staying)
    workloads.add(transfer.to, staying)
    swaps.swap(edit teams, transfer.from, transfer.to, [transfer.project])
    has_moved = true
  }

  has_moved
}

// The least busy judge who can take a visit is given one.
pub fn best_transfer(teams: [Team], workloads: Workloads, late: Latecomers) -> Transfer? {
  claim if result is some(transfer) { transfer.is_allowed(teams) }

  for to in workloads.judges().sorted_by(judge => workloads.loads[judge]) {
    if best_transfer_to(to, teams, workloads, late) is some(transfer) { return transfer }
  }

  none
}

// The visit comes from the busiest judge, then from the team with the fewest latecomers, and then
// from the one that `to` has met least. Judges work down their lists, so a tie goes to the last
// project, which is the least likely to be in mid-visit.
fn best_transfer_to(to: Int, teams: [Team], workloads: Workloads, late: Latecomers) -> Transfer? {
  claim if result is some(transfer) { transfer.is_allowed(teams) }

  var best: Transfer? = none, lowest_cost = (0, 0, 0)
  for project, team in reverse teams {
    late_count = late.count_among(team.judges)
    shared = workloads.count_shared(to, team.judges)
    for from in team.movable {
      gap = workloads.loads[from] - workloads.loads[to]
      cost = (-gap, late_count - Int(late.has(from)), shared - workloads.shared[to][from])
      if gap < 2 or cost >= lowest_cost or not team.eligible.has(to) { continue }

      // This spares a search of the hall for each project that has only one judge.
      if team.judges.size == 1 and not workloads.circles.are_linked(from, to) { continue }
      if swaps.keeps_links(teams, workloads.judge_count(), from, to, [project]) {
        lowest_cost = cost
        best = Transfer { project, from, to }
      }
    }
  }

  best
}
