// Moves visits, one at a time, from busy judges to those who have at least two fewer. Evening out
// does that with every visit that may move, and a first deal with its own.
import ./moves { Move }
import ./swaps { Team }
import ./workloads { Workloads }

// Returns whether any visit moved.
pub fn level_loads(edit teams: List<Team>, is_late: [Bool]) -> Bool {
  claim swaps.does_no_harm(old teams, teams)

  var workloads = Workloads(teams, is_late.size), has_moved = false
  while best_move(teams, workloads, is_late) is some(move) {
    invariant swaps.does_no_harm(old teams, teams)

    staying = teams[move.project].judges.filter(judge => judge != move.from)
    workloads.remove(move.from, staying)
    workloads.add(move.to, staying)
    swaps.swap(edit teams, move.from, move.to, [move.project])
    has_moved = true
  }

  has_moved
}

pub spec fn is_allowed(move: Move, teams: [Team]) -> Bool {
  0 <= move.project < teams.size
    and teams[move.project].movable.has(move.from)
    and teams[move.project].eligible.has(move.to)
    and swaps.would_link(teams, move.from, move.to, [move.project])
}

// The least busy judge who can take a visit is given one.
pub fn best_move(teams: [Team], workloads: Workloads, is_late: [Bool]) -> Move? {
  claim if result is some(move) { is_allowed(move, teams) }

  for to in workloads.judges().sorted_by(judge => workloads.loads[judge]) {
    if best_move_to(to, teams, workloads, is_late) is some(move) { return move }
  }

  none
}

// The visit comes from the busiest judge, then from the team with the fewest latecomers, and then
// from the one that `to` has met least. Judges work down their lists, so a tie goes to the last
// project, which is the least likely to be in mid-visit.
fn best_move_to(to: Int, teams: [Team], workloads: Workloads, is_late: [Bool]) -> Move? {
  claim if result is some(move) { is_allowed(move, teams) }

  var best: Move? = none, lowest_cost = (0, 0, 0)
  for project, team in reverse teams {
    late_count = team.judges.count(judge => is_late[judge])
    shared = workloads.count_shared(to, team.judges)
    for from in team.movable {
      gap = workloads.loads[from] - workloads.loads[to]
      cost = (-gap, late_count - Int(is_late[from]), shared - workloads.shared[to][from])
      if gap < 2 or cost >= lowest_cost or not team.eligible.has(to) { continue }

      // This spares a search of the hall for each project that has only one judge.
      if team.judges.size == 1 and not workloads.circles.are_linked(from, to) { continue }
      if swaps.keeps_links(teams, is_late.size, from, to, [project]) {
        lowest_cost = cost
        best = Move { project, from, to, is_to_latecomer: is_late[to] }
      }
    }
  }

  best
}
