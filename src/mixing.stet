// Spreads latecomers among the earlier judges, so that their corrections rest on many projects.
import ./latecomers { Latecomers }
import ./swaps { Team }

// Wherever a project has two more latecomers than another, one who wasn't on it `before` changes
// places with an earlier judge of the other. Nobody's load changes.
pub fn spread(edit teams: List<Team>, before: [Team], judge_count: Size, late: Latecomers) {
  claim swaps.cuts_nobody_off(old teams, teams) and swaps.repeats_nobody(old teams, teams)
  claim if swaps.keeps_fixed_visits(before, old teams) { swaps.keeps_fixed_visits(before, teams) }

  var is_settled = false
  while not is_settled {
    is_settled = true
    for crowded in 0..teams.size {
      invariant if swaps.keeps_fixed_visits(before, old teams) {
        swaps.keeps_fixed_visits(before, teams)
      }

      trade = find_trade(teams, judge_count, crowded, before[crowded].judges, late) else continue
      swaps.swap(edit teams, trade.latecomer, trade.early, [crowded, trade.project])
      is_settled = false
    }
  }
}

// The latecomer goes to `project`, in place of `early`.
type Trade { latecomer: Int, early: Int, project: Int }

fn find_trade(
  teams: [Team],
  judge_count: Size,
  crowded: Int,
  staying: [Int],
  late: Latecomers,
) -> Trade? {
  claim if result is some(trade) {
    swaps.would_link(teams, trade.latecomer, trade.early, [crowded, trade.project])
      and 0 <= crowded < teams.size
      and 0 <= trade.project < teams.size
      and not staying.has(trade.latecomer)
      and teams[trade.project].eligible.has(trade.latecomer)
      and teams[trade.project].movable.has(trade.early)
      and teams[crowded].eligible.has(trade.early)
  }

  crowd = teams[crowded].judges.filter(judge => late.has(judge))
  if crowd.size < 2 or late.is_everyone() { return none }
  for latecomer in crowd.filter(judge => not staying.has(judge)) {
    for project, team in reverse teams {
      if crowd.size - late.count_among(team.judges) < 2 { continue }
      for early in team.movable {
        if not late.has(early)
            and team.eligible.has(latecomer)
            and teams[crowded].eligible.has(early)
            and swaps.keeps_links(teams, judge_count, latecomer, early, [crowded, project]) {
          return Trade { latecomer, early, project }
        }
      }
    }
  }

  none
}
