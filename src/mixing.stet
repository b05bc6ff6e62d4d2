// Spreads latecomers among the earlier judges, so that their corrections rest on many projects.
import ./swaps { Team }

// Wherever a project has two more latecomers than another, one who wasn't on it `before` changes
// places with an earlier judge of the other. Nobody's load changes.
pub fn spread(edit teams: List<Team>, before: [Team], is_late: [Bool]) {
  claim swaps.cuts_nobody_off(old teams, teams) and swaps.repeats_nobody(old teams, teams)
  claim if swaps.keeps_fixed_visits(before, old teams) { swaps.keeps_fixed_visits(before, teams) }

  var is_settled = false
  while not is_settled {
    is_settled = true
    for crowded in 0..teams.size {
      invariant if swaps.keeps_fixed_visits(before, old teams) {
        swaps.keeps_fixed_visits(before, teams)
      }

      trade = find_trade(teams, crowded, before[crowded].judges, is_late) else continue
      swaps.swap(edit teams, trade.late, trade.early, [crowded, trade.project])
      is_settled = false
    }
  }
}

// The judge `late` goes to `project`, in place of `early`.
type Trade { late: Int, early: Int, project: Int }

fn find_trade(teams: [Team], crowded: Int, staying: [Int], is_late: [Bool]) -> Trade? {
  claim if result is some(trade) {
    swaps.would_link(teams, trade.late, trade.early, [crowded, trade.project])
      and 0 <= crowded < teams.size
      and 0 <= trade.project < teams.size
      and not staying.has(trade.late)
      and teams[trade.project].eligible.has(trade.late)
      and teams[trade.project].movable.has(trade.early)
      and teams[crowded].eligible.has(trade.early)
  }

  crowd = teams[crowded].judges.filter(judge => is_late[judge])
  if crowd.size < 2 or is_late.all(it => it) { return none }
  for late in crowd.filter(judge => not staying.has(judge)) {
    for project, team in reverse teams {
      if crowd.size - team.judges.count(judge => is_late[judge]) < 2 { continue }
      for early in team.movable {
        if not is_late[early]
            and team.eligible.has(late)
            and teams[crowded].eligible.has(early)
            and swaps.keeps_links(teams, is_late.size, late, early, [crowded, project]) {
          return Trade { late, early, project }
        }
      }
    }
  }

  none
}
