// Plans what "Even them out" does. Like the dealer, it only proposes.
import ./latecomers { Latecomers }
import ./leveling
import ./mixing
import ./moves { Move }
import ./swaps { Team }
import ./workloads { Workloads }

// Moves visits from the busiest judges to those with at least two fewer, as when one arrives late,
// but never at the cost of a link.
pub fn plan(before: [Team], judge_count: Size) -> List<Move> {
  proved require moves.has_no_repeats(before)
  claim moves.are_harmless(result, before) and moves.are_distinct(result)

  late = Latecomers.behind_or_marked(before, Workloads(before, judge_count))
  moves.between(before, evened(before, judge_count, late), late)
}

fn evened(before: [Team], judge_count: Size, late: Latecomers) -> List<Team> {
  claim swaps.does_no_harm(before, result)

  var teams: List<Team> = before

  // Spreading the latecomers can make new links, which free more visits to move.
  while leveling.level_loads(edit teams, judge_count, late) {
    invariant swaps.does_no_harm(before, teams)

    mixing.spread(edit teams, before, judge_count, late)
  }

  teams
}
