// Works out who should visit what. It only proposes: visits.stet checks each visit before it's
// saved. Projects and judges are numbered from 0.
import ./circles { Circles }

// One project's judges. `movable` are those of `judges` whose visit may go to someone else, and
// `eligible` are the others who may be sent to it.
pub data Team { judges: List<Int> = [], movable: List<Int> = [], eligible: List<Int> }

pub data Addition { project: Int, judge: Int }
pub data Move { project: Int, from: Int, to: Int }

// What the visits so far add up to.
type Tally { loads: List<Int>, circles: Circles, shared: Map<(Int, Int), Int> = Map() }

fn Tally.new(teams: [Team], judge_count: Size) -> Tally {
  var tally = Tally { loads: List.filled(judge_count, 0), circles: Circles(judge_count, []) }
  for team in teams {
    for i, judge in team.judges { tally.add(judge, team.judges[..i]) }
  }

  tally
}

fn pair(a: Int, b: Int) -> (Int, Int) { (min(a, b), max(a, b)) }

fn Tally.add(edit self, judge: Int, colleagues: [Int]) {
  @loads[judge] += 1
  for colleague in colleagues {
    @shared.get_or_insert(pair(judge, colleague), 0) += 1
    @circles.join([colleague, judge])
  }
}

// The judge with the lowest cost is sent. That's the least busy, then one who links two circles,
// and then one who has shared the fewest projects with these colleagues.
fn Tally.cost(self, judge: Int, colleagues: [Int]) -> (Int, Bool, Int) {
  is_linked = colleagues.any(colleague => @circles.label(colleague) == @circles.label(judge))
  (
    @loads[judge],
    is_linked,
    colleagues.sum(colleague => @shared.get(pair(judge, colleague)) else 0),
  )
}

// Brings each project up to `visits_each` judges, or as near as its eligible judges allow.
pub fn top_up(teams: [Team], judge_count: Size, visits_each: Int) -> List<Addition> {
  var tally = Tally(teams, judge_count), additions = List<Addition>()

  // Those with the least choice go first, so that the rest can even out the loads.
  for project in List.filled_by(teams.size, i => i).sorted_by(i => teams[i].eligible.size) {
    var judges = copy teams[project].judges
    while judges.size < visits_each {
      free = teams[project].eligible.filter(it => not judges.has(it))
      judge = free.min_by(it => tally.cost(it, judges)) else break
      tally.add(judge, judges)
      judges.push(judge)
      additions.push(Addition { project, judge })
    }
  }

  additions
}

// Moves visits from the busiest judges to those with at least two fewer, as when one arrives late.
// The moves have to be made in order.
pub fn even_out(take teams: List<Team>, judge_count: Size) -> List<Move> {
  var loads = Tally(teams, judge_count).loads, moves = List<Move>()
  while best_move(teams, loads) is some(move) {
    teams[move.project].hand_over(move.from, move.to)
    loads[move.from] -= 1
    loads[move.to] += 1
    moves.push(move)
  }

  moves
}

// Judges work down their lists, so the last projects are the least likely to be in mid-visit.
fn best_move(teams: [Team], loads: [Int]) -> Move? {
  var best: Move? = none, widest_gap = 1
  for project, team in reverse teams {
    from = team.movable.max_by(judge => loads[judge]) else continue
    to = team.eligible.min_by(judge => loads[judge]) else continue
    if loads[from] - loads[to] > widest_gap {
      widest_gap = loads[from] - loads[to]
      best = Move { project, from, to }
    }
  }

  best
}

fn Team.hand_over(edit self, from: Int, to: Int) {
  @judges = swapped(@judges, from, to)
  @movable = swapped(@movable, from, to)
  @eligible = swapped(@eligible, to, from)
}

fn swapped(judges: [Int], leaving: Int, coming: Int) -> List<Int> {
  judges.map(judge => if judge == leaving { coming } else { judge })
}
