// Works out who should visit what. It only proposes: visits.stet checks each visit before it's
// saved. Projects and judges are numbered from 0.
import ./circles { Circles }

// One project's judges. `movable` are those of `judges` whose visit may go to someone else, and
// `eligible` are the others who may be sent to it.
pub data Team { judges: List<Int> = [], movable: List<Int> = [], eligible: List<Int> }

pub data Addition { project: Int, judge: Int }
pub data Move { project: Int, from: Int, to: Int }

// What the visits so far add up to.
type Tally { loads: List<Int>, circles: Circles, shared: Map<(Int, Int), Int> = Map() }

fn Tally.new(teams: [Team], judge_count: Size) -> Tally {
  var tally = Tally { loads: List.filled(judge_count, 0), circles: Circles(judge_count, []) }
  for team in teams {
    for i, judge in team.judges { tally.add(judge, team.judges[..i]) }
  }

  tally
}

fn pair(a: Int, b: Int) -> (Int, Int) { (min(a, b), max(a, b)) }

fn Tally.add(edit self, judge: Int, colleagues: [Int]) {
  @loads[judge] += 1
  for colleague in colleagues {
    @shared.get_or_insert(pair(judge, colleague), 0) += 1
    @circles.join([colleague, judge])
  }
}

// The circles stay as they are, since a visit is only given up where that breaks no link.
fn Tally.remove(edit self, judge: Int, colleagues: [Int]) {
  @loads[judge] -= 1
  for colleague in colleagues { @shared.get_or_insert(pair(judge, colleague), 0) -= 1 }
}

// The judge with the lowest cost is sent. That's the least busy, then one who links two circles,
// and then one who has shared the fewest projects with these colleagues.
fn Tally.cost(self, judge: Int, colleagues: [Int]) -> (Int, Bool, Int) {
  is_linked = colleagues.any(colleague => @circles.are_linked(colleague, judge))
  (
    @loads[judge],
    is_linked,
    colleagues.sum(colleague => @shared.get(pair(judge, colleague)) else 0),
  )
}

// Whether this judge is at work, and would link these colleagues to a circle that they aren't in.
fn Tally.brings_link(self, judge: Int, colleagues: [Int]) -> Bool {
  @loads[judge] > 0 and not colleagues.any(colleague => @circles.are_linked(colleague, judge))
}

// Whether a judge who is at work has this project, or may be sent to it.
fn Tally.can_reach(self, team: Team) -> Bool {
  not team.judges.is_empty() or team.eligible.any(judge => @loads[judge] > 0)
}

// Brings each project up to `visits_each` judges, or as near as its eligible judges allow. If some
// judges are already at work, linking the others to them comes before even loads.
pub fn top_up(teams: [Team], judge_count: Size, visits_each: Int) -> List<Addition> {
  var tally = Tally(teams, judge_count), additions = List<Addition>()
  is_later = tally.loads.any(load => load > 0)

  // Those with the least choice go first, so that the rest can even out the loads.
  var waiting = numbers(teams.size)
    .filter(i => teams[i].judges.size < visits_each and not teams[i].eligible.is_empty())
    .sorted_by(i => teams[i].eligible.size)
  while not waiting.is_empty() {
    // A project that only newcomers may visit waits until one of them has been linked elsewhere.
    project =
      waiting.remove(waiting.find_where(i => not is_later or tally.can_reach(teams[i])) else 0)
    unreached = waiting.first_where(i => is_later and not tally.can_reach(teams[i]))

    var judges = copy teams[project].judges
    while judges.size < visits_each {
      free = teams[project].eligible.filter(it => not judges.has(it))
      judge = free.min_by(it => {
        links_here = is_later and tally.brings_link(it, judges)
        links_next = unreached is some(next)
          and teams[next].eligible.has(it)
          and not tally.can_reach(teams[next])
        (not links_here, not links_next, tally.cost(it, judges))
      }) else break

      tally.add(judge, judges)
      judges.push(judge)
      additions.push(Addition { project, judge })
    }
  }

  additions
}

// Moves visits from the busiest judges to those with at least two fewer, as when one arrives late,
// but never at the cost of a link. The moves have to be made in order.
pub fn even_out(take teams: List<Team>, judge_count: Size) -> List<Move> {
  var tally = Tally(teams, judge_count), moves = List<Move>()
  while best_move(teams, tally) is some(move) {
    staying = teams[move.project].judges.filter(judge => judge != move.from)
    tally.remove(move.from, staying)
    tally.add(move.to, staying)
    teams[move.project].swap(move.from, move.to)
    moves.push(move)
  }

  moves
}

// The least busy judge who can take a visit is given one.
fn best_move(teams: [Team], tally: Tally) -> Move? {
  for to in numbers(tally.loads.size).sorted_by(judge => tally.loads[judge]) {
    if best_move_to(to, teams, tally) is some(move) { return move }
  }

  none
}

// Judges work down their lists, so the last projects are the least likely to be in mid-visit.
fn best_move_to(to: Int, teams: [Team], tally: Tally) -> Move? {
  var best: Move? = none, widest_gap = 1
  for project, team in reverse teams {
    for from in team.movable {
      gap = tally.loads[from] - tally.loads[to]
      if gap <= widest_gap or not team.eligible.has(to) { continue }

      // This spares a search of the hall for each project that has only one judge.
      if team.judges.size == 1 and not tally.circles.are_linked(from, to) { continue }
      if swap_links(teams, tally.loads.size, from, to, [project]) {
        widest_gap = gap
        best = Move { project, from, to }
      }
    }
  }

  best
}

// Whether two judges would be linked if they changed places in these projects. If so, the swap
// separates nobody, since a chain that ran through one of them can run through both.
fn swap_links(teams: [Team], judge_count: Size, a: Int, b: Int, projects: [Int]) -> Bool {
  var after = Circles(judge_count, [])
  for project, team in teams {
    if projects.has(project) {
      after.join(swapped(team.judges, a, b))
    } else {
      after.join(team.judges)
    }
  }

  after.are_linked(a, b)
}

fn Team.swap(edit self, a: Int, b: Int) {
  @judges = swapped(@judges, a, b)
  @movable = swapped(@movable, a, b)
  @eligible = swapped(@eligible, a, b)
}

fn swapped(judges: [Int], a: Int, b: Int) -> List<Int> {
  judges.map(judge => if judge == a { b } else if judge == b { a } else { judge })
}

fn numbers(count: Size) -> List<Int> { List.filled_by(count, i => i) }
