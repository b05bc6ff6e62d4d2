// Works out who should visit what. It only proposes: visits.stet checks each visit before it's
// saved. Projects and judges are numbered from 0.
import random
import ./circles { Circles }
import ./mixing
import ./moves { Move }
import ./swaps { Team }

pub data Addition { project: Int, judge: Int }

// What the visits so far add up to. `shared` counts the projects that each two judges both have.
type Tally { loads: List<Int>, circles: Circles, shared: List<List<Int>> }

fn Tally.new(teams: [Team], judge_count: Size) -> Tally {
  var tally = Tally {
    loads: List.filled(judge_count, 0),
    circles: Circles(judge_count, []),
    shared: List.filled(judge_count, List.filled(judge_count, 0)),
  }

  for team in teams {
    for i, judge in team.judges { tally.add(judge, team.judges[..i]) }
  }

  tally
}

fn Tally.add(edit self, judge: Int, colleagues: [Int]) {
  @loads[judge] += 1
  for colleague in colleagues {
    @shared[judge][colleague] += 1
    @shared[colleague][judge] += 1
    @circles.join([colleague, judge])
  }
}

// The circles stay as they are, since a visit is only given up where that breaks no link.
fn Tally.remove(edit self, judge: Int, colleagues: [Int]) {
  @loads[judge] -= 1
  for colleague in colleagues {
    @shared[judge][colleague] -= 1
    @shared[colleague][judge] -= 1
  }
}

// The lowest cost is that of the least busy judge, then one who links two circles, and then one who
// has shared the fewest projects with these colleagues.
fn Tally.cost(self, judge: Int, colleagues: [Int]) -> (Int, Bool, Int) {
  is_linked = colleagues.any(colleague => @circles.are_linked(colleague, judge))
  (@loads[judge], is_linked, @count_shared(judge, colleagues))
}

fn Tally.count_shared(self, judge: Int, colleagues: [Int]) -> Int {
  colleagues.sum(colleague => @shared[judge][colleague])
}

// Whether this judge is at work, and would link these colleagues to a circle that they aren't in.
fn Tally.brings_link(self, judge: Int, colleagues: [Int]) -> Bool {
  @loads[judge] > 0 and not colleagues.any(colleague => @circles.are_linked(colleague, judge))
}

// Whether a judge who is at work has this project, or may be sent to it.
fn Tally.can_reach(self, team: Team) -> Bool {
  not team.judges.is_empty() or team.eligible.any(judge => @loads[judge] > 0)
}

// The loads of the judges who could gain or lose a visit, which leaves out any who are away.
fn Tally.loads_in_play(self, teams: [Team]) -> List<Int> {
  numbers(@loads.size)
    .filter(judge => teams.any(team => team.eligible.has(judge) or team.movable.has(judge)))
    .map(judge => @loads[judge])
}

// Which judges have no visits, or are a whole visit below the average, as latecomers are.
fn Tally.who_is_behind(self, teams: [Team]) -> List<Bool> {
  in_play = @loads_in_play(teams)
  @loads.map(load => load == 0 or (load + 1) * in_play.size <= in_play.sum())
}

// ## Dealing

// Brings each project up to `visits_each` judges, or as near as its eligible judges allow.
pub fn top_up(teams: [Team], judge_count: Size, visits_each: Int) -> List<Addition> {
  var deal = Deal(teams, judge_count, visits_each)
  while deal.next_project() is some(project) {
    while deal.teams[project].judges.size < visits_each {
      judge = deal.best_judge(deal.teams[project]) else break
      deal.send(judge, project)
    }
  }

  // By chance, the last projects may be from the schools of the judges who are still a visit short.
  if not deal.is_later { _ = level_loads(edit deal.teams, deal.is_late) }
  mixing.spread(edit deal.teams, teams, deal.is_late)
  while best_link(deal.teams, judge_count) is some(move) {
    swaps.swap(edit deal.teams, move.from, move.to, [move.project])
  }

  numbers(teams.size)
    .flat_map(project => deal.teams[project].movable.map(judge => Addition { project, judge }))
}

type Deal {
  teams: List<Team>,  // Only the visits that this deal has added are movable.
  tally: Tally,
  waiting: List<Int>,  // the projects that are still to be dealt
  is_later: Bool,      // whether any judge was at work before this deal
  is_late: List<Bool>,
  escort_limits: List<Int>,  // the load up to which each judge is sent along with latecomers
}

fn Deal.new(teams: [Team], judge_count: Size, visits_each: Int) -> Deal {
  tally = Tally(teams, judge_count)
  seats = teams.map(team => (visits_each - team.judges.size).clamp(0, team.eligible.size))
  in_play = tally.loads_in_play(teams)
  even_share = if in_play.is_empty() { 0 } else { (in_play.sum() + seats.sum()) / in_play.size }

  // A tie goes to the first eligible judge. If every project had them in one order, judges would
  // meet only their neighbors in it, and the corrections' errors would add up along that chain. The
  // seed is fixed, so that the same hall always gets the same deal.
  var rng = random.new(0)
  var starting = teams.map(team => Team { judges: team.judges, eligible: team.eligible })
  for edit team in starting { rng.shuffle(edit team.eligible) }

  Deal {
    teams: starting,
    // Those with the least choice go first, so that the rest can even out the loads.
    waiting: numbers(teams.size).filter(i => seats[i] > 0).sorted_by(i => teams[i].eligible.size),
    is_later: tally.loads.any(load => load > 0),
    is_late: tally.who_is_behind(teams),
    escort_limits: tally.loads.map(load => max(load + 1, even_share)),
    tally,
  }
}

// A project that only newcomers may visit waits until one of them has been linked elsewhere.
fn Deal.next_project(edit self) -> Int? {
  if @waiting.is_empty() { return none }
  @waiting.remove(@waiting.find_where(project => not @is_out_of_reach(project)) else 0)
}

fn Deal.is_out_of_reach(self, project: Int) -> Bool {
  @is_later and not @tally.can_reach(@teams[project])
}

// In a later deal links come first, then giving each project an earlier judge, and then even loads.
fn Deal.best_judge(self, team: Team) -> Int? {
  stranded = @waiting.first_where(project => @is_out_of_reach(project))
  needs_escort = @is_late.has(true) and team.judges.all(judge => @is_late[judge])
  team.eligible.min_by(judge => {
    links_here = @is_later and @tally.brings_link(judge, team.judges)
    links_stranded = stranded is some(project) and @teams[project].eligible.has(judge)
    escorts = needs_escort and not @is_late[judge] and @tally.loads[judge] < @escort_limits[judge]
    (not links_here, not links_stranded, not escorts, @tally.cost(judge, team.judges))
  })
}

fn Deal.send(edit self, judge: Int, project: Int) {
  edit team = @teams[project]
  @tally.add(judge, team.judges)
  team.judges.push(judge)
  team.movable.push(judge)
  team.eligible.retain(other => other != judge)
}

// Even loads can leave two circles apart, as when only guests may see the host school's projects.
// This finds the visit that joins two of them at the least cost to the loads.
fn best_link(teams: [Team], judge_count: Size) -> Move? {
  claim if result is some(move) { is_allowed(move, teams) }

  tally = Tally(teams, judge_count)
  var best: Move? = none, widest_gap = Int.min_value()
  for project, team in teams {
    to = team.eligible
        .filter(judge => tally.brings_link(judge, team.judges))
        .min_by(judge => tally.loads[judge])
      else continue
    for from in team.movable {
      gap = tally.loads[from] - tally.loads[to]
      if gap > widest_gap and swaps.keeps_links(teams, judge_count, from, to, [project]) {
        widest_gap = gap
        best = Move { project, from, to, is_to_latecomer: false }
      }
    }
  }

  best
}

// ## Evening out

// Moves visits from the busiest judges to those with at least two fewer, as when one arrives late,
// but never at the cost of a link.
pub fn even_out(before: [Team], judge_count: Size) -> List<Move> {
  proved require moves.has_no_repeats(before)
  claim moves.are_harmless(result, before) and moves.are_distinct(result)

  var is_late = Tally(before, judge_count).who_is_behind(before)
  for team in before {
    for judge in team.latecomers { is_late[judge] = true }
  }

  moves.between(before, evened(before, is_late), is_late)
}

fn evened(before: [Team], is_late: [Bool]) -> List<Team> {
  claim swaps.does_no_harm(before, result)

  var teams: List<Team> = before

  // Spreading the latecomers can make new links, which free more visits to move.
  while level_loads(edit teams, is_late) {
    invariant swaps.does_no_harm(before, teams)

    mixing.spread(edit teams, before, is_late)
  }

  teams
}

// Returns whether any visit moved.
fn level_loads(edit teams: List<Team>, is_late: [Bool]) -> Bool {
  claim swaps.does_no_harm(old teams, teams)

  var tally = Tally(teams, is_late.size), has_moved = false
  while best_move(teams, tally, is_late) is some(move) {
    invariant swaps.does_no_harm(old teams, teams)

    staying = teams[move.project].judges.filter(judge => judge != move.from)
    tally.remove(move.from, staying)
    tally.add(move.to, staying)
    swaps.swap(edit teams, move.from, move.to, [move.project])
    has_moved = true
  }

  has_moved
}

spec fn is_allowed(move: Move, teams: [Team]) -> Bool {
  0 <= move.project < teams.size
    and teams[move.project].movable.has(move.from)
    and teams[move.project].eligible.has(move.to)
    and swaps.would_link(teams, move.from, move.to, [move.project])
}

// The least busy judge who can take a visit is given one.
fn best_move(teams: [Team], tally: Tally, is_late: [Bool]) -> Move? {
  claim if result is some(move) { is_allowed(move, teams) }

  for to in numbers(is_late.size).sorted_by(judge => tally.loads[judge]) {
    if best_move_to(to, teams, tally, is_late) is some(move) { return move }
  }

  none
}

// The visit comes from the busiest judge, then from the team with the fewest latecomers, and then
// from the one that `to` has met least. Judges work down their lists, so a tie goes to the last
// project, which is the least likely to be in mid-visit.
fn best_move_to(to: Int, teams: [Team], tally: Tally, is_late: [Bool]) -> Move? {
  claim if result is some(move) { is_allowed(move, teams) }

  var best: Move? = none, lowest_cost = (0, 0, 0)
  for project, team in reverse teams {
    late_count = team.judges.count(judge => is_late[judge])
    shared = tally.count_shared(to, team.judges)
    for from in team.movable {
      gap = tally.loads[from] - tally.loads[to]
      cost = (-gap, late_count - Int(is_late[from]), shared - tally.shared[to][from])
      if gap < 2 or cost >= lowest_cost or not team.eligible.has(to) { continue }

      // This spares a search of the hall for each project that has only one judge.
      if team.judges.size == 1 and not tally.circles.are_linked(from, to) { continue }
      if swaps.keeps_links(teams, is_late.size, from, to, [project]) {
        lowest_cost = cost
        best = Move { project, from, to, is_to_latecomer: is_late[to] }
      }
    }
  }

  best
}

// Why no visit can go to a judge who has at least two fewer.
pub type Hindrance =
  | no_taker  // No such judge may be sent to its project.
  | fixed     // Each one that has a taker is scored, or was picked by hand.
  | links     // Each one that could otherwise move would leave its two judges unlinked.

// Returns none if a visit can be moved.
pub fn hindrance(teams: [Team], judge_count: Size) -> Hindrance? {
  tally = Tally(teams, judge_count)
  if best_move(teams, tally, tally.who_is_behind(teams)) is not none { return none }
  if teams.any(team => tally.has_taker(team.movable, team.eligible)) { return :links }
  if teams.any(team => tally.has_taker(team.judges, team.eligible)) { :fixed } else { :no_taker }
}

fn Tally.has_taker(self, givers: [Int], takers: [Int]) -> Bool {
  givers.any(from => takers.any(to => @loads[from] - @loads[to] >= 2))
}

fn numbers(count: Size) -> List<Int> { List.filled_by(count, i => i) }
