// Deals visits to the projects that are short of them. It only proposes: visits.stet checks each
// visit before it's saved. Projects and judges are numbered from 0.
import random
import ./latecomers { Latecomers }
import ./leveling
import ./mixing
import ./swaps { Team, Transfer }
import ./workloads { Workloads }

pub data Addition { project: Int, judge: Int }

// Brings each project up to `visits_each` judges, or as near as its eligible judges allow.
pub fn top_up(teams: [Team], judge_count: Size, visits_each: Int) -> List<Addition> {
  var deal = Deal(teams, judge_count, visits_each)
  deal.fill_seats(visits_each)

  // The passes that follow move only the new visits, and none breaks a link.
  if deal.is_later {
    mixing.spread(edit deal.teams, teams, judge_count, deal.late)
  } else {
    // By chance, the last projects may be from the schools of the judges who are a visit short. A
    // later deal isn't leveled, since it gives up even loads on purpose, for links and escorts.
    _ = leveling.level_loads(edit deal.teams, judge_count, deal.late)
  }

  // This is last, since it costs even loads, and so should only make the links that are still
  // missing after any other move.
  link_circles(edit deal.teams, judge_count)
  deal.additions()
}

// ## Filling the seats

type Deal {
  teams: List<Team>,  // Only the visits that this deal has added are movable.
  workloads: Workloads,
  waiting: List<Int>,  // the projects that are still to be dealt
  is_later: Bool,      // whether any judge was at work before this deal
  late: Latecomers,
  escort_limits: List<Int>,  // the load up to which each judge is sent along with latecomers
}

fn Deal.new(teams: [Team], judge_count: Size, visits_each: Int) -> Deal {
  workloads = Workloads(teams, judge_count)
  seats = teams.map(team => (visits_each - team.judges.size).clamp(0, team.eligible.size))
  in_play = workloads.loads_in_play(teams)
  even_share = if in_play.is_empty() { 0 } else { (in_play.sum() + seats.sum()) / in_play.size }

  // A tie goes to the first eligible judge. If every project had them in one order, judges would
  // meet only their neighbors in it, and the corrections' errors would add up along that chain. The
  // seed is fixed, so that the same hall always gets the same deal.
  var rng = random.new(0)
  var starting = teams.map(team => Team { judges: team.judges, eligible: team.eligible })
  for edit team in starting { rng.shuffle(edit team.eligible) }

  Deal {
    teams: starting,
    // Those with the least choice go first, so that the rest can even out the loads.
    waiting: numbers(teams.size).filter(i => seats[i] > 0).sorted_by(i => teams[i].eligible.size),
    is_later: workloads.loads.any(load => load > 0),
    late: Latecomers.behind(teams, workloads),
    escort_limits: workloads.loads.map(load => max(load + 1, even_share)),
    workloads,
  }
}

fn Deal.fill_seats(edit self, visits_each: Int) {
  while @next_project() is some(project) {
    while @teams[project].judges.size < visits_each {
      judge = @best_judge(@teams[project]) else break
      @send(judge, project)
    }
  }
}

// A project that's out of reach waits until one of its eligible judges has been linked elsewhere.
fn Deal.next_project(edit self) -> Int? {
  if @waiting.is_empty() { return none }
  @waiting.remove(@waiting.find_where(project => not @is_out_of_reach(project)) else 0)
}

// Whether, in a later deal, no judge who is at work has this project or may be sent to it.
fn Deal.is_out_of_reach(self, project: Int) -> Bool {
  team = @teams[project]
  @is_later and team.judges.is_empty() and team.eligible.all(judge => @workloads.loads[judge] == 0)
}

// In a later deal links come first. Next is an *escort*, who is an earlier judge for a project that
// would have only latecomers, and then even loads.
fn Deal.best_judge(self, team: Team) -> Int? {
  stranded = @waiting.first_where(project => @is_out_of_reach(project))
  needs_escort = not @late.is_nobody() and team.judges.all(judge => @late.has(judge))
  team.eligible.min_by(judge => {
    links_here = @is_later and @workloads.brings_link(judge, team.judges)
    links_stranded = stranded is some(project) and @teams[project].eligible.has(judge)
    escorts =
      needs_escort and not @late.has(judge) and @workloads.loads[judge] < @escort_limits[judge]
    (not links_here, not links_stranded, not escorts, @cost(judge, team.judges))
  })
}

// The lowest cost is that of the least busy judge, then one who links two circles, and then one who
// has shared the fewest projects with these colleagues.
fn Deal.cost(self, judge: Int, colleagues: [Int]) -> (Int, Bool, Int) {
  is_linked = colleagues.any(colleague => @workloads.circles.are_linked(colleague, judge))
  (@workloads.loads[judge], is_linked, @workloads.count_shared(judge, colleagues))
}

fn Deal.send(edit self, judge: Int, project: Int) {
  edit team = @teams[project]
  @workloads.add(judge, team.judges)
  team.judges.push(judge)
  team.movable.push(judge)
  team.eligible.retain(other => other != judge)
}

fn Deal.additions(self) -> List<Addition> {
  numbers(@teams.size)
    .flat_map(project => @teams[project].movable.map(judge => Addition { project, judge }))
}

// ## Linking

// Even loads can leave two circles apart, as when only guests may see the host school's projects.
fn link_circles(edit teams: List<Team>, judge_count: Size) {
  while best_link(teams, judge_count) is some(transfer) {
    swaps.swap(edit teams, transfer.from, transfer.to, [transfer.project])
  }
}

// The visit that joins two circles at the least cost to the loads.
fn best_link(teams: [Team], judge_count: Size) -> Transfer? {
  claim if result is some(transfer) { transfer.is_allowed(teams) }

  workloads = Workloads(teams, judge_count)
  var best: Transfer? = none, widest_gap = Int.min_value()
  for project, team in teams {
    to = team.eligible
        .filter(judge => workloads.brings_link(judge, team.judges))
        .min_by(judge => workloads.loads[judge])
      else continue
    for from in team.movable {
      gap = workloads.loads[from] - workloads.loads[to]
      if gap > widest_gap and swaps.keeps_links(teams, judge_count, from, to, [project]) {
        widest_gap = gap
        best = Transfer { project, from, to }
      }
    }
  }

  best
}

fn numbers(count: Size) -> List<Int> { List.filled_by(count, i => i) }
