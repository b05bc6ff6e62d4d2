// Halls for the tests of dealing and evening out, which need no server.
import ./dealer
import ./evening_out
import ./swaps { Team }

pub fn open_teams(project_count: Size, judge_count: Size) -> List<Team> {
  List.filled(project_count, Team { eligible: List.filled_by(judge_count, judge => judge) })
}

// Each byte's bits say which of eight judges may visit one project.
pub fn teams_from(masks: [u8]) -> List<Team> {
  masks.map(mask => Team {
    eligible: [0, 1, 2, 3, 4, 5, 6, 7].filter(bit => ((Int(mask) >> bit) & 1) == 1),
  })
}

// A dealt hall, in which `late_count` more judges may go anywhere.
pub fn joined_late(
  project_count: Size,
  early_count: Size,
  late_count: Size,
  visits_each: Int,
) -> List<Team> {
  var teams = dealt(open_teams(project_count, early_count), early_count, visits_each)
  for edit team in teams {
    team.eligible += List.filled_by(late_count, i => Int(early_count + i))
  }

  teams
}

// ## Any hall that schools, scores and hand-picking could leave

pub const panel_size = 8

pub type DrawnJudge = Int where 0 <= it < panel_size
pub type Few<T> = List<T> where it.size <= 4
pub data DrawnVisit { judge: DrawnJudge, is_fixed: Bool }
pub data DrawnProject { visits: Few<DrawnVisit>, barred: Few<DrawnJudge> }

pub fn DrawnProject.team(self) -> Team {
  var team = Team { eligible: [] }
  for judge in 0..panel_size {
    if @visits.first_where(it => it.judge == judge) is some(visit) {
      team.judges.push(judge)
      if not visit.is_fixed { team.movable.push(judge) }
    } else if not @barred.has(judge) {
      team.eligible.push(judge)
    }
  }

  team
}

// ## Changing a hall

// This leaves `swaps.swap` alone, since the code that's tested uses that.
pub fn move_visit(edit team: Team, from: Int, to: Int) {
  team.judges = team.judges.filter(judge => judge != from) + [to]
  team.movable = team.movable.filter(judge => judge != from) + [to]
  team.eligible = team.eligible.filter(judge => judge != to) + [from]
}

// Returns the teams as they are after a deal.
pub fn dealt(take teams: List<Team>, judge_count: Size, visits_each: Int) -> List<Team> {
  for addition in dealer.top_up(teams, judge_count, visits_each) {
    edit team = teams[addition.project]
    expect team.eligible.has(addition.judge)
    team.eligible.retain(judge => judge != addition.judge)
    team.judges.push(addition.judge)
    team.movable.push(addition.judge)
  }

  teams
}

// Returns the teams as they are after evening out, and checks that each move was allowed.
pub fn evened_out(take teams: List<Team>, judge_count: Size) -> List<Team> {
  for move in evening_out.plan(teams, judge_count) {
    edit team = teams[move.project]
    expect team.movable.has(move.from) and team.eligible.has(move.to)
    move_visit(edit team, move.from, move.to)
    team.marked_late.retain(judge => judge != move.from)
    if move.is_to_latecomer { team.marked_late.push(move.to) }
  }

  teams
}

// ## Measuring a hall

pub fn loads_of(teams: [Team], judge_count: Size) -> List<Int> {
  List.filled_by(judge_count, judge => Int(teams.count(team => team.judges.has(judge))))
}

pub fn late_counts(teams: [Team], early_count: Int) -> List<Int> {
  teams.map(team => Int(team.judges.count(judge => judge >= early_count)))
}

pub fn are_even(counts: [Int]) -> Bool { counts.all(a => counts.all(b => a - b <= 1)) }

// Everyone whom a chain of shared projects joins to this judge. It leaves Circles alone, since the
// dealer uses that.
pub fn linked_to(judge: Int, teams: [Team]) -> Set<Int> {
  var found = Set.of([judge])
  loop {
    crossing = teams.first_where(
      team => 0 < team.judges.count(it => found.has(it)) < team.judges.size
    ) else return found
    for colleague in crossing.judges { found.add(colleague) }
  }
}

// Whether the two judges would be linked if one gave the other their visit to this project.
pub fn would_be_linked(take teams: List<Team>, project: Int, from: Int, to: Int) -> Bool {
  move_visit(edit teams[project], from, to)
  linked_to(from, teams).has(to)
}
