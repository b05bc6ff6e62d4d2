import random
import ./circles { Circles }
import ./leans { Verdict }
import ./sample_halls {
  DrawnJudge, DrawnProject, are_even, dealt, joined_late, late_counts, linked_to, loads_of,
  move_visit, open_teams, panel_size, teams_from, would_be_linked,
}

test "with no conflicts the loads are even, and all the judges are linked if they can be" {
  for project_count in 0..=30 {
    for judge_count in 2..=12 {
      for visits_each in 2..=4 {
        teams = dealt(open_teams(project_count, judge_count), judge_count, visits_each)
        loads = loads_of(teams, judge_count).sorted()
        expect loads[judge_count - 1] - loads[0] <= 1

        if project_count * (visits_each - 1) < judge_count - 1 { continue }
        linked = Circles(judge_count, teams.map(team => team.judges))
        for judge in 0..judge_count { expect linked.label(judge) == linked.label(0) }
      }
    }
  }
}

test "each project gets as many eligible judges as it can, each once" (masks: List<u8>) {
  wanted = teams_from(masks)
  teams = dealt(wanted, 8, 3)
  for i, team in teams { expect team.judges.size == min(3, wanted[i].eligible.size) }
  expect top_up(teams, 8, 3).is_empty()
}

test "judges are mixed, and not sent round in fixed teams" {
  teams = dealt(open_teams(20, 6), 6, 3)
  (a, b) = (each(0..6), each(0..6))
  expect teams.any(team => team.judges.has(a) and team.judges.has(b))
}

test "a project with little choice doesn't overload its judges, but for a visit that links them" {
  narrow = List.filled(2, Team { eligible: [0, 1] })
  expect loads_of(dealt(open_teams(4, 4) + narrow, 4, 2), 4) == [3, 3, 3, 3]
  loads = loads_of(dealt(open_teams(2, 4) + narrow, 4, 2), 4)
  expect loads[..2].sorted() == [2, 3] and loads[2..].sorted() == [1, 2]
}

test "a project that only newcomers may visit is linked through one who may go elsewhere" {
  teams = [
    Team { judges: [0, 1], eligible: [] },
    Team { eligible: [2, 3, 5] },
    Team { eligible: [0, 1, 4, 5] },
  ]
  expect dealt(teams, 6, 2).map(team => team.judges.sorted()) is [[0, 1], [2 | 3, 5], [0 | 1, 5]]
}

test "a newcomer who was sent to a late project by hand is linked by the next deal" {
  teams = [Team { judges: [0, 1], eligible: [2, 3] }, Team { judges: [2], eligible: [0, 1, 3] }]
  expect top_up(teams, 4, 2) is [Addition { project: 1, judge: 0 | 1 }]
}

test "a few visits that were picked by hand beforehand leave a deal even and linked" {
  (picked, visits_each) = (each(1..=6), each(2, 3, 4))
  for project_count in 12..=24 {
    for judge_count in 7..=10 {
      var teams = open_teams(project_count, judge_count)
      for judge in 0..picked {
        teams[judge] = Team {
          judges: [judge],
          eligible: teams[judge].eligible.filter(it => it != judge),
        }
      }

      after = dealt(teams, judge_count, visits_each)
      expect are_even(loads_of(after, judge_count)) and linked_to(0, after).size == judge_count
    }
  }
}

test "a later deal spreads latecomers evenly among the earlier judges, without overloading those" {
  (late_count, visits_each) = (Size(each(2, 3, 9)), each(2, 3, 4))
  for added in 1..=24 {
    for early_count in 4..=7 {
      judge_count = early_count + late_count
      before =
        joined_late(12, early_count, late_count, visits_each) + open_teams(added, judge_count)
      after = dealt(before, judge_count, visits_each)
      counts = late_counts(after[12..], early_count)
      expect are_even(counts) and counts.count(it => it < visits_each) >= min(added, early_count)

      even_share = ((12 + added) * visits_each).ceil_div(judge_count)

      // The earlier judges also have to fill whatever seats there are too few latecomers for.
      unavoidable = (12 * visits_each + added * (visits_each - late_count)).ceil_div(early_count)
      (had, has) = (loads_of(before, judge_count), loads_of(after, judge_count))
      for judge in 0..judge_count {
        expect has[judge] <= max(had[judge] + 1, max(even_share, unavoidable))
      }
    }
  }
}

// ## Any hall

test "a later deal links the judges of every project that a judge at work may visit" (
  hall: List<DrawnProject>,
  first_newcomer: DrawnJudge,
) {
  before = hall.map(project => {
    DrawnProject {
      ..project,
      visits: project.visits.filter(it => it.judge < first_newcomer),
    }.team()
  })

  at_work = before.flat_map(team => team.judges)
  after = dealt(before, panel_size, each(2, 3))
  for project, team in after {
    if not before[project].eligible.any(judge => at_work.has(judge)) { continue }
    linked = linked_to(team.judges[0], after)
    expect at_work.any(judge => linked.has(judge))
  }
}

test "no visit that a deal adds could have gone to a judge at work, and made a new link" (
  hall: List<DrawnProject>,
  is_first: Bool,
) {
  before = hall.map(it => DrawnProject { ..it, visits: it.visits.filter(_ => not is_first) }.team())
  teams = dealt(before, panel_size, each(2, 3))
  loads = loads_of(teams, panel_size)
  for project, team in teams {
    for from in team.judges.filter(judge => not before[project].judges.has(judge)) {
      linked = linked_to(from, teams)
      for to in team.eligible.filter(judge => loads[judge] > 0 and not linked.has(judge)) {
        expect not would_be_linked(teams, project, from, to)
      }
    }
  }
}

// ## A first deal among a few schools

type DrawnSchool = Int where 0 <= it < 3
type DrawnPanel = List<DrawnSchool?> where it.size <= panel_size

test "with two visits or more for each judge, a first deal links all whom their schools allow" (
  entered: List<DrawnSchool>,
  panel: DrawnPanel,
) {
  before = entered.map(school => Team {
    eligible: numbers(panel.size).filter(judge => panel[judge] != school),
  })

  teams = dealt(before, panel.size, each(2, 3, 4))
  if loads_of(teams, panel.size).any(load => load < 2) { return }
  everyone_everywhere = before.map(team => Team { judges: team.eligible, eligible: [] })
  for judge in 0..panel.size {
    expect linked_to(judge, teams).size == linked_to(judge, everyone_everywhere).size
  }
}

// ## How well a deal serves the correction

// Each project's adjusted score, given each visit's total.
fn adjusted(projects: [List<Verdict>], judge_count: Size) -> List<F64> {
  found = leans.measure(projects, judge_count)
  projects.map(verdicts => F64(leans.adjusted_score(verdicts, found).units) / 100.0)
}

test "at two visits each, one odd score moves few other projects, whichever it is" {
  teams = dealt(open_teams(120, 40), 40, 2)
  expect loads_of(teams, 40).all(load => load == 6) and linked_to(0, teams).size == 40
  for odd in 0..240 {
    var projects = teams.map(team => team.judges.map(judge => Verdict { judge, total: 30 }))
    projects[odd / 2][odd % 2].total = 40
    var others = adjusted(projects, 40)
    _ = others.remove(odd / 2)
    expect others.count(score => (score - 30.0).abs() > 0.5) <= 25
  }
}

fn standard_deviation(values: [F64]) -> F64 {
  mean = values.sum() / F64(values.size)
  (values.sum(value => (value - mean) * (value - mean)) / F64(values.size)).sqrt()
}

// How far the adjusted scores are from the projects' worths, over 60 simulated fairs.
fn mean_error(teams: [Team], judge_count: Size) -> F64 {
  var rng = random.new(1), errors = 0.0
  for _ in 0..60 {
    worths = List.filled_by(teams.size, _ => 28.0 + 5.0 * rng.normal())
    slants = List.filled_by(judge_count, _ => 3.0 * rng.normal())
    projects = List.filled_by(teams.size, i => teams[i].judges.map(judge => Verdict {
      judge,
      total: (worths[i] + slants[judge] + 3.0 * rng.normal()).round().to_int_clamped(0, 50),
    }))

    scores = adjusted(projects, judge_count)
    errors += standard_deviation(List.filled_by(teams.size, i => scores[i] - worths[i]))
  }

  errors / 60.0
}

// Projects and judges are spread evenly over eight schools, if any, and listed in one of two ways.
type Listing = no_schools | school_by_school | in_turn

fn listed_teams(project_count: Size, judge_count: Size, listing: Listing) -> List<Team> {
  List.filled_by(project_count, project => Team {
    eligible: numbers(judge_count).filter(judge => match listing {
      :no_schools => true
      :school_by_school => 8 * judge / judge_count != 8 * project / project_count
      :in_turn => judge % 8 != project % 8
    }),
  })
}

test "after a first deal, the adjusted scores are near the projects' worths" {
  (judge_count, visits_each, limit) = each((Size(40), 2, 2.8), (80, 2, 2.8), (40, 3, 2.0))
  before = listed_teams(3 * judge_count, judge_count, each(Listing.all))
  teams = dealt(before, judge_count, visits_each)
  expect mean_error(teams, judge_count) < limit
  expect are_even(loads_of(teams, judge_count)) and linked_to(0, teams).size == judge_count
}

// The same loads, with judges changing places at random wherever both may.
fn shuffled(take teams: List<Team>) -> List<Team> {
  var rng = random.new(2)
  for _ in 0..20 * teams.size {
    (here, there) = (rng.below(teams.size), rng.below(teams.size))
    a = rng.choice(teams[here].movable) else continue
    b = rng.choice(teams[there].movable) else continue
    if not teams[here].eligible.has(b) or not teams[there].eligible.has(a) { continue }
    move_visit(edit teams[here], a, b)
    move_visit(edit teams[there], b, a)
  }

  teams
}

type PanelSize = Int where 16 <= it <= 64
type Load = Int where 5 <= it <= 10
type VisitsEach = Int where 2 <= it <= 4

test "in any hall, a deal serves the correction about as well as a shuffle of the same loads" (
  judge_count: PanelSize,
  load: Load,
  visits_each: VisitsEach,
  listing: Listing,
  has_one_picked: Bool,
) {
  set_time_limit(2m)
  var before = listed_teams(judge_count * load / visits_each, judge_count, listing)
  if has_one_picked { before[0].judges.push(before[0].eligible.remove(0)) }
  teams = dealt(before, judge_count, visits_each)
  expect mean_error(teams, judge_count) < 1.05 * mean_error(shuffled(teams), judge_count)
}
