// Each pair is a judge and their total.
fn by(pairs: [(Int, Int)]) -> List<Verdict> {
  pairs.map(((judge, total)) => Verdict { judge, total })
}

fn leans_of(projects: [List<Verdict>], judge_count: Size) -> List<Points> {
  measure(projects, judge_count).map(lean => to_points(lean.amount))
}

test "two judges who are ten apart meet in the middle" {
  expect leans_of([by([(0, 40), (1, 30)]), by([(0, 25), (1, 15)])], 2) == [5.0, -5.0]
}

test "a judge who was dealt the weak projects isn't taken to be harsh" {
  projects = [by([(0, 45), (1, 45)]), by([(1, 15), (2, 15)]), by([(2, 10)])]
  expect leans_of(projects, 3) == [0.0, 0.0, 0.0]
}

test "a fair judge isn't taken to be generous for being paired with a harsh one" {
  // Judge 1 gives six less than the rest would, and judge 0 has met only them.
  projects = [by([(0, 30), (1, 24)]), by([(1, 34), (2, 40)]), by([(2, 20), (3, 20)])]
  expect leans_of(projects, 4) == [2.0, -4.0, 2.0, 2.0]
}

test "circles that never meet are centered apart, and a lone judge is left as they are" {
  projects = [by([(0, 44), (1, 40)]), by([(2, 10), (3, 20)]), by([(4, 50)]), by([])]
  expect leans_of(projects, 6) == [2.0, -2.0, -5.0, 5.0, 0.0, 0.0]
  expect leans_of([], 0).is_empty()
}

expect to_points(30.125 - 1e-12) == to_points(30.125 + 1e-12)

// ## Generated fairs

type Middling = Int where 15 <= it <= 40
type Slant = Int where -10 <= it <= 10

// Each of six judges may have scored a project.
type Sheet = [Middling?; 6]

fn verdicts_on(sheets: [Sheet]) -> List<List<Verdict>> {
  sheets.map(sheet => [0, 1, 2, 3, 4, 5].filter_map(judge => sheet[judge].map(total => Verdict {
    judge,
    total,
  })))
}

test "once corrected, no judge runs above or below their colleagues" (sheets: List<Sheet>) {
  projects = verdicts_on(sheets)
  found = measure(projects, 6)
  var left_over = [0.0; 6]
  for verdicts in projects {
    corrected = verdicts.map(it => F64(it.total) - found[it.judge].amount)
    for i, verdict in verdicts {
      left_over[verdict.judge] += corrected[i] - corrected.sum() / F64(corrected.size)
    }
  }

  for gap in left_over { expect gap.abs() < 1e-6 }
  expect found.sum(lean => lean.amount * F64(lean.shared)).abs() < 1e-6
}

test "with steady judges, a result doesn't depend on which of them stopped by" (
  merits: List<(Middling, [Bool; 6])>,
  slants: [Slant; 6],
) {
  // Judge 0 sees every project, so that all the judges are linked.
  projects = merits.map(((merit, visited)) => {
    [0, 1, 2, 3, 4, 5]
      .filter(judge => judge == 0 or visited[judge])
      .map(judge => Verdict { judge, total: merit + slants[judge] })
  })

  found = measure(projects, 6)
  for i, verdicts in projects {
    lead = adjusted_score(verdicts, found) - adjusted_score(projects[0], found)
    expect lead == Points.units(100 * (merits[i].0 - merits[0].0))
  }
}

test "a better mark never costs a project ground against another" (sheets: List<Sheet>) {
  before = verdicts_on(sheets).filter(verdicts => not verdicts.is_empty())
  if before.is_empty() { return }
  var after = copy before
  after[0][0].total += 10

  (old_leans, new_leans) = (measure(before, 6), measure(after, 6))
  gains = List.filled_by(
    before.size,
    i => adjusted_score(after[i], new_leans) - adjusted_score(before[i], old_leans),
  )

  // Each score is rounded by itself, so equal gains can show as a hundredth apart.
  for gain in gains { expect gains[0] + 0.01 >= gain }
}
