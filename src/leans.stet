// Measures each judge's lean, which is how far they run above or below their colleagues.
//
// Comparing a judge's average with everyone's would punish one who was dealt weak projects, so only
// shared projects count. Even there, a fair judge looks generous beside a harsh one. So the leans
// are found together: once they're all taken off, no judge runs above or below their colleagues on
// the projects that they share. That's the least-squares fit of "score = merit + lean".
import ../share/rubric { Total }
import ../share/settings { Points }
import ./circles { Circles }

// One judge's total for a project. Judges are numbered from 0.
pub data Verdict { judge: Int, total: Total }

// `shared` counts the projects that it rests on. Leans can only be compared within a `circle`.
pub data Lean { amount: F64, shared: Int, circle: Int }

// `projects` has each project's verdicts. A judge who shares no project has a lean of zero.
pub fn measure(projects: [List<Verdict>], judge_count: Size) -> List<Lean> {
  shared_projects = projects.filter(verdicts => verdicts.size >= 2)
  linked = Circles(judge_count, shared_projects.map(verdicts => verdicts.map(it => it.judge)))
  var equations = Equations(judge_count), shared = List.filled(judge_count, 0)
  for verdicts in shared_projects {
    equations.add_project(verdicts)
    for verdict in verdicts { shared[verdict.judge] += 1 }
  }

  equations.center(linked, shared)
  amounts = equations.solve()
  List.filled_by(judge_count, judge => Lean {
    amount: amounts[judge],
    shared: shared[judge],
    circle: linked.label(judge),
  })
}

pub fn raw_score(verdicts: [Verdict]) -> Points { to_points(mean_total(verdicts)) }

pub fn adjusted_score(verdicts: [Verdict], leans: [Lean]) -> Points {
  to_points(mean_total(verdicts) - verdicts.sum(it => leans[it.judge].amount) / F64(verdicts.size))
}

fn mean_total(verdicts: [Verdict]) -> F64 { verdicts.sum(it => F64(it.total)) / F64(verdicts.size) }

type Millionths = Decimal(6)

// The first rounding drops the floats' noise, so that two equal scores always round the same way.
pub fn to_points(amount: F64) -> Points {
  exact = Millionths.from_float(amount, :half_up) else panic("a score is small and finite")
  Points.from_decimal(exact, :half_up) else panic("fewer places always fit")
}

// Each judge has one equation: the sum of `factors[judge][other]` times each other's lean is
// `gaps[judge]`.
type Equations { factors: List<List<F64>>, gaps: List<F64> }

fn Equations.new(size: Size) -> Equations {
  Equations { factors: List.filled(size, List.filled(size, 0.0)), gaps: List.filled(size, 0.0) }
}

// A judge's gap from a project's average is put down to their lean, less its judges' average lean.
fn Equations.add_project(edit self, verdicts: [Verdict]) {
  for verdict in verdicts {
    @gaps[verdict.judge] += F64(verdict.total) - mean_total(verdicts)
    @factors[verdict.judge][verdict.judge] += 1.0
    for other in verdicts {
      @factors[verdict.judge][other.judge] -= 1.0 / F64(verdicts.size)
    }
  }
}

// The projects only settle the differences between leans. This adds that each circle's leans cancel
// out over its shared scores, which keeps adjusted scores on the same scale as raw ones.
fn Equations.center(edit self, linked: Circles, shared: [Int]) {
  for judge, own_count in shared {
    if own_count == 0 { @factors[judge][judge] = 1.0 }
    for other, other_count in shared {
      if linked.label(other) == linked.label(judge) {
        @factors[judge][other] += F64(own_count) * F64(other_count)
      }
    }
  }
}

// Gaussian elimination. The factors are symmetric and positive definite, so no pivot is zero.
fn Equations.solve(take self) -> List<F64> {
  size = @gaps.size
  for pivot in 0..size {
    for row in 0..size {
      if row == pivot { continue }
      ratio = @factors[row][pivot] / @factors[pivot][pivot]
      for column in pivot..size { @factors[row][column] -= ratio * @factors[pivot][column] }
      @gaps[row] -= ratio * @gaps[pivot]
    }
  }

  List.filled_by(size, judge => @gaps[judge] / @factors[judge][judge])
}
