// What the visits so far add up to for each judge. Judges are numbered from 0.
import ./circles { Circles }
import ./swaps { Team }

pub type Workloads {
  pub readonly loads: List<Int>,  // how many visits each judge has
  pub readonly circles: Circles,
  pub readonly shared: List<List<Int>>,  // how many projects each two judges both have
}

pub fn Workloads.new(teams: [Team], judge_count: Size) -> Workloads {
  var workloads = Workloads {
    loads: List.filled(judge_count, 0),
    circles: Circles(judge_count, []),
    shared: List.filled(judge_count, List.filled(judge_count, 0)),
  }

  for team in teams {
    for i, judge in team.judges { workloads.add(judge, team.judges[..i]) }
  }

  workloads
}

pub fn Workloads.judge_count(self) -> Size { @loads.size }

pub fn Workloads.judges(self) -> List<Int> { List.filled_by(@judge_count(), judge => judge) }

pub fn Workloads.add(edit self, judge: Int, colleagues: [Int]) {
  @loads[judge] += 1
  for colleague in colleagues {
    @shared[judge][colleague] += 1
    @shared[colleague][judge] += 1
    @circles.join([colleague, judge])
  }
}

// The circles stay as they are, since a visit is only given up where that breaks no link.
pub fn Workloads.remove(edit self, judge: Int, colleagues: [Int]) {
  @loads[judge] -= 1
  for colleague in colleagues {
    @shared[judge][colleague] -= 1
    @shared[colleague][judge] -= 1
  }
}

pub fn Workloads.count_shared(self, judge: Int, colleagues: [Int]) -> Int {
  colleagues.sum(colleague => @shared[judge][colleague])
}

// Whether this judge is at work, and would link these colleagues to a circle that they aren't in.
pub fn Workloads.brings_link(self, judge: Int, colleagues: [Int]) -> Bool {
  @loads[judge] > 0 and not colleagues.any(colleague => @circles.are_linked(colleague, judge))
}

// The loads of the judges who could gain or lose a visit, which leaves out any who are away.
pub fn Workloads.loads_in_play(self, teams: [Team]) -> List<Int> {
  @judges()
    .filter(judge => teams.any(team => team.eligible.has(judge) or team.movable.has(judge)))
    .map(judge => @loads[judge])
}
