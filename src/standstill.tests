import ./evening_out
import ./sample_halls { DrawnProject, evened_out, loads_of, panel_size }

test "a reason is given just when nothing moves, and it's true" (hall: List<DrawnProject>) {
  before = hall.map(project => project.team())
  expect (hindrance(before, panel_size) is not none)
    == evening_out.plan(before, panel_size).is_empty()

  teams = evened_out(before, panel_size)
  loads = loads_of(teams, panel_size)
  var wanted = 0, movable = 0
  for team in teams {
    idlest = team.eligible.map(judge => loads[judge]).min() else continue
    wanted += team.judges.count(judge => loads[judge] > idlest + 1)
    movable += team.movable.count(judge => loads[judge] > idlest + 1)
  }

  match hindrance(teams, panel_size) else panic("the hall has been evened out") {
    :no_taker => { expect wanted == 0 }
    :fixed => { expect wanted > 0 and movable == 0 }
    :links => { expect movable > 0 }  // evening_out.tests shows that each would break a link.
  }
}
