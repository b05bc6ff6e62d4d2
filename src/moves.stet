// Turns the teams that evening out has planned into the moves that are saved.
import ./circles { Group }
import ./latecomers { Latecomers }
import ./swaps { Team }

// `is_to_latecomer` says to save the visit as `:late`.
pub data Move { project: Int, from: Int, to: Int, is_to_latecomer: Bool }

pub fn between(before: [Team], after: [Team], late: Latecomers) -> List<Move> {
  proved require has_no_repeats(before) and swaps.does_no_harm(before, after)
  claim are_harmless(result, before) and are_distinct(result)

  var moves = List<Move>()
  for project, team in after {
    invariant every move in moves { move.is_between(before, after) and move.project < project }
    invariant are_distinct(moves)
    invariant every done in 0..project { seats_everyone(moves, before, after, done) }

    leaving = missing(before[project].judges, team.judges)
    coming = missing(team.judges, before[project].judges)

    // So `leaving[i]` is always there.
    prove coming.size == leaving.size by {
      as_many_leave_as_come(before[project].judges, team.judges)
    }

    spec earlier = moves
    for i, to in coming {
      invariant every move in moves { move.is_between(before, after) }
      invariant are_distinct(moves) and every move in moves {
        move.project < project
          or (move.project == project and any done in 0..i { move.from == leaving[done] })
      }

      invariant every move in earlier { moves.has(move) }
      invariant every done in 0..i {
        any move in moves { move.project == project and move.to == coming[done] }
      }

      moves.push(Move { project, from: leaving[i], to, is_to_latecomer: late.has(to) })
    }
  }

  proof plan_makes_harmless_moves(moves, before, after)
  moves
}

// Those of `judges` who aren't among `others`.
fn missing(judges: [Int], others: [Int]) -> List<Int> {
  claim every judge: Int {
    result.has(judge) == (judges.has(judge) and not others.has(judge))
  }

  judges.filter(judge => not others.has(judge))
}

// ## What's proved of the moves

// No fixed visit moves. Any group that's cut off after the moves already was, and no visit passes
// into it or out of it.
pub spec fn are_harmless(moves: [Move], before: [Team]) -> Bool {
  (every move in moves { move.is_free(before) }) and every group: Group {
    if is_cut_off_after(moves, before, group) {
      swaps.is_cut_off(group, before)
        and every move in moves { group.has(move.from) == group.has(move.to) }
    }
  }
}

// No visit is given up twice.
pub spec fn are_distinct(moves: [Move]) -> Bool {
  moves.all_distinct(move => (move.project, move.from))
}

pub spec fn has_no_repeats(teams: [Team]) -> Bool {
  every team in teams { team.judges.all_distinct(it => it) }
}

pub spec fn Move.is_free(self, before: [Team]) -> Bool {
  0 <= @project < before.size
    and before[@project].judges.has(@from)
    and not before[@project].is_fixed(@from)
    and not before[@project].judges.has(@to)
}

pub spec fn is_cut_off_after(moves: [Move], before: [Team], group: Group) -> Bool {
  every project in 0..before.size {
    every a: Int {
      every b: Int {
        if has_after(moves, before, project, a) and has_after(moves, before, project, b) {
          group.has(a) == group.has(b)
        }
      }
    }
  }
}

// Whether a judge has a project once the moves are made.
pub spec fn has_after(moves: [Move], before: [Team], project: Int, judge: Int) -> Bool {
  (any move in moves { move.project == project and move.to == judge })
    or (0 <= project < before.size
      and before[project].judges.has(judge)
      and not any move in moves { move.project == project and move.from == judge })
}

spec fn Move.is_between(self, before: [Team], after: [Team]) -> Bool {
  0 <= @project < before.size
    and @project < after.size
    and before[@project].judges.has(@from)
    and not after[@project].judges.has(@from)
    and after[@project].judges.has(@to)
    and not before[@project].judges.has(@to)
}

spec fn seats_everyone(moves: [Move], before: [Team], after: [Team], project: Int) -> Bool {
  0 <= project < before.size and project < after.size and every judge in after[project].judges {
    before[project].judges.has(judge)
      or any move in moves { move.project == project and move.to == judge }
  }
}

proof fn plan_makes_harmless_moves(moves: [Move], before: [Team], after: [Team]) {
  require swaps.does_no_harm(before, after)
  require every move in moves { move.is_between(before, after) }
  require every project in 0..after.size { seats_everyone(moves, before, after, project) }
  claim are_harmless(moves, before)

  // The moves give each project all its planned judges, so they make every link that the plan has.
  prove every project in 0..after.size {
    every judge in after[project].judges { has_after(moves, before, project, judge) }
  }

  prove every group: Group {
    if is_cut_off_after(moves, before, group) { swaps.is_cut_off(group, after) }
  }
}

proof fn as_many_leave_as_come(before: [Int], after: [Int]) {
  require before.size == after.size, before.all_distinct(it => it), after.all_distinct(it => it)
  claim before.count(judge => not after.has(judge)) == after.count(judge => not before.has(judge))

  pigeonhole(
    before.filter(judge => after.has(judge)),
    it => it,
    after.filter(judge => before.has(judge)),
  )
  pigeonhole(
    after.filter(judge => before.has(judge)),
    it => it,
    before.filter(judge => after.has(judge)),
  )
}
