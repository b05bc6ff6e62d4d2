// Generated days of judging, on the real server and on a plain model that's written from NOTES.md.
import calls { Edit, Seen }
import server/scenarios { TestClient, kill, start }
import ../share/entries { School }
import ../share/hours { ClockTime, Hours, SlotLength }
import ../share/settings { Points, Settings }
import ./account { signed_in }
import ./amendments { Amendment }
import ./fair
import ./judging
import ./main { play }
import ./overview
import ./panel
import ./results
import ./scenes {
  TestJudge, card_of, deal_and_open, listed, plan_seen, putting, seated, set_hours, set_settings,
  status_seen,
}
import ./stand_ins
import ./timetable
import ./visits { Assignment }

// There are three judges, and three projects that are each from a school of their own. A project
// should have three visits, so a deal sends everyone who may go.
type OneOfThree = Int where 0 <= it < 3
type Given = Int where 5 <= it <= 50

const judge_names: List<Text> = ["ann", "bo", "cy"]

type Deed =
  | score(Given)
  | step_aside
  | send
  | take_back
  | deal
  | leave
  | hand_over(stand_in: OneOfThree)
  | come_back
  | change_school
  | close
  | reopen
  | crash

// Work on the timetable. The day starts at 23:00, so there are six slots, or four if they're long.
type Chosen = Int where 0 <= it <= 6
type Chore = make(Chosen) | drop | time_rest(Chosen) | put(Chosen) | lengthen(Bool)

// The chore is done after the deed.
data Step { deed: Deed, judge: OneOfThree, project: OneOfThree, chore: Chore? = none }

// ## The model

type Cell = free | due | scored(Given) | excluded

// `own` is the project that's from their school.
data PlainJudge { cells: List<Cell> = [:due, :due, :due], is_away: Bool = false, own: Int? = none }

// `late_strikes` are the steps that struck out a score after the first closing.
data PlainFair {
  judges: List<PlainJudge>,
  is_closed: Bool = false,
  closings: Int = 0,
  late_strikes: List<Step> = [],
}

// Returns whether the step is allowed.
fn PlainFair.take_step(edit self, step: Step) -> Bool {
  match step.deed {
    :close | :deal if @is_closed => return false
    :close => (@is_closed, @closings) = (true, @closings + 1)
    :reopen => @is_closed = false
    :crash => {}
    :deal => for edit judge in @judges {
      for project in 0..3 { _ = judge.take_step(:send, project) }
    }
    :score(_) | :step_aside | :send | :take_back if @is_closed => return false
    :take_back if @closings > 0 and @judges[step.judge].cells[step.project] is :scored(_) => {
      @late_strikes.push(step)
      return @judges[step.judge].take_step(step.deed, step.project)
    }
    else => return @judges[step.judge].take_step(step.deed, step.project)
  }

  true
}

fn PlainJudge.take_step(edit self, deed: Deed, project: Int) -> Bool {
  match (deed, @cells[project]) {
    (:score(total), :due | :scored(_)) => @cells[project] = :scored(total)
    (:step_aside, :due) | (:take_back, :scored(_)) => @cells[project] = :excluded
    (:take_back, :due) => @cells[project] = :free
    (:take_back, _) => {}
    (:send, :free) if not @is_away and @own != project => @cells[project] = :due
    (:change_school, :free | :excluded) => @own = project
    (:change_school, :due) => {
      @own = project
      @cells[project] = :free
    }
    (:leave, _) => {
      @is_away = true
      @cells = @cells.map(cell => if cell is :due { :free } else { cell })
    }
    (:come_back, _) => @is_away = false
    else => return false
  }

  true
}

fn Cell.total(self) -> Int? {
  if self is :scored(total) { total } else { none }
}

// A visit is its project and its judge.
type Pair = (Int, Int)

data PlainTimetable {
  slots: Map<Pair, Int> = Map(),
  is_made: Bool = false,
  length: SlotLength = 10,
}

fn PlainFair.due(self) -> List<Pair> {
  List
    .filled_by(9, i => (i / 3, i % 3))
    .filter(((project, judge)) => @judges[judge].cells[project] is :due)
}

fn PlainTimetable.is_possible(self) -> Bool {
  @slots.all(
    (a, slot) => (slot + 1) * @length <= 60
      and @slots.all((b, other) => { a == b or slot != other or (a.0 != b.0 and a.1 != b.1) })
  )
}

fn PlainTimetable.is_busy(self, visit: Pair, slot: Int) -> Bool {
  @slots.any((other, its) => its == slot and (other.0 == visit.0 or other.1 == visit.1))
}

// Returns whether the hand-over is allowed.
fn PlainFair.hand_over(edit self, edit timing: PlainTimetable, leaver: Int, stand_in: Int) -> Bool {
  if @is_closed or leaver == stand_in or @judges[leaver].is_away or @judges[stand_in].is_away {
    return false
  }

  var taker = copy @judges[stand_in], next = copy timing
  for (project, _) in @due().filter(visit => visit.1 == leaver) {
    if not taker.take_step(:send, project) { return false }
    if next.slots.swap_remove((project, leaver)) is some(slot) {
      next.slots[(project, stand_in)] = slot
    }
  }

  if not next.is_possible() { return false }
  @judges[stand_in] = taker
  timing = next
  @judges[leaver].take_step(:leave, 0)
}

// Returns none if the chore is refused. Any tight arrangement will do for a new timetable, so this
// checks and adopts the one that's `proposed`.
fn PlainTimetable.after(
  self,
  chore: Chore,
  visit: Pair,
  day: PlainFair,
  proposed: Map<Pair, Int>,
) -> PlainTimetable? {
  if day.is_closed { return none }
  due = day.due()
  var next = copy self
  match chore {
    :make(from) => {
      busiest =
        [0, 1, 2].map(i => max(due.count(it => it.0 == i), due.count(it => it.1 == i))).max() else 0
      if busiest > 0 and (from + busiest) * @length > 60 { return none }
      expect proposed.keys().sorted() == due
      expect proposed.all((_, slot) => from <= slot < from + busiest)
      next = PlainTimetable { slots: proposed, is_made: true, length: @length }
    }
    :drop => next = PlainTimetable { length: @length }
    :lengthen(is_long) => next.length = if is_long { 15 } else { 10 }
    :time_rest(_) | :put(_) if not @is_made => return none
    :time_rest(from) => for waiting in due.filter(it => not @slots.has(it)) {
      var slot: Int = from
      while next.is_busy(waiting, slot) { slot += 1 }
      next.slots[waiting] = slot
    }
    :put(slot) if due.has(visit) => next.slots[visit] = slot
    :put(_) => return none
  }

  if next.is_possible() { next } else { none }
}

// ## The server

data RealFair { admin: TestClient, ids: List<Text>, judges: List<TestJudge> }

fn schools_of(project: Int?) -> List<School> {
  if project is some(number) { ["School {number}"] } else { [] }
}

// Returns the reply's status. `shown` is what the caller's screen had on it.
fn RealFair.take_step(self, step: Step, shown: PlainJudge) -> Int {
  (id, judge, total) = (@ids[step.project], @judges[step.judge], shown.cells[step.project].total())
  visit = Assignment { project_id: id, judge_id: judge.id, is_scored: total is not none }
  schools = Edit.of(schools_of(shown.own), schools_of(step.project))
  reply = match step.deed {
    :score(given) => judge.client.post_call(
      Server.judging.score(id, Edit.of(total.map(it => card_of(it)), some(card_of(given))))
    )
    :step_aside => judge.client.post_call(Server.judging.step_aside(id))
    :send => @admin.post_call(Server.visits.send(id, judge.id))
    :take_back => @admin.post_call(Server.visits.take_back(Seen.of(visit)))
    :deal => @admin.post_call(Server.visits.deal())
    :leave => @admin.post_call(Server.panel.set_away(judge.id, true))
    :hand_over(to) => @admin.post_call(Server.stand_ins.hand_over(judge.id, @judges[to].id))
    :come_back => @admin.post_call(Server.panel.set_away(judge.id, false))
    :change_school => @admin.post_call(Server.panel.set_schools(judge.id, schools))
    :close => @admin.post_call(Server.fair.close_judging(status_seen(@admin)))
    :reopen => @admin.post_call(Server.fair.open_judging(status_seen(@admin)))
    :crash => {
      kill()
      start([])
      @admin.post_call(Server.fair.status())
    }
  }

  reply.status()
}

fn late_hours(slot_length: SlotLength) -> Hours {
  Hours { start: ClockTime { minutes: 23 * 60 }, slot_length }
}

fn RealFair.do_chore(self, chore: Chore, step: Step) -> Int {
  seen = plan_seen(@admin)
  reply = match chore {
    :make(from) => @admin.post_call(Server.timetable.make(seen, from))
    :drop => @admin.post_call(Server.timetable.drop(seen))
    :time_rest(from) => @admin.post_call(Server.timetable.time_rest(seen, from))
    :put(slot) =>
      @admin.post_call(putting(@admin, @ids[step.project], @judges[step.judge].id, slot))
    :lengthen(is_long) => @admin.post_call(
      Server.timetable.save_hours(
        Edit.of(seen.value.hours, late_hours(if is_long { 15 } else { 10 }))
      )
    )
  }

  reply.status()
}

fn RealFair.slots(self) -> Map<Pair, Int> {
  var found = Map<Pair, Int>()
  for i, judge in @admin.send(Server.timetable.get()).judges {
    for stop in judge.stops {
      if stop.slot is some(slot) { found[(stop.number - 1, i)] = slot }
    }
  }

  found
}

// ## Comparing them

fn take_step_in_both(
  real: RealFair,
  edit plain: PlainFair,
  edit timing: PlainTimetable,
  step: Step,
) {
  status = real.take_step(step, plain.judges[step.judge])
  is_on_list = plain.judges[step.judge].cells[step.project] is :due | :scored(_)
  refusal = if step.deed is :score(_) | :step_aside and not is_on_list { 404 } else { 400 }
  is_allowed = match step.deed {
    :hand_over(stand_in) => plain.hand_over(edit timing, step.judge, stand_in)
    else => plain.take_step(step)
  }

  expect status == if is_allowed { 200 } else { refusal }
}

fn do_chore_in_both(real: RealFair, plain: PlainFair, edit timing: PlainTimetable, step: Step) {
  timing.slots.retain(
    ((project, judge), _) => plain.judges[judge].cells[project] is :due | :scored(_)
  )
  chore = step.chore else return
  status = real.do_chore(chore, step)
  next = timing.after(chore, (step.project, step.judge), plain, real.slots())
  expect status == if next is none { 400 } else { 200 }
  if next is some(changed) { timing = changed }
}

fn compare_timetables(real: RealFair, plain: PlainFair, timing: PlainTimetable) {
  expect real.slots() == timing.slots
  waiting = plain.due().count(visit => timing.is_made and not timing.slots.has(visit))
  expect real.admin.send(Server.overview.get()).untimed == waiting
}

fn compare_rounds(real: RealFair, plain: PlainFair, timing: PlainTimetable) {
  for i, judge in plain.judges {
    round = real.judges[i].client.send(Server.judging.my_round())
    expect (round.seat is :away) == judge.is_away
    expect round.visits.map(visit => (visit.number - 1, visit.card))
      == [0, 1, 2]
        .filter(project => judge.cells[project] is :due | :scored(_))
        .map(project => (project, judge.cells[project].total().map(it => card_of(it))))
    expect round.has_timetable == timing.is_made
    for visit in round.visits {
      expect visit.time
        == timing.slots.get((visit.number - 1, i)).map(slot => 23 * 60 + slot * timing.length)
    }
  }
}

fn compare_results(real: RealFair, plain: PlainFair, minimum: Int) {
  reply = real.admin.send(Server.results.get(""))
  expect (reply is not none) == plain.is_closed
  shown = reply else return
  expect shown.was_reopened == (plain.closings > 1)
  expect shown.amendments == plain.late_strikes.map(step => Amendment {
    coordinator: "Coordinator",
    change: :struck_out(step.project + 1, "Project {step.project}", judge_names[step.judge]),
  })

  for project, id in real.ids {
    totals = plain.judges.filter_map(judge => judge.cells[project].total())
    raw = shown.ranked.first_where(it => it.project.id == id)?.project.raw
    if totals.size < minimum {
      expect raw is none and shown.unranked.any(it => it.id == id and it.scored == totals.size)
    } else {
      // The average in hundredths, with a half rounded up.
      expect raw == Points.units((200 * totals.sum() + totals.size) / (2 * totals.size))
    }
  }
}

fn compare_day(minimum: OneOfThree, first_scores: [Given?], steps: [Step]) {
  (admin, chosen) = (signed_in("admin"), Settings { minimum: minimum + 1 })
  set_settings(admin, chosen)
  ids = [0, 1, 2].map(project => listed(admin, "Project {project}", schools_of(project)[0]))
  judges = judge_names.map(name => seated(admin, name))
  deal_and_open(admin)
  set_hours(admin, late_hours(10))

  real = RealFair { admin, ids, judges }
  var plain = PlainFair { judges: List.filled(3, PlainJudge {}) }, timing = PlainTimetable {}
  for i, score in first_scores {
    total = score else continue
    take_step_in_both(real, edit plain, edit timing, Step {
      deed: :score(total),
      judge: i / 3,
      project: i % 3,
    })
  }

  for step in steps + [Step { deed: :close, judge: 0, project: 0 }] {
    take_step_in_both(real, edit plain, edit timing, step)
    do_chore_in_both(real, plain, edit timing, step)
    compare_timetables(real, plain, timing)
    compare_rounds(real, plain, timing)
    compare_results(real, plain, chosen.minimum)
  }
}

test "on any day the server allows, refuses and shows what the model does" (
  minimum: OneOfThree,
  first_scores: [Given?; 9],
  steps: [Step; 24],
) with scenarios {
  set_time_limit(2m)
  play(() => compare_day(minimum, first_scores, steps))
}

// On most of those days everyone has every project, so few hand-overs could move a visit. Here each
// project starts with just one judge, and every judge is tried as each one's stand-in.
test "in a hall with room, the server allows and refuses the hand-overs that the model does" (
  holders: [OneOfThree; 3],
  slots: [OneOfThree?; 3],
  steps: [Step; 3],
) with scenarios {
  set_time_limit(2m)
  var day = List<Step>()
  for judge in 0..3 {
    day.push(Step { deed: :leave, judge, project: 0, chore: :make(0) })
    day.push(Step { deed: :come_back, judge, project: 0 })
  }

  for project, judge in holders {
    day.push(Step { deed: :send, judge, project, chore: slots[project].map(it => Chore.put(it)) })
  }

  day.extend(steps)
  for pair in 0..9 {
    day.push(Step { deed: :hand_over(pair % 3), judge: pair / 3, project: 0 })
    if pair % 3 == 2 {
      day.push(Step { deed: :come_back, judge: pair / 3, project: 0 })
    }
  }

  play(() => compare_day(0, [], day))
}
