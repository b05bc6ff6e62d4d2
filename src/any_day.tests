// Generated days of judging, on the real server and on a plain model that's written from NOTES.md.
import calls { Edit, Seen }
import server/scenarios { TestClient, kill, start }
import ../share/entries { School }
import ../share/settings { Points, Settings }
import ./account { signed_in }
import ./amendments { Amendment }
import ./fair
import ./judging
import ./main { play }
import ./panel
import ./results
import ./scenes { TestJudge, card_of, close_fair, listed, open_fair, seated, status_seen }
import ./visits { Assignment }

// There are three judges, and three projects that are each from a school of their own. A project
// should have three visits, so a deal sends everyone who may go.
type OneOfThree = Int where 0 <= it < 3
type Given = Int where 5 <= it <= 50

const judge_names: List<Text> = ["ann", "bo", "cy"]

type Deed =
  | score(Given)
  | step_aside
  | send
  | take_back
  | deal
  | leave
  | come_back
  | change_school
  | close
  | reopen
  | crash

data Step { deed: Deed, judge: OneOfThree, project: OneOfThree }

// ## The model

type Cell = free | due | scored(Given) | excluded

// `own` is the project that's from their school.
data PlainJudge { cells: List<Cell> = [:due, :due, :due], is_away: Bool = false, own: Int? = none }

// `late_strikes` are the steps that struck out a score after the first closing.
data PlainFair {
  judges: List<PlainJudge>,
  is_closed: Bool = false,
  closings: Int = 0,
  late_strikes: List<Step> = [],
}

// Returns whether the step is allowed.
fn PlainFair.take_step(edit self, step: Step) -> Bool {
  match step.deed {
    :close | :deal if @is_closed => return false
    :close => (@is_closed, @closings) = (true, @closings + 1)
    :reopen => @is_closed = false
    :crash => {}
    :deal => for edit judge in @judges {
      for project in 0..3 { _ = judge.take_step(:send, project) }
    }
    :score(_) | :step_aside | :send | :take_back if @is_closed => return false
    :take_back if @closings > 0 and @judges[step.judge].cells[step.project] is :scored(_) => {
      @late_strikes.push(step)
      return @judges[step.judge].take_step(step.deed, step.project)
    }
    else => return @judges[step.judge].take_step(step.deed, step.project)
  }

  true
}

fn PlainJudge.take_step(edit self, deed: Deed, project: Int) -> Bool {
  match (deed, @cells[project]) {
    (:score(total), :due | :scored(_)) => @cells[project] = :scored(total)
    (:step_aside, :due) | (:take_back, :scored(_)) => @cells[project] = :excluded
    (:take_back, :due) => @cells[project] = :free
    (:take_back, _) => {}
    (:send, :free) if not @is_away and @own != project => @cells[project] = :due
    (:change_school, :free | :excluded) => @own = project
    (:change_school, :due) => {
      @own = project
      @cells[project] = :free
    }
    (:leave, _) => {
      @is_away = true
      @cells = @cells.map(cell => if cell is :due { :free } else { cell })
    }
    (:come_back, _) => @is_away = false
    else => return false
  }

  true
}

fn Cell.total(self) -> Int? {
  if self is :scored(total) { total } else { none }
}

// ## The server

data RealFair { admin: TestClient, ids: List<Text>, judges: List<TestJudge> }

fn schools_of(project: Int?) -> List<School> {
  if project is some(number) { ["School {number}"] } else { [] }
}

// Returns the reply's status. `shown` is what the caller's screen had on it.
fn RealFair.take_step(self, step: Step, shown: PlainJudge) -> Int {
  (id, judge, total) = (@ids[step.project], @judges[step.judge], shown.cells[step.project].total())
  visit = Assignment { project_id: id, judge_id: judge.id, is_scored: total is not none }
  schools = Edit.of(schools_of(shown.own), schools_of(step.project))
  reply = match step.deed {
    :score(given) => judge.client.post_call(
      Server.judging.score(id, Edit.of(total.map(it => card_of(it)), some(card_of(given))))
    )
    :step_aside => judge.client.post_call(Server.judging.step_aside(id))
    :send => @admin.post_call(Server.visits.send(id, judge.id))
    :take_back => @admin.post_call(Server.visits.take_back(Seen.of(visit)))
    :deal => @admin.post_call(Server.visits.deal())
    :leave => @admin.post_call(Server.panel.set_away(judge.id, true))
    :come_back => @admin.post_call(Server.panel.set_away(judge.id, false))
    :change_school => @admin.post_call(Server.panel.set_schools(judge.id, schools))
    :close => @admin.post_call(Server.fair.close_judging(status_seen(@admin)))
    :reopen => @admin.post_call(Server.fair.open_judging(status_seen(@admin)))
    :crash => {
      kill()
      start([])
      @admin.post_call(Server.fair.status())
    }
  }

  reply.status()
}

// ## Comparing them

fn take_step_in_both(real: RealFair, edit plain: PlainFair, step: Step) {
  status = real.take_step(step, plain.judges[step.judge])
  is_on_list = plain.judges[step.judge].cells[step.project] is :due | :scored(_)
  refusal = if step.deed is :score(_) | :step_aside and not is_on_list { 404 } else { 400 }
  is_allowed = plain.take_step(step)
  expect status == if is_allowed { 200 } else { refusal }
}

fn compare_rounds(real: RealFair, plain: PlainFair) {
  for i, judge in plain.judges {
    round = real.judges[i].client.send(Server.judging.my_round())
    expect round.visits.map(visit => (visit.number - 1, visit.card))
      == [0, 1, 2]
        .filter(project => judge.cells[project] is :due | :scored(_))
        .map(project => (project, judge.cells[project].total().map(it => card_of(it))))
  }
}

fn compare_results(real: RealFair, plain: PlainFair, minimum: Int) {
  reply = real.admin.send(Server.results.get(""))
  expect (reply is not none) == plain.is_closed
  shown = reply else return
  expect shown.was_reopened == (plain.closings > 1)
  expect shown.amendments == plain.late_strikes.map(step => Amendment {
    coordinator: "Coordinator",
    change: :struck_out(step.project + 1, "Project {step.project}", judge_names[step.judge]),
  })

  for project, id in real.ids {
    totals = plain.judges.filter_map(judge => judge.cells[project].total())
    raw = shown.ranked.first_where(it => it.project.id == id)?.project.raw
    if totals.size < minimum {
      expect raw is none and shown.unranked.any(it => it.id == id and it.scored == totals.size)
    } else {
      // The average in hundredths, with a half rounded up.
      expect raw == Points.units((200 * totals.sum() + totals.size) / (2 * totals.size))
    }
  }
}

test "on any day the server allows, refuses and shows what the model does" (
  minimum: OneOfThree,
  first_scores: [Given?; 9],
  steps: [Step; 24],
) with scenarios {
  set_time_limit(2m)
  play(() => {
    (admin, chosen) = (signed_in("admin"), Settings { minimum: minimum + 1 })
    _ = admin.send(Server.fair.save_settings(Edit.of(Settings {}, chosen)))
    ids = [0, 1, 2].map(project => listed(admin, "Project {project}", schools_of(project)[0]))
    judges = judge_names.map(name => seated(admin, name))
    open_fair(admin)

    real = RealFair { admin, ids, judges }
    var plain = PlainFair { judges: List.filled(3, PlainJudge {}) }
    for i, score in first_scores {
      total = score else continue
      take_step_in_both(real, edit plain, Step {
        deed: :score(total),
        judge: i / 3,
        project: i % 3,
      })
    }

    for step in steps[..] + [Step { deed: :close, judge: 0, project: 0 }] {
      take_step_in_both(real, edit plain, step)
      compare_rounds(real, plain)
      compare_results(real, plain, chosen.minimum)
    }
  })
}
