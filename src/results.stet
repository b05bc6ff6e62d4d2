// What the coordinator sees once judging is closed. It's worked out from the scorecards each time,
// and the rules keep those from changing.
import fields
import server/backend { Staff }
import ../share/entries { Entry }
import ../share/rubric { Scorecard }
import ../share/settings { Points, Settings }
import ./access
import ./account
import ./amendments { Amendment }
import ./circles
import ./leans { Lean, Verdict }
import ./ranking { Standing, Tally }
import ./state { State }

// Judges in different circles have no chain of shared projects between them.
pub data JudgeLean { key id: Text, name: Text, lean: Points, shared: Int, circle: Int }

// A project, and how many scores it has. Its unscored visits are left out, since those can still be
// taken back after the closing.
pub data Entrant { key id: Text, number: Int, entry: Entry, scored: Int }

pub data Results {
  settings: Settings,
  categories: List<Text>,
  ranked: List<Standing>,
  unranked: List<Entrant>,
  judges: List<JudgeLean>,  // those who gave a score, with the most generous first
  sole_links: List<Int>,    // the number of each project that alone joins two groups of judges
  was_reopened: Bool,
  amendments: List<Amendment>,  // the whole fair's, oldest first
}

// Returns none unless judging is closed. With a `category`, the places are within that, though the
// leans still come from the whole fair.
export query get(staff: Staff, db: State, category: Text) -> Results? {
  claim succeeds
    and (result is not none) == (db.fair.stage == :closed and not db.judges.has(staff.id))
  claim if succeeds and result is some(shown) { has_only_true_rows(shown, db, category) }
  claim if succeeds and result is some(shown) { leaves_no_project_out(shown, db, category) }
  claim if succeeds and result is some(shown) {
    shown.ranked.all_distinct(standing => standing.project.id)
  }

  claim if succeeds and result is some(shown) {
    ranking.are_placed_fairly(shown.ranked, db.fair.settings.margin)
  }

  claim if succeeds and result is some(shown) {
    shown.was_reopened == db.fair.was_reopened
      and shown.amendments == db.amendments.entries().map(((_, line)) => line)
  }

  book = try Scorebook.open(staff, db)
  settings = db.fair.settings
  Results {
    settings,
    categories: entries.categories_of(book.projects.map(project => project.entry)),
    ranked: ranking.rank(book.tallies().filter(tally => is_in(tally.entry, category)), settings),
    unranked: book.projects.filter(
      it => it.scored < settings.minimum and is_in(it.entry, category)
    ),
    judges: book.judge_leans(db),
    sole_links: book.sole_links(),
    was_reopened: db.fair.was_reopened,
    amendments: db.amendments.all().values(),
  }
}

fn is_in(entry: Entry, category: Str) -> Bool {
  category.is_empty() or entries.name_key(entry.category) == entries.name_key(category)
}

// Each row is a listed project's, and counts the scorecards that are saved for it.
spec fn has_only_true_rows(shown: Results, db: State, category: Str) -> Bool {
  minimum = db.fair.settings.minimum
  (every standing in shown.ranked {
    Tally { id, number, entry, scores, .. } = standing.project
    is_saved(db, id, number, entry, scores) and competes(entry, category) and scores >= minimum
  })
    and every project in shown.unranked {
      Entrant { id, number, entry, scored } = project
      is_saved(db, id, number, entry, scored) and competes(entry, category) and scored < minimum
    }
}

spec fn leaves_no_project_out(shown: Results, db: State, category: Str) -> Bool {
  every id: Text {
    if db.projects.row(id) is some(project) and competes(project.entry, category) {
      if db.scorecards.count_in(:under(id)) >= db.fair.settings.minimum {
        any standing in shown.ranked { standing.project.id == id }
      } else {
        any other in shown.unranked { other.id == id }
      }
    }
  }
}

spec fn is_saved(db: State, id: Str, number: Int, entry: Entry, scores: Int) -> Bool {
  db.projects.row(id) is some(project)
    and project.number == number
    and project.entry == entry
    and scores == db.scorecards.count_in(:under(id))
}

// This doesn't call `is_in`, or a slip there would change the claims along with the code.
spec fn competes(entry: Entry, category: Str) -> Bool {
  category == "" or entries.name_key(entry.category) == entries.name_key(category)
}

// `correction` is what's added to the judge's total.
pub data CardRow {
  key judge_id: Text,
  judge: Text,
  card: Scorecard,
  total: Int,
  correction: Points,
  adjusted: Points,
}

pub CardRow is fields.Fields

// `tally` is none for a project that nobody scored.
pub data Breakdown { tally: Tally?, cards: List<CardRow> }

// How one project's scores were arrived at. Returns none unless judging is closed.
export query breakdown(staff: Staff, db: State, id: Text) -> Breakdown? {
  book = try Scorebook.open(staff, db)
  var cards = List<CardRow>()
  for judge, judge_id in book.judge_ids {
    card = access.closed_scorecard(db, staff, (id, judge_id)) else continue
    correction = -leans.to_points(book.leans[judge].amount)
    cards.push(CardRow {
      judge_id,
      judge: account.name_of(db, judge_id),
      card,
      total: card.total(),
      correction,
      adjusted: Points.units(100 * card.total()) + correction,
    })
  }

  Breakdown {
    tally: book.tallies().first_where(it => it.id == id),
    cards: cards.sorted_by(row => copy row.judge),
  }
}

// Every score of a closed fair. `verdicts` goes with `projects`, and `leans` with `judge_ids`.
type Scorebook {
  projects: List<Entrant>,
  verdicts: List<List<Verdict>>,
  judge_ids: List<Text>,
  leans: List<Lean>,
}
  claim @verdicts.size == @projects.size
  claim every i, project in @projects { @verdicts[i].size == project.scored }

fn Scorebook.open(staff: Staff, db: State) -> Scorebook? {
  claim (result is not none) == access.may_see_scores(db, staff)
  claim if result is some(book) { are_entrants(book.projects, db) }

  if not access.may_see_scores(db, staff) { return none }
  judge_ids = db.judges.all().keys().filter(id => db.count_scored(db.visits_by(id)) > 0)
  listed = entrants(db)
  verdicts = listed.map(project => verdicts_on(staff, db, project.id, judge_ids))
  Scorebook {
    projects: listed,
    leans: leans.measure(verdicts, judge_ids.size),
    verdicts,
    judge_ids,
  }
}

// Whether these are all the projects, each once.
spec fn are_entrants(listed: [Entrant], db: State) -> Bool {
  (every it in listed { is_saved(db, it.id, it.number, it.entry, it.scored) })
    and listed.all_distinct(it => it.id)
    and every id: Text {
      if db.projects.has(id) {
        any it in listed { it.id == id }
      }
    }
}

fn entrants(db: State) -> List<Entrant> {
  claim are_entrants(result, db)

  db.projects.all().to_list().map(((id, project)) => Entrant {
    id,
    number: project.number,
    entry: project.entry,
    scored: db.scorecards.count_under(id),
  })
}

fn verdicts_on(staff: Staff, db: State, project_id: Str, judge_ids: [Text]) -> List<Verdict> {
  claim result.size == db.scorecards.count_in(:under(project_id))

  db.scorecards.all().under(project_id).keys().map(key => Verdict {
    judge: judge_ids.find(key.1) else panic("a score's judge is on the panel"),
    total: access.closed_scorecard(db, staff, key)?.total() else panic("judging is closed"),
  })
}

// There's one for each project that has a score.
fn Scorebook.tallies(self) -> List<Tally> {
  claim result.map(tally => entrant_of(tally)) == @projects.filter(project => project.scored > 0)
  claim if @projects.all_distinct(it => it.id) { result.all_distinct(tally => tally.id) }

  var found = List<Tally>()
  for i, project in @projects {
    verdicts = @verdicts[i]
    if verdicts.is_empty() { continue }
    found.push(Tally {
      id: project.id,
      number: project.number,
      entry: project.entry,
      scores: verdicts.size,
      raw: leans.raw_score(verdicts),
      adjusted: leans.adjusted_score(verdicts, @leans),
    })
  }

  found
}

spec fn entrant_of(tally: Tally) -> Entrant {
  Entrant { id: tally.id, number: tally.number, entry: tally.entry, scored: tally.scores }
}

fn Scorebook.judge_leans(self, db: State) -> List<JudgeLean> {
  var found = List<JudgeLean>()
  for judge, id in @judge_ids {
    Lean { amount, shared, circle } = @leans[judge]
    found.push(JudgeLean {
      id,
      name: account.name_of(db, id),
      lean: leans.to_points(amount),
      shared,
      circle,
    })
  }

  found.sorted_by(it => (-it.lean.units, copy it.name))
}

fn Scorebook.sole_links(self) -> List<Int> {
  teams = @verdicts.map(verdicts => verdicts.map(verdict => verdict.judge))
  var found = List<Int>()
  for i, project in @projects {
    if circles.is_sole_link(i, @judge_ids.size, teams) { found.push(project.number) }
  }

  found
}
