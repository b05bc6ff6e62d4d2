// What the server saves. rules.stet says how it may change, and access.stet who may see it.
part rules

import server/members
import server/private_rows { Private }
import server/saved_state
import server/store
import ../share/entries { Entry, Identity, School }
import ../share/hours { Hours, Slot }
import ../share/rubric { Scorecard }
import ../share/schools
import ../share/settings { Settings }
import ../share/stages { Stage }
import ./amendments { Amendment, Change }
import ./roles { Role }

// A form shows the message that follows each `where`.
pub type UserName = Text
  where not it.is_blank() and it.char_count() <= 100, "Enter a name of up to 100 characters."

// `revision` goes up with each change of stage, so that a late Close can't undo a Reopen.
pub data Fair {
  settings: Settings = Settings {},
  stage: Stage = :setup,
  revision: Int = 0,
  was_reopened: Bool = false,
}

// Judges find a project in the hall by its number.
pub data Project { number: Int, entry: Entry }

// Someone on the panel. `schools` are those that they're tied to, and a judge who is away is dealt
// nothing.
pub data Judge { schools: List<School> = [], is_away: Bool = false }

// A project's id and a judge's. It's the key of a visit, so nobody can have the same project twice.
pub type VisitKey = (Text, Text)

// How a visit was assigned. Evening out never moves one that was picked by hand. It marks those
// that it gives to a latecomer as `late`, so that the next latecomer isn't sent round with them
// (latecomers.stet).
pub type Visit = dealt | picked | late

pub data VisitIndexes { judge: store.Index<Text> }

pub VisitIndexes is store.Indexes<VisitKey, Visit> {
  fn add_keys(edit self, key: VisitKey, _visit: Visit) { @judge.add(key.1) }
}

// What's saved for a visit once it's been made.
pub data Score { card: Scorecard }

// Why a judge who once had a project may not have it again.
pub type Exclusion = stepped_aside | struck_out

// What there is to the timetable besides each visit's slot. `revision` goes up each time that it's
// made or dropped, so that a late Drop can't undo a Make.
pub data Timing { hours: Hours = Hours {}, is_made: Bool = false, revision: Int = 0 }

// A judge's id or a project's, and a slot.
pub data SlotIndexes { judge: store.Index<(Text, Int)>, project: store.Index<(Text, Int)> }

pub SlotIndexes is store.Indexes<VisitKey, Slot> {
  fn add_keys(edit self, key: VisitKey, slot: Slot) {
    @judge.add((key.1, slot))
    @project.add((key.0, slot))
  }
}

pub type State {
  // By user id. Show these to others, and not email addresses.
  pub names: store.Table<Text, UserName> = store.Table(),
  pub fair: Fair = Fair {},
  pub projects: store.Table<Text, Project> = store.Table(),  // by id
  // The number of the last project that was added. A removed project's number isn't used again.
  pub last_number: Int = 0,
  pub judges: store.Table<Text, Judge> = store.Table(),  // by user id
  pub visits: store.Table<VisitKey, Visit, store.InMemory, VisitIndexes> = store.Table(),
  pub exclusions: store.Table<VisitKey, Exclusion> = store.Table(),
  pub scorecards: store.Table<VisitKey, Private<Score>> = store.Table(),  // owned by the judge
  // By user id, those who were coordinators while this fair was closed. Someone who is still a
  // coordinator may not be listed until it's reopened.
  pub insiders: store.Table<Text, ()> = store.Table(),
  pub amendments: store.Table<Int, Amendment> = store.Table(),  // numbered from 0, oldest first
  pub timing: Timing = Timing {},
  pub slots: store.Table<VisitKey, Slot, store.InMemory, SlotIndexes> = store.Table(),
}

pub State is store.Tables

pub const database = saved_state.Database<State>.new()

// Users sign in with an email address that they've shown is theirs. Their session is in a cookie.
pub const store_options: saved_state.Options = saved_state.Options {
  members: members.Options {
    token_transport: :cookie,
    names: :confirmed_emails,
    // So that a coordinator who leaves can be removed by another.
    top_role: Role.coordinator.rank(),
  },
}

// These two are inline so that the proofs in privacy.stet can see that they read no score.
pub inline fn State.visits_to(self, project_id: Str) -> List<VisitKey> {
  claim every key in result { key.0 == project_id and @visits.has(key) }
  claim every key: VisitKey {
    if key.0 == project_id and @visits.has(key) { result.has(key) }
  }

  @visits.all().under(project_id).keys()
}

pub inline fn State.visits_by(self, judge_id: Str) -> List<VisitKey> {
  claim every key in result { key.1 == judge_id and @visits.has(key) }
  claim every key: VisitKey {
    if key.1 == judge_id and @visits.has(key) { result.has(key) }
  }

  @visits.all_with_key(it => it.judge, judge_id).keys()
}

pub fn State.count_scored(self, keys: [VisitKey]) -> Int { keys.count(key => @scorecards.has(key)) }

// Those of these visits that are still to be scored. It isn't a `filter`, since the proofs in
// privacy.stet can follow the scorecards through a `map`, but not through a `filter`.
pub fn State.unscored(self, keys: [VisitKey]) -> List<VisitKey> {
  keys.map(key => if @scorecards.has(key) { none } else { some(key) }).filter_map(key => key)
}

pub fn Judge.is_from(self, school: Str) -> Bool { schools.is_among(school, @schools) }

// Whether the project is listed, and the judge is on the panel and isn't from its school.
pub fn State.is_impartial(self, key: VisitKey) -> Bool {
  project = @projects.get(key.0) else return false
  judge = @judges.get(key.1) else return false
  not judge.is_from(project.entry.school)
}

pub fn State.are_impartial(self, keys: [VisitKey]) -> Bool { keys.all(key => @is_impartial(key)) }

pub fn State.listed_project(self, id: Str) -> Project {
  @projects.get(id) else panic("a visit's project is always listed")
}

// However a visit is taken back, that frees its slot.
pub fn State.remove_visit(edit self, key: VisitKey) {
  @visits.remove(key)
  @slots.remove(key)
}

// The other visits that this one's judge or project has in the slot.
pub fn State.clashes(self, key: VisitKey, slot: Int) -> List<VisitKey> {
  claim every other: VisitKey {
    result.has(other)
      == (other != key and @slots.row(other) == slot and (other.0 == key.0 or other.1 == key.1))
  }

  judges = @slots.all_with_key(it => it.judge, (key.1, slot)).keys()
  projects = @slots.all_with_key(it => it.project, (key.0, slot)).keys()
  (judges + projects).filter(other => other != key)
}

pub fn State.is_free(self, key: VisitKey, slot: Int) -> Bool {
  claim result == @has_room(key, slot)

  @clashes(key, slot).is_empty()
}

pub spec fn State.has_room(self, key: VisitKey, slot: Int) -> Bool {
  every other: VisitKey {
    if other != key and @slots.row(other) == slot { other.0 != key.0 and other.1 != key.1 }
  }
}

pub fn State.all_end_by_midnight(self, day: Hours) -> Bool {
  @slots.all().values().all(slot => day.has(slot))
}
