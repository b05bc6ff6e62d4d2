// The rules that every change has to follow, whichever mutation makes it. One that breaks a rule
// saves nothing. `stet prove` also shows that no mutation can break one that has a
// `proved require`. `rules` calls one function for each section of this file.
part of state

pub State is saved_state.Stored {
  keeps_members = true
  keeps_jobs = true
  staff_role = Role.coordinator.rank()

  // Who may change what, and when.
  fn rules(before: State, after: State, edit tx: saved_state.Tx) {
    // A new field doesn't compile until it's listed here, which is a reminder to give it a rule.
    State {
      names: _,
      fair: _,
      projects: _,
      last_number: _,
      judges: _,
      visits: _,
      exclusions: _,
      scorecards: _,
      insiders: _,
      amendments: _,
      timing: _,
      slots: _,
    } = after

    account_rules(before, after, edit tx)
    insider_rules(before, after, edit tx)
    project_rules(before, after, edit tx)
    visit_rules(before, after, edit tx)
    result_rules(before, after, edit tx)
    timetable_rules(before, after, edit tx)

    // These two can't move to their sections. Unless this function has a `proved require` of its
    // own, the sections' rules would have to hold of any two states, and not just of each mutation.
    if not tx.skips_proof {
      // The rule on numbers would let two projects that are added together share one.
      proved require if before.is_well_numbered() { after.is_well_numbered() }

      // The invariant against clashes goes by the indexes, so this says it of the visits too.
      proved require if before.has_no_clash() { after.has_no_clash() }
    }
  }

  // How the rows agree with one another. Each rule looks at every table that could break it.
  fn invariants(before: State, after: State, edit checks: saved_state.Checks) {
    State { projects, judges, visits, exclusions, scorecards, timing, slots, .. } = after

    // A new project or judge can only have new visits, which the first part tests.
    all_impartial = visits.all_changes(before.visits, (key, _, visit) => {
      visit is none or after.is_impartial(key)
    })
      and projects.all_changes(before.projects, (id, was, _) => {
        was is none or after.are_impartial(after.visits_to(id))
      })
      and judges.all_changes(before.judges, (id, was, judge) => {
        was is none or was?.schools == judge?.schools or after.are_impartial(after.visits_by(id))
      })

    kept_impartial =
      checks.keeps_rule("no judge has a project from their own school", all_impartial)
    proved require kept_impartial

    none_excluded = visits.all_changes(
      before.visits,
      (key, _, visit) => visit is none or not exclusions.has(key),
    )
      and exclusions.all_changes(
        before.exclusions,
        (key, _, reason) => reason is none or not visits.has(key),
      )
    kept_excluded =
      checks.keeps_rule("no judge has a project that they're excluded from", none_excluded)
    proved require kept_excluded

    all_assigned = scorecards.all_changes(before.scorecards, (key, _, card) => {
      card is none or (visits.has(key) and card?.owner == key.1)
    })
      and visits.all_changes(
        before.visits,
        (key, _, visit) => visit is not none or not scorecards.has(key),
      )
    kept_assigned =
      checks.keeps_rule("every score is for a visit that's assigned to its judge", all_assigned)
    proved require kept_assigned

    all_visited = slots.all_changes(before.slots, (key, _, slot) => {
      slot is none or (visits.has(key) and timing.is_made)
    })
      and visits.all_changes(
        before.visits,
        (key, _, visit) => visit is not none or not slots.has(key),
      )
      and (timing.is_made or not before.timing.is_made or slots.size() == 0)
    kept_visited =
      checks.keeps_rule("only a visit has a slot, and only in a timetable", all_visited)
    proved require kept_visited

    none_clash =
      slots.all_changes(before.slots, (key, _, now) => { after.is_free(key, now else return true) })

    kept_apart = checks.keeps_rule("no judge or project has two visits in one slot", none_clash)
    proved require kept_apart

    all_in_time = slots.all_new_values(before.slots, slot => slot, slot => timing.hours.has(slot))
      and (timing.hours == before.timing.hours or after.all_end_by_midnight(timing.hours))
    kept_in_time = checks.keeps_rule("no visit ends after midnight", all_in_time)
    proved require kept_in_time
  }
}

// ## What kind of change it is

fn is_by_coordinator(tx: saved_state.Tx) -> Bool { tx.role >= Role.coordinator.rank() }

fn starts_new_fair(before: State, after: State) -> Bool {
  after.projects.size() == 0
    and after.fair.stage == :setup
    and after.fair.revision > before.fair.revision
}

fn reopens(before: State, after: State) -> Bool {
  before.fair.stage == :closed
    and after.fair.stage != :closed
    and not starts_new_fair(before, after)
}

fn stays_closed(before: State, after: State) -> Bool {
  before.fair.stage == :closed and after.fair.stage == :closed
}

fn has_same_setup(before: State, after: State) -> Bool {
  after.fair == before.fair
    and after.last_number == before.last_number
    and is_unchanged(before.projects, after.projects)
    and is_unchanged(before.judges, after.judges)
}

fn is_unchanged<K: store.SavedKey, V: Copy + Owned + Equal, By: store.Indexes<K, V>>(
  before: store.Table<K, V, store.InMemory, By>,
  after: store.Table<K, V, store.InMemory, By>,
) -> Bool {
  after.all_changes(before, (_, _, _) => false)
}

// ## Accounts and roles

fn account_rules(before: State, after: State, edit tx: saved_state.Tx) {
  only_own_name = after.names.all_changes(before.names, (id, _, _) => id == tx.user_id)
  kept_names = tx.keeps_rule(
    "only a coordinator can set someone else's name",
    only_own_name or is_by_coordinator(tx),
  )
  proved require kept_names

  kept_setup = tx.keeps_rule(
    "only a coordinator can set up the fair",
    is_by_coordinator(tx) or has_same_setup(before, after),
  )
  proved require kept_setup

  seats_no_coordinator = after.judges.all_changes(before.judges, (id, was, _) => {
    was is not none or (tx.members.get(id)?.role else 0) < Role.coordinator.rank()
  })

  kept_seats = tx.keeps_rule("a coordinator isn't put on the panel", seats_no_coordinator)
  proved require kept_seats

  // A proof can't tell which roles a change has set, so this rule is proved of `people.give_role`.
  promotes_no_judge = tx.members.new_roles()
    .all(given => given.role < Role.coordinator.rank() or not after.judges.has(given.id))
  tx.guard_rule("a judge on the panel isn't made a coordinator", promotes_no_judge)
}

// ## Insiders, who could have read the scores

fn insider_rules(before: State, after: State, edit tx: saved_state.Tx) {
  State { judges, insiders, .. } = after

  // The only other way to stop being a closed fair's coordinator is by `people.give_role`, which
  // has a claim of its own.
  records_insiders = not reopens(before, after) or tx.members.list().items.all(member => {
    member.role < Role.coordinator.rank() or insiders.has(member.id)
  })

  kept_insiders_recorded =
    tx.keeps_rule("reopening lists every coordinator as an insider", records_insiders)
  proved require kept_insiders_recorded

  insiders_last =
    starts_new_fair(before, after) or insiders.all_old_rows(before.insiders, _ => false)
  kept_insiders_last = tx.keeps_rule("an insider stays one until a new fair starts", insiders_last)
  proved require kept_insiders_last

  seats_no_insider =
    judges.all_changes(before.judges, (id, was, _) => was is not none or not insiders.has(id))
  kept_insiders_off = tx.keeps_rule("an insider isn't put on the panel", seats_no_insider)
  proved require kept_insiders_off
}

// ## Projects and their numbers

fn project_rules(before: State, after: State, edit tx: saved_state.Tx) {
  State { projects, last_number, .. } = after

  numbers_last = (last_number >= before.last_number or starts_new_fair(before, after))
    and projects.all_changes(before.projects, (_, was, now) => match (was?.number, now?.number) {
      (_, none) => true
      (none, some(number)) => before.last_number < number <= last_number
      (old_number, number) => number == old_number
    })

  kept_numbers = tx.keeps_rule("a project's number is never changed or used again", numbers_last)
  proved require kept_numbers

  // Looking for copies reads every project, so it's skipped unless one has changed.
  tx.guard_rule(
    "a project isn't listed twice",
    is_unchanged(before.projects, projects) or after.adds_no_copy(before),
  )
}

// Copies that an earlier release saved can still be edited or removed.
fn State.adds_no_copy(self, before: State) -> Bool {
  var counts = Map<Identity, Int>()
  for project in @projects.all().values() { counts.get_or_insert(project.entry.identity(), 0) += 1 }
  @projects.all_changes(before.projects, (_, was, now) => {
    identity = now?.entry.identity() else return true
    was?.entry.identity() == identity or counts.get(identity) == 1
  })
}

// No two projects have the same number, and none has a number that's still to be given out.
spec fn State.is_well_numbered(self) -> Bool {
  every id: Text {
    if @projects.row(id) is some(project) {
      project.number <= @last_number and every other: Text {
        other == id or @projects.row(other)?.number != project.number
      }
    }
  }
}

pub proof fn starts_well_numbered() { claim State {}.is_well_numbered() }

// ## Visits and their scores

fn visit_rules(before: State, after: State, edit tx: saved_state.Tx) {
  State { projects, visits, exclusions, scorecards, .. } = after

  only_steps_aside = visits.all_changes(
    before.visits,
    (key, _, visit) => key.1 == tx.user_id and visit is none and exclusions.has(key),
  )
    and exclusions.all_changes(
      before.exclusions,
      (key, _, _) => key.1 == tx.user_id and before.visits.has(key),
    )
  kept_dealing =
    tx.keeps_rule("only a coordinator can assign visits", is_by_coordinator(tx) or only_steps_aside)
  proved require kept_dealing

  only_own_scores = scorecards.all_changes(before.scorecards, (key, _, card) => {
    card is none or (key.1 == tx.user_id and before.fair.stage == :judging)
  })

  kept_own_scores =
    tx.keeps_rule("only its judge writes a score, and only while judging is open", only_own_scores)
  proved require kept_own_scores

  struck_for_good = scorecards.all_changes(before.scorecards, (key, _, card) => {
    card is not none or (is_by_coordinator(tx) and (exclusions.has(key) or not projects.has(key.0)))
  })

  kept_struck = tx.keeps_rule(
    "only a coordinator strikes out a score, and that excludes its judge",
    struck_for_good,
  )
  proved require kept_struck

  exclusions_last = exclusions.all_changes(before.exclusions, (key, _, reason) => {
    reason is not none or not projects.has(key.0)
  })

  kept_exclusions = tx.keeps_rule("an exclusion lasts as long as its project", exclusions_last)
  proved require kept_exclusions
}

// ## The results, and their amendments

fn result_rules(before: State, after: State, edit tx: saved_state.Tx) {
  State { fair, amendments, .. } = after

  same_results = fair == before.fair
    and is_unchanged(before.projects, after.projects)
    and is_unchanged(before.scorecards, after.scorecards)
  kept_results =
    tx.keeps_rule("closed results don't change", not stays_closed(before, after) or same_results)
  proved require kept_results

  is_new_fair = starts_new_fair(before, after)
  remembers_reopening =
    fair.was_reopened == (reopens(before, after) or (before.fair.was_reopened and not is_new_fair))
  kept_reopening = tx.keeps_rule("a fair says whether it has been reopened", remembers_reopening)
  proved require kept_reopening

  has_every_line = not fair.was_reopened or after.lists_changes_since(before, tx.user_id)
  kept_every_line = tx.keeps_rule("after a reopening, each amendment is listed", has_every_line)
  proved require kept_every_line

  only_appends = if is_new_fair {
    amendments.size() == 0
  } else {
    amendments.all_changes(before.amendments, (position, was, _) => {
      was is none
        and before.amendments.size() <= position < amendments.size()
        and fair.was_reopened
        and not stays_closed(before, after)
    })
  }

  kept_append_only = tx.keeps_rule(
    "amendments are only added, at the end and while judging is reopened, until a new fair",
    only_appends,
  )
  proved require kept_append_only
}

// Whether each of the five kinds of change has a new line, in the name of the user who made it.
fn State.lists_changes_since(self, before: State, user_id: Str) -> Bool {
  coordinator = @names.get(user_id) else ""
  (old_minimum, minimum) = (before.fair.settings.minimum, @fair.settings.minimum)

  // One edit can add two lines, and the proof only finds them both if they're fetched by position.
  (first, end) = (before.amendments.size(), @amendments.size())
  added = List.filled_by(max(0, end - first), i => @amendments.get(first + i))

  has_strikes = @scorecards.all_changes(before.scorecards, (key, _, card) => {
    project = @projects.get(key.0) else return true
    change = Change.struck_out(project.number, project.entry.title, @names.get(key.1) else "")
    card is not none or added.has(Amendment { coordinator, change })
  })

  has_projects = @projects.all_changes(before.projects, (_, was, now) => {
    Project { number, entry } = was else return true
    edited = now?.entry
      else return added.has(Amendment { coordinator, change: :removed(number, entry.title) })
    is_same_project = edited.identity() == entry.identity()
    is_same_category = entries.name_key(edited.category) == entries.name_key(entry.category)
    move = Change.moved(number, edited.title, entry.category, edited.category)
    (is_same_project
        or added.has(Amendment { coordinator, change: :edited(number, entry, edited) }))
      and (is_same_category or added.has(Amendment { coordinator, change: move }))
  })

  has_minimum = minimum == old_minimum
    or added.has(Amendment { coordinator, change: :minimum(old_minimum, minimum) })
  has_strikes and has_projects and has_minimum
}

// ## The timetable

fn timetable_rules(before: State, after: State, edit tx: saved_state.Tx) {
  State { visits, scorecards, timing, slots, .. } = after

  only_frees = timing == before.timing
    and slots.all_changes(before.slots, (key, _, slot) => slot is none and not visits.has(key))
  may_plan = is_by_coordinator(tx) and not stays_closed(before, after)
  kept_plan = tx.keeps_rule(
    "only a coordinator sets the timetable, and not while judging is closed",
    may_plan or only_frees,
  )
  proved require kept_plan

  // A slot that comes or goes with its visit isn't work on the timetable.
  same_times = timing == before.timing
    and slots.all_changes(before.slots, (key, _, _) => visits.has(key) != before.visits.has(key))
  kept_separate = tx.keeps_rule(
    "work on the timetable changes nothing else, and nothing else changes a visit's time",
    same_times or has_same_judging(before, after) or starts_new_fair(before, after),
  )
  proved require kept_separate

  is_wiped = timing.revision != before.timing.revision
  slots_last = slots.all_changes(before.slots, (key, _, slot) => {
    if slot is none { is_wiped or not visits.has(key) } else { not scorecards.has(key) }
  })

  kept_slots = tx.keeps_rule(
    "a visit loses its slot only to Make or Drop, and a scored one is never given another",
    slots_last,
  )
  proved require kept_slots
}

fn has_same_judging(before: State, after: State) -> Bool {
  has_same_setup(before, after)
    and is_unchanged(before.visits, after.visits)
    and is_unchanged(before.exclusions, after.exclusions)
    and is_unchanged(before.scorecards, after.scorecards)
    and is_unchanged(before.amendments, after.amendments)
}

// No judge has two visits in one slot, and no project has two judges in one.
spec fn State.has_no_clash(self) -> Bool {
  every a: VisitKey {
    every b: VisitKey {
      if a != b and @slots.has(a) and @slots.row(a) == @slots.row(b) { a.0 != b.0 and a.1 != b.1 }
    }
  }
}

pub proof fn starts_with_no_clash() { claim State {}.has_no_clash() }
