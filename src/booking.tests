// What happens to the timetable on the day.
import calls { Edit }
import tasks
import test_tabs { css }
import server/scenarios { Reply, TestClient, anonymous, kill, start }
import ../share/hours { ClockTime, Hours }
import ../share/settings { Settings }
import ./account { joined, signed_in }
import ./judging
import ./main { play }
import ./overview
import ./people { invited }
import ./panel
import ./results
import ./scenes {
  Crossover, SmallFair, close_fair, crossed, grid, listed, make_timetable, open_fair, plan_seen,
  putting, seated, set_hours, set_settings, start_new_fair, times, to_visit,
}
import ./timetable { Stop }
import ./visits

with scenarios

test "a visit can be put in any slot, unless its judge or project is busy then" {
  play(() => {
    Crossover { admin, ids, ann, bo, cy } = Crossover.arranged()
    admin.send(Server.visits.send(ids[0], cy.id))
    expect admin.send(putting(admin, ids[0], cy.id, 1)) fails e
      and e.message == "At 9:10, Bo is at project 1."
    expect admin.send(putting(admin, ids[1], ann.id, 0)) fails e
      and e.message == "At 9:00, Ann is at project 1, and Bo is at project 2."
    expect admin.send(putting(admin, ids[1], ann.id, 90)) fails e and e.message == too_late
    expect admin.send(putting(admin, ids[1], cy.id, 5)) fails e
      and e.message == "That judge no longer has this project."
    admin.send(putting(admin, ids[1], ann.id, 1))
    expect times(admin) == crossed

    bo.client.send(Server.judging.step_aside(ids[0]))
    admin.send(putting(admin, ids[0], cy.id, 1))
    stale = putting(admin, ids[1], ann.id, 2)
    admin.send(putting(admin, ids[1], ann.id, 89))
    expect admin.send(stale) fails e and e.code == "changed_elsewhere"
    expect times(admin) == ["Ann 1 9:00", "Ann 2 23:50", "Bo 2 9:00", "Cy 1 9:10"]

    admin.send(Server.timetable.drop(plan_seen(admin)))
    expect admin.send(putting(admin, ids[0], ann.id, 0)) fails e
      and e.message == "There's no timetable. Make one first."
  })
}

test "if two coordinators at once put Ann's two visits at 9:40, just one is saved" {
  play(() => {
    Crossover { admin, ids, ann, .. } = Crossover.arranged()
    both = [copy admin, invited("cora", :coordinator).0]
    puts = ids.map(id => putting(admin, id, ann.id, 4))
    simulate(only: [], () => {
      statuses = tasks.map_index(2, i => both[i].post_call(puts[i]).status())
      expect statuses.sorted() == [200, 400]
      expect times(admin)[..2].map(line => line.ends_with("9:40")) == statuses.map(it => it == 200)
    })
  })
}

test "a visit is moved from the grid, which says who is in the way" with test_tabs {
  play(() => {
    Crossover { admin, ids, ann, cy, .. } = Crossover.arranged()
    admin.send(Server.visits.send(ids[0], cy.id))
    ann.score(ids[1], 37)
    tab = admin.open_tab("/timetable")
    expect grid(tab) == ["Judge|No time yet|9:00|9:10", "Ann||1|2 scored", "Bo||2|1", "Cy|1||"]
    expect not tab.is_visible("Move Ann's visit to project 2")

    tab.click("Move Cy's visit to project 1")
    tab.type("New time", "9:10")
    tab.click("Put it there")
    expect tab.has_text(css("dialog"), "At 9:10, Bo is at project 1.")
    tab.type("New time", "9:30")
    tab.click("Put it there")
    expect grid(tab) == ["Judge|9:00|9:10|9:20|9:30", "Ann|1|2 scored||", "Bo|2|1||", "Cy||||1"]
    expect tab.is_visible("The last visit ends at 9:40.")

    close_fair(admin)
    tab.reload()
    expect grid(tab).size == 4 and tab.count(css("main button")) == 0
  })
}

test "a judge's list goes by time and then by number, or just by number with no timetable"
    with test_tabs {
  play(() => {
    Crossover { admin, ids, ann, bo, .. } = Crossover.arranged()
    later = ["Slime", "Worms", "Magnets"].map(title => listed(admin, title))
    for id in later.reversed() { admin.send(Server.visits.send(id, bo.id)) }
    admin.send(putting(admin, later[1], bo.id, 6))
    expect to_visit(bo) == "2 9:00 1 9:10 4 10:00 3 No time yet 5 No time yet"

    // Ann scores out of order.
    ann.score(ids[1], 30)
    expect to_visit(ann) == "1 9:00"
    expect to_visit(bo) == "2 9:00 1 9:10 4 10:00 3 No time yet 5 No time yet"

    admin.send(Server.timetable.drop(plan_seen(admin)))
    expect to_visit(bo) == "1 2 3 4 5"
  })
}

// Evening out gives Cy one visit from each. Between them, these layouts put any such two in the
// same slot and in different ones.
test "a visit that evening out moves keeps its slot, unless its new judge is busy then" {
  play(() => {
    admin = signed_in("admin")
    set_settings(admin, Settings { visits_each: 2 })
    ids = ["A", "B", "C"].map(title => listed(admin, title))
    (ann, bo) = (seated(admin, "Ann"), seated(admin, "Bo"))
    _ = admin.send(Server.visits.deal())
    make_timetable(admin, from: 10)
    shift = each(1, 2)
    for i, id in ids {
      admin.send(putting(admin, id, ann.id, i))
      admin.send(putting(admin, id, bo.id, (i + shift) % 3))
    }

    before = stops_by_judge(admin)
    _ = seated(admin, "Cy")
    expect admin.send(Server.visits.even_out()) == 2
    after = stops_by_judge(admin)
    kept = after[0] + after[1]
    expect kept.size == 4 and [0, 1].all(i => after[i].all(stop => before[i].has(stop)))

    given = (before[0] + before[1]).filter(stop => not kept.has(stop))
    timed = after[2].filter(stop => stop.slot is not none)
    expect after[2].size == 2 and timed.all(stop => given.has(stop))
    expect timed.size == if given[0].slot == given[1].slot { 1 } else { 2 }
    expect admin.send(Server.overview.get()).untimed == 2 - timed.size
  })
}

fn stops_by_judge(admin: TestClient) -> List<List<Stop>> {
  admin.send(Server.timetable.get()).judges.map(judge => judge.stops)
}

test "the overview counts the visits with no time, and times them without moving the others"
    with test_tabs {
  play(() => {
    Crossover { admin, ids, ann, bo, cy } = Crossover.arranged()
    slime = listed(admin, "Slime")
    for judge in [ann.id, bo.id, cy.id] { admin.send(Server.visits.send(slime, judge)) }
    admin.send(Server.visits.send(ids[0], cy.id))
    tab = admin.open_tab("/")
    expect tab.is_visible("4 visits have no time yet")
    expect to_visit(ann) == "1 9:00 2 9:10 3 No time yet"

    tab.type("Earliest slot", "9:10")
    tab.click("Time the rest")
    expect tab.is_visible("Timed 4 visits.") and not tab.is_visible("Time the rest")
    expect times(admin).filter(line => not crossed.has(line))
      == ["Ann 3 9:20", "Bo 3 9:30", "Cy 1 9:20", "Cy 3 9:10"]
    expect times(admin).size == 8 and to_visit(cy) == "3 9:10 1 9:20"
    tab.click("Timetable")
    expect tab.is_visible("The last visit ends at 9:40.")
  })
}

test "if one of the rest would end after midnight, none is timed" {
  play(() => {
    Crossover { admin, ids, cy, .. } = Crossover.arranged()
    for id in ids { admin.send(Server.visits.send(id, cy.id)) }
    expect admin.send(Server.timetable.time_rest(plan_seen(admin), 89)) fails e
      and e.message == too_late
    expect times(admin) == crossed
    expect admin.send(Server.timetable.time_rest(plan_seen(admin), 88)) == 2
  })
}

test "if no slot ends by midnight, the first is still offered, and is refused with the reason"
    with test_tabs {
  play(() => {
    admin = signed_in("admin")
    (_, ann) = (listed(admin, "Kites"), seated(admin, "Ann"))
    tab = admin.open_tab("/timetable")
    tab.click("Make the timetable")
    expect tab.is_visible("No visit has a time.")

    expect admin.send(Server.visits.deal()) == 1
    set_hours(admin, Hours { start: ClockTime { minutes: 23 * 60 + 55 }, slot_length: 10 })
    tab.visit("/")
    expect tab.texts(css(".slot-form option")) == ["23:55"]
    tab.click("Time the rest")
    expect tab.is_visible("That would end a visit after midnight.")
    expect times(admin).is_empty() and to_visit(ann) == "1 No time yet"
  })
}

test "a timetable lasts through scoring, closing and a restart, and a new fair keeps just its hours" {
  play(() => {
    Crossover { admin, ids, ann, bo, .. } = Crossover.arranged()
    round = bo.client.send(Server.judging.my_round())
    ann.score(ids[1], 30)
    expect times(admin) == crossed and bo.client.send(Server.judging.my_round()) == round
    expect admin.send(putting(admin, ids[1], ann.id, 5)) fails e
      and e.message == "That visit is scored, so it can't be moved."

    make_timetable(admin, from: 3)
    expect times(admin).join(", ") is "Ann 1 9:30, Bo 1 9:40, Bo 2 9:30"
      | "Ann 1 9:40, Bo 1 9:30, Bo 2 9:40"
    expect admin.send(Server.overview.get()).untimed == 0

    shifted = times(admin).map(line => line.replace("9:30", "9:00").replace("9:40", "9:10"))
    early = Hours { start: ClockTime { minutes: 8 * 60 + 30 } }
    set_hours(admin, early)
    close_fair(admin)
    kill()
    start([])
    for reply in try_each_change(admin, admin, ids[0], ann.id) {
      expect reply.contains("Judging is closed.")
    }

    expect times(admin) == shifted

    start_new_fair(admin)
    plan = plan_seen(admin).value
    expect plan.hours == early and not plan.is_made
  })
}

// Has `caller` make each call that changes the timetable, as if from the coordinator's screen.
fn try_each_change(
  caller: TestClient,
  admin: TestClient,
  project_id: Str,
  judge_id: Str,
) -> List<Reply> {
  [
    caller.post_call(Server.timetable.make(plan_seen(admin), 1)),
    caller.post_call(Server.timetable.time_rest(plan_seen(admin), 0)),
    caller.post_call(putting(admin, project_id, judge_id, 7)),
    caller.post_call(Server.timetable.save_hours(Edit.of(plan_seen(admin).value.hours, Hours {
      slot_length: 20,
    }))),
    caller.post_call(Server.timetable.drop(plan_seen(admin))),
  ]
}

test "work on the timetable after a reopening leaves the results as they were, and adds no line" {
  play(() => {
    SmallFair { admin, ids, judges } = SmallFair.judged()
    close_fair(admin)
    open_fair(admin)
    close_fair(admin)
    (shown, teams) = (admin.send(Server.results.get("")), admin.send(Server.panel.list()))
    open_fair(admin)
    for reply in try_each_change(admin, admin, ids[4], judges[1].id) {
      expect reply.status() == 200
    }

    make_timetable(admin)
    close_fair(admin)
    expect admin.send(Server.results.get("")) == shown and shown?.amendments.size == 0
    expect admin.send(Server.panel.list()) == teams
  })
}

test "a judge, a volunteer and a visitor can neither get the whole timetable nor change it" {
  play(() => {
    Crossover { admin, ids, bo, .. } = Crossover.arranged()
    for (caller, refusal) in [(copy bo.client, 403), (joined("di"), 403), (anonymous(), 401)] {
      reads: List<Reply> = [
        caller.post_call(Server.timetable.get()),
        caller.post_call(Server.timetable.slips()),
      ]
      for reply in reads + try_each_change(caller, admin, ids[0], bo.id) {
        expect reply.status() == refusal
      }
    }

    expect times(admin) == crossed
  })
}
