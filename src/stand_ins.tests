import calls { Edit, ExportCall, Seen }
import tasks
import test_tabs { BrowserTab, css }
import server/scenarios { TestClient, anonymous, becomes_true, kill, start, wait }
import ./judging
import ./main { play }
import ./panel
import ./people { invited }
import ./projects
import ./results
import ./scenes {
  Crossover, EvenFair, TestJudge, card_of, close_fair, crossed, listed, open_fair, plan_seen,
  putting, scoring, seated, strike_out, times, to_visit,
}
import ./stand_ins
import ./timetable
import ./visits { Assignment }

with scenarios

fn handing(leaver: TestJudge, stand_in: TestJudge) -> ExportCall<Int> {
  Server.stand_ins.hand_over(leaver.id, stand_in.id)
}

// Each judge and the projects that they have yet to score, as in "Ann (away)" or "Bo 1 2".
fn lists(admin: TestClient) -> List<Text> {
  admin.send(Server.panel.list()).map(judge => {
    numbers = judge.to_visit.map(number => " {number}").join("")
    if judge.is_away { "{judge.name} (away){numbers}" } else { "{judge.name}{numbers}" }
  })
}

const handed_to_cy: List<Text> = ["Bo 1 9:10", "Bo 2 9:00", "Cy 1 9:00", "Cy 2 9:10"]

test "a stand-in has the visits at the same times, and keeps them when the judge is back"
    with test_tabs {
  play(() => {
    Crossover { admin, ann, bo, cy, .. } = Crossover.arranged()
    _ = seated(admin, "Dee")
    round = bo.client.send(Server.judging.my_round())
    expect admin.send(handing(ann, cy)) == 2
    expect lists(admin) == ["Ann (away)", "Bo 1 2", "Cy 1 2", "Dee"]
    expect to_visit(cy) == "1 9:00 2 9:10" and bo.client.send(Server.judging.my_round()) == round

    tab = admin.open_tab("/timetable/slips")
    expect tab.texts(css(".slip b")) == ["9:00", "9:10", "9:00", "9:10"]
    expect not tab.screen().contains("waiting") and tab.count(css(".remainder")) == 0

    expect admin.send(Server.visits.even_out()) == 0
    expect admin.send(Server.visits.hindrance()) is some(:fixed)
    admin.send(Server.panel.set_away(ann.id, false))
    kill()
    start([])
    expect lists(admin) == ["Ann", "Bo 1 2", "Cy 1 2", "Dee"] and times(admin) == handed_to_cy
  })
}

test "a scored visit stays with its judge, and their open card for another is refused"
    with test_tabs {
  play(() => {
    Crossover { admin, ids, ann, cy, .. } = Crossover.arranged()
    ann.score(ids[0], 37)
    tab = ann.client.open_tab("/visits/{ids[1]}")
    expect admin.send(handing(ann, cy)) == 1
    expect times(admin) == ["Ann 1 9:00", "Bo 1 9:10", "Bo 2 9:00", "Cy 2 9:10"]
    expect cy.client.send(Server.judging.my_round()).visits.map(it => (it.number, it.card))
      == [(2, none)]

    gone = "That project isn't on your list."
    expect ann.client.send(scoring(ids[1], 30)) fails e and e.message == gone
    expect becomes_true(10s, () => tab.has_text(css("body"), gone))
    expect ann.client.send(Server.judging.my_visit(ids[0])).card == card_of(37)
  })
}

test "a visit with no time still has none, with or without a timetable" with test_tabs {
  has_timetable = each(true, false)
  play(() => {
    Crossover { admin, ann, cy, .. } = Crossover.arranged()
    admin.send(Server.visits.send(listed(admin, "Slime"), ann.id))
    if not has_timetable { admin.send(Server.timetable.drop(plan_seen(admin))) }
    expect admin.send(handing(ann, cy)) == 3
    expect to_visit(cy) == if has_timetable { "1 9:00 2 9:10 3 No time yet" } else { "1 2 3" }
    if not has_timetable { return }

    tab = admin.open_tab("/")
    expect tab.is_visible("1 visit has no time yet")
    tab.visit("/timetable/slips")
    expect tab.texts(css(".slip:has(.remainder) :is(.table-number, .remainder)"))
      == ["3", "1 visit has no time yet."]
  })
}

test "a refused hand-over changes nothing, and one after a reopening adds no line" {
  play(() => {
    Crossover { admin, ann, bo, cy, .. } = Crossover.arranged()
    (dee, (client, id)) = (seated(admin, "Dee"), invited("Vi"))
    volunteer = TestJudge { id, client }
    admin.send(Server.panel.set_away(dee.id, true))
    for (call, reason) in [
      (handing(ann, ann), "A judge can't be their own stand-in."),
      (handing(ann, dee), "That stand-in is away."),
      (handing(cy, dee), "That stand-in is away."),
      (handing(ann, volunteer), "That stand-in isn't on the panel."),
      (handing(volunteer, cy), "That judge is no longer on the panel."),
      (handing(dee, cy), "That judge is already away."),
    ] {
      expect admin.send(call) fails e and e.message == reason
    }

    for caller in [ann, bo, cy, volunteer] {
      expect caller.client.send(handing(ann, cy)) fails e and e.kind is :forbidden
    }

    expect anonymous().post_call(handing(ann, cy)).status() == 401
    close_fair(admin)
    expect admin.send(handing(ann, cy)) fails e and e.message.starts_with("Judging is closed.")
    expect lists(admin) == ["Ann 1 2", "Bo 1 2", "Cy", "Dee (away)"] and times(admin) == crossed

    open_fair(admin)
    expect admin.send(handing(ann, cy)) == 2
    close_fair(admin)
    expect admin.send(Server.results.get(""))?.amendments.size == 0
  })
}

test "if two coordinators at once choose different stand-ins, just one gets the visits" {
  play(() => {
    Crossover { admin, ann, cy, .. } = Crossover.arranged()
    both = [copy admin, invited("cora", :coordinator).0]
    choices = [handing(ann, cy), handing(ann, seated(admin, "Dee"))]
    simulate(only: [], () => {
      statuses = tasks.map_index(2, i => both[i].post_call(choices[i]).status())
      expect statuses.sorted() == [200, 400]
      expect lists(admin).join(", ")
        == if statuses[0] == 200 {
          "Ann (away), Bo 1 2, Cy 1 2, Dee"
        } else {
          "Ann (away), Bo 1 2, Cy, Dee 1 2"
        }
    })
  })
}

test "a visit that's scored during a hand-over keeps its score or moves, and never both" {
  play(() => {
    Crossover { admin, ids, ann, cy, .. } = Crossover.arranged()
    simulate(only: [], () => {
      statuses = tasks.map_index(2, i => {
        if i == 0 { return ann.client.post_call(scoring(ids[0], 30)).status() }
        admin.post_call(handing(ann, cy)).status()
      })

      is_scored = admin.send(Server.panel.list())[0].scored == 1
      expect statuses == if is_scored { [200, 200] } else { [404, 200] }
      expect lists(admin)[2] == if is_scored { "Cy 2" } else { "Cy 1 2" }
    })
  })
}

test "a nineteenth judge stands in before judging opens, and no slip changes" {
  play(() => {
    admin = EvenFair.timetabled(60, 18).admin
    (slips, before) = (admin.send(Server.timetable.slips()), admin.send(Server.timetable.get()))
    spare = seated(admin, "Spare")
    expect admin.send(Server.stand_ins.hand_over(before.judges[0].id, spare.id)) == 10
    expect admin.send(Server.visits.deal()) == 0

    after = admin.send(Server.timetable.get()).judges
    expect after[0].stops.is_empty() and after[18].stops == before.judges[0].stops
    expect after[1..18] == before.judges[1..] and admin.send(Server.timetable.slips()) == slips
    expect times(admin).count(line => line.ends_with("10:30")) == 18
  })
}

test "evening out may still move a dealt visit that was handed over" {
  play(() => {
    EvenFair { admin, judges } = EvenFair.timetabled(4, 1)
    (cy, dee) = (seated(admin, "Cy"), seated(admin, "Dee"))
    expect admin.send(handing(judges[0], cy)) == 4
    for project in admin.send(Server.projects.list()) {
      admin.send(Server.visits.send(project.id, dee.id))
    }

    _ = seated(admin, "Ed")
    expect admin.send(Server.visits.even_out()) == 2
  })
}

// ## A stand-in who may not take one of the visits

table Bar       | reason: Str {
  own_school    | "This project is from that judge's own school."
  has_it        | "That judge already has this project."
  stepped_aside | "That judge has had this project, and can't have it again."
  struck_out    | "That judge has had this project, and can't have it again."
  busy          | "That judge has another visit at that time."
  was_busy      | "That judge has another visit at that time."
}

test "a hand-over that would break a rule is refused whole, until that visit is taken back" {
  bar = Bar.all[each(0..Bar.all.size)]
  play(() => {
    Crossover { admin, ann, cy, .. } = Crossover.arranged()
    (slime, worms) = (listed(admin, "Slime", "Elm"), listed(admin, "Worms"))
    admin.send(Server.visits.send(slime, ann.id))
    admin.send(putting(admin, slime, ann.id, 2))
    match bar {
      :own_school => _ = admin.send(Server.panel.set_schools(cy.id, Edit.of([], ["elm"])))
      :has_it | :stepped_aside | :struck_out => admin.send(Server.visits.send(slime, cy.id))
      :busy | :was_busy => {
        admin.send(Server.visits.send(worms, cy.id))
        admin.send(putting(admin, worms, cy.id, 2))
      }
    }

    if bar is :stepped_aside { cy.client.send(Server.judging.step_aside(slime)) }
    if bar is :was_busy { cy.score(worms, 30) }
    if bar is :struck_out {
      cy.score(slime, 30)
      strike_out(admin, slime, cy.id)
    }

    before = (lists(admin), times(admin))
    expect admin.send(handing(ann, cy)) fails e
      and e.message.starts_with("Cy can't take every visit. #3: {bar.reason} Choose someone else")
    expect (lists(admin), times(admin)) == before

    barred = Assignment { project_id: slime, judge_id: ann.id, is_scored: false }
    admin.send(Server.visits.take_back(Seen.of(barred)))
    expect admin.send(handing(ann, cy)) == 2 and times(admin)[..4] == handed_to_cy
  })
}

test "a refusal names every project that's in the way" {
  play(() => {
    Crossover { admin, ann, bo, .. } = Crossover.arranged()
    admin.send(Server.visits.send(listed(admin, "Slime", "Elm"), ann.id))
    _ = admin.send(Server.panel.set_schools(bo.id, Edit.of([], ["Elm"])))
    expect admin.send(handing(ann, bo)) fails e
      and e.message.contains("#1, #2: {Bar.has_it.reason} #3: {Bar.own_school.reason}")
  })
}

// ## Through the page

fn asking_if_ann_is_away(admin: TestClient) -> BrowserTab {
  tab = admin.open_tab("/judges")
  for step in ["Change Ann", "Mark as away"] { tab.click(step) }
  tab
}

test "a coordinator chooses among the other judges who are here, and is told how many visits went"
    with test_tabs {
  (scored, told) = each((0, "2 visits"), (1, "1 visit"), (2, "0 visits"))
  play(() => {
    Crossover { admin, ids, ann, .. } = Crossover.arranged()
    admin.send(Server.panel.set_away(seated(admin, "Dee").id, true))
    _ = invited("Vi")
    for id in ids[..scored] { ann.score(id, 30) }
    tab = asking_if_ann_is_away(admin)
    expect tab.texts(css("dialog option"))
      == ["No stand-in", "Bo (2 still to visit)", "Cy (0 still to visit)"]

    tab.type("Stand-in", "Cy (0 still to visit)")
    expect tab.has_text(css("dialog"), "Cy takes over any visits")
    tab.click("They're away")
    expect tab.is_visible("{told} went to Cy.") and tab.count(css("dialog[open]")) == 0
    expect tab.texts(css(".to-visit")) == ["", "#1, #2", ["#1, #2", "#2", ""][scored], ""]
  })
}

test "with no stand-in the visits are taken back, and nobody gains one" with test_tabs {
  play(() => {
    admin = Crossover.arranged().admin
    tab = asking_if_ann_is_away(admin)
    tab.type("Stand-in", "Cy (0 still to visit)")
    for step in ["Cancel", "Change Ann", "Mark as away"] { tab.click(step) }
    expect tab.has_text(css("dialog"), "are taken back")
    tab.click("They're away")
    expect lists(admin) == ["Ann (away)", "Bo 1 2", "Cy"] and times(admin) == crossed[2..]
  })
}

test "a refusal is shown in the form, and another stand-in can then be chosen" with test_tabs {
  play(() => {
    admin = Crossover.arranged().admin
    tab = asking_if_ann_is_away(admin)
    tab.type("Stand-in", "Bo (2 still to visit)")
    tab.click("They're away")
    expect tab.has_text(css("dialog"), "Bo can't take every visit. #1, #2: {Bar.has_it.reason}")
    tab.type("Stand-in", "Cy (0 still to visit)")
    tab.click("They're away")
    expect times(admin) == handed_to_cy
  })
}

table Upset        | reason: Str {
  stand_in_leaves  | "That stand-in is away."
  stand_in_removed | "That stand-in isn't on the panel."
  handed_over      | "That judge is already away."
  closed           | "Judging is closed."
}

test "a choice that someone else overtakes is refused, and doesn't take the visits back"
    with test_tabs {
  upset = Upset.all[each(0..Upset.all.size)]
  play(() => {
    Crossover { admin, ann, cy, .. } = Crossover.arranged()
    tab = asking_if_ann_is_away(admin)
    tab.type("Stand-in", "Cy (0 still to visit)")
    match upset {
      :stand_in_leaves => admin.send(Server.panel.set_away(cy.id, true))
      :stand_in_removed => admin.send(Server.panel.remove(cy.id))
      :handed_over => _ = admin.send(handing(ann, seated(admin, "Dee")))
      :closed => close_fair(admin)
    }

    wait(10s)
    before = (lists(admin), times(admin))
    tab.click("They're away")
    expect tab.has_text(css("dialog"), upset.reason) and (lists(admin), times(admin)) == before
  })
}

test "a hand-over whose reply is lost is saved once, and still reported" with test_tabs {
  play(() => {
    admin = Crossover.arranged().admin
    tab = asking_if_ann_is_away(admin)
    tab.type("Stand-in", "Cy (0 still to visit)")
    tab.set_network(:lost_reply(1))
    tab.click("They're away")
    expect becomes_true(30s, () => tab.is_visible("2 visits went to Cy."))
    expect times(admin) == handed_to_cy
  })
}
