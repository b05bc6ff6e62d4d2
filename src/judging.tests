import calls { Seen }
import tasks
import test_tabs { BrowserTab, css }
import server/scenarios { anonymous, becomes_true, kill, start, wait }
import ../share/rubric { Criterion }
import ./account { joined, signed_in }
import ./fair
import ./judging
import ./main { play }
import ./panel
import ./people { invited }
import ./projects
import ./scenes {
  NarrowWin, TestJudge, card_of, close_fair, deal_and_open, editing_entry, listed, open_fair,
  scoring, seated, status_seen, strike_out,
}
import ./visits { Assignment }

with scenarios

test "a judge can see and score only the projects assigned to them" {
  play(() => {
    admin = signed_in("admin")
    (volcano, ann, bo) =
      (listed(admin, "Volcano"), seated(admin, "ann"), seated(admin, "bo", ["Oak"]))
    deal_and_open(admin)
    ann.score(volcano, 40)
    for other in [copy bo.client, joined("mal"), copy admin] {
      expect other.send(Server.judging.my_round()).visits.is_empty()
      expect other.send(Server.judging.my_visit(volcano)) fails e and e.kind is :not_found
      expect other.send(scoring(volcano, 50)) fails e and e.kind is :not_found
      expect other.send(Server.judging.step_aside(volcano)) fails e and e.kind is :not_found
    }

    expect anonymous().send(scoring(volcano, 50)) fails e and e.kind is :signed_out
  })
}

test "a score is taken only while judging is open" {
  play(() => {
    admin = signed_in("admin")
    (volcano, ann) = (listed(admin, "Volcano"), seated(admin, "ann"))
    _ = admin.send(Server.visits.deal())
    expect ann.score(volcano, 40) fails e and e.message == "Judging hasn't opened yet."
    deal_and_open(admin)
    close_fair(admin)
    expect ann.score(volcano, 40) fails e and e.message.starts_with("Judging is closed")
    expect ann.client.send(Server.judging.step_aside(volcano)) fails e
      and e.message == "Judging is closed."
  })
}

test "a score that races the closing is either saved or refused, and its judge is told which" {
  play(() => {
    admin = signed_in("admin")
    (volcano, ann) = (listed(admin, "Volcano"), seated(admin, "ann"))
    deal_and_open(admin)
    closing = Server.fair.close_judging(status_seen(admin))
    simulate(only: [], () => {
      replies = tasks.map_index(2, i => {
        if i == 0 { ann.client.post_call(scoring(volcano, 40)) } else { admin.post_call(closing) }
      })

      is_saved = ann.client.send(Server.judging.my_visit(volcano)).card is not none
      expect is_saved == (replies[0].status() == 200) and replies[1].status() == 200
    })
  })
}

test "a score survives a crash, and can be sent again safely" {
  play(() => {
    admin = signed_in("admin")
    (volcano, ann) = (listed(admin, "Volcano"), seated(admin, "ann"))
    deal_and_open(admin)
    same_call = ann.client.with_header("idempotency-key", "first-score")
    _ = simulate(() => same_call.post_call(scoring(volcano, 40)))
    _ = same_call.send(scoring(volcano, 40))
    kill()
    start([])
    expect ann.client.send(Server.judging.my_visit(volcano)).card == card_of(40)
  })
}

test "a judge can't erase a score, step aside from it, or overwrite it from a stale screen" {
  play(() => {
    admin = signed_in("admin")
    (volcano, ann) = (listed(admin, "Volcano"), seated(admin, "ann"))
    deal_and_open(admin)
    ann.score(volcano, 40)
    erasing = Server.judging.score(volcano, Edit.of(some(card_of(40)), none))
    expect ann.client.send(erasing) fails e and e.message == "Give each part a mark."
    expect ann.client.send(Server.judging.step_aside(volcano)) fails e
      and e.message.starts_with("You've scored")
    expect ann.score(volcano, 20) fails e and e.code == "changed_elsewhere"
  })
}

test "a score goes only when it's knowingly struck out, and its judge doesn't get another turn" {
  play(() => {
    admin = signed_in("admin")
    (volcano, ann) = (listed(admin, "Volcano", "Oak"), seated(admin, "ann", ["Elm"]))
    deal_and_open(admin)
    ann.score(volcano, 40)

    moving = editing_entry(admin, volcano, entry => { entry.school = "Elm" })
    adding = Server.panel.set_schools(ann.id, Edit.of(["Elm"], ["Elm", "Oak"]))
    unscored = Assignment { project_id: volcano, judge_id: ann.id, is_scored: false }
    expect admin.send(moving) fails e and e.message.starts_with("ann has scored project 1")
    expect admin.send(adding) fails e and e.message.starts_with("ann has scored project 1")
    expect admin.send(Server.panel.remove(ann.id)) fails e
      and e.message.contains("stays on the panel")
    expect admin.send(Server.visits.take_back(Seen.of(unscored))) fails e
      and e.message == "That visit has just been scored."
    for is_away in [true, false] { admin.send(Server.panel.set_away(ann.id, is_away)) }
    expect admin.send(Server.projects.get(volcano)).scored == 1

    strike_out(admin, volcano, ann.id)
    expect admin.send(Server.projects.get(volcano)).scored == 0
    expect admin.send(Server.visits.deal()) == 0
    expect admin.send(Server.visits.send(volcano, ann.id)) fails e
      and e.message.contains("can't have it again")
  })
}

test "evening out leaves scored visits where they are" {
  play(() => {
    admin = signed_in("admin")
    (ids, ann) = (["A", "B", "C", "D"].map(title => listed(admin, title)), seated(admin, "ann"))
    deal_and_open(admin)
    for id in ids[1..] { ann.score(id, 30) }
    bo = seated(admin, "bo")
    expect admin.send(Server.visits.even_out()) == 0  // Nothing would link Bo to Ann.

    admin.send(Server.visits.send(ids[1], bo.id))
    expect admin.send(Server.visits.even_out()) == 1
    expect bo.client.send(Server.judging.my_round()).visits.map(visit => visit.number) == [1, 2]
  })
}

// ## Through the page

fn mark(tab: BrowserTab, marks: [Int]) {
  for i, given in marks { tab.click("{Criterion.all[i].label}: {given}") }
}

test "a judge scores a project, sees it on their list, and changes a mark" with test_tabs {
  play(() => {
    admin = signed_in("admin")
    _ = (listed(admin, "Volcano"), listed(admin, "Slime", "Elm"))
    (kites, ann) = (listed(admin, "Kites"), seated(admin, "ann", ["Elm"]))
    deal_and_open(admin)
    tab = ann.client.open_tab("/")
    expect tab.texts(css(".waiting .table-number")) == ["1", "3"]

    tab.click(css("strong", text: "Kites"))
    mark(tab, [10, 7, 1])
    expect tab.texts(css("output")) == ["18 / 50 · 2 to mark"]
    tab.click("Save score")
    expect tab.count(css(".field-error")) == 2
    mark(tab, [10, 7, 1, 4, 9])
    tab.type("Note for the coordinator (optional)", "Great logbook")
    tab.click("Save score")
    expect tab.texts(css(".waiting strong")) == ["Volcano"]
    expect tab.texts(css(".scored .total")) == ["31 / 50"]
    expect tab.has_text(css(".banner"), "You've scored 1 of 2 projects")

    tab.click(css("strong", text: "Kites"))
    tab.click("Analysis: 6")
    tab.click("Save score")
    expect ann.client.send(Server.judging.my_visit(kites)).card == Scorecard {
      question: 10,
      method: 7,
      analysis: 6,
      creativity: 4,
      presentation: 9,
      note: "Great logbook",
    }
  })
}

test "marks outlast a reload, and are saved whatever the hall's network does" with test_tabs {
  play(() => {
    admin = signed_in("admin")
    (volcano, ann) = (listed(admin, "Volcano"), seated(admin, "ann"))
    deal_and_open(admin)
    tab = ann.client.open_tab("/visits/{volcano}")
    mark(tab, [5, 6, 7, 8, 9])
    tab.reload()
    tab.set_network(each(:lost_request(1), :lost_reply(1)))
    tab.click("Save score")
    wait(45s)
    expect tab.texts(css(".scored .total")) == ["35 / 50"]
  })
}

test "a judge whose score arrives after the closing is told so" with test_tabs {
  play(() => {
    admin = signed_in("admin")
    (volcano, ann) = (listed(admin, "Volcano"), seated(admin, "ann"))
    deal_and_open(admin)
    tab = ann.client.open_tab("/visits/{volcano}")
    mark(tab, [5, 6, 7, 8, 9])
    tab.set_network(:late_request(2s))
    tab.click("Save score")
    close_fair(admin)
    expect becomes_true(10s, () => tab.has_text(css("body"), "so that wasn't saved"))
    expect becomes_true(10s, () => not tab.is_visible("Save score"))
  })
}

test "a judge who steps aside isn't dealt that project again" with test_tabs {
  play(() => {
    admin = signed_in("admin")
    (volcano, ann) = (listed(admin, "Volcano"), seated(admin, "ann"))
    deal_and_open(admin)
    tab = ann.client.open_tab("/visits/{volcano}")
    tab.click("Step aside")
    tab.click("Yes, step aside")
    expect tab.address() == "/" and admin.send(Server.visits.deal()) == 0
    expect admin.open_tab("/projects/{volcano}").is_visible("Stepped aside")
  })
}

test "a volunteer waits, and their list appears when they're dealt one" with test_tabs {
  play(() => {
    (admin, (client, id)) = (signed_in("admin"), invited("ann"))
    tab = client.open_tab("/")
    expect tab.has_text(css("main"), "Thanks for volunteering.") and not tab.is_visible("Projects")
    admin.send(Server.panel.seat(id, []))
    admin.send(Server.visits.send(listed(admin, "Volcano"), id))
    expect becomes_true(5s, () => tab.is_visible("Volcano"))
  })
}

test "a fair's only judge is told where they stand, from before the deal to the closing"
    with test_tabs {
  play(() => {
    admin = signed_in("admin")
    (kites, ann) = (listed(admin, "Kites"), seated(admin, "Ann"))
    expect is_told(ann, "You haven't been dealt any projects yet.")

    _ = admin.send(Server.visits.deal())
    expect is_told(ann, "You can score these as soon as judging opens.")
    tab = admin.open_tab("/projects/{kites}")
    expect tab.is_visible("No other judge on the panel can take this project.")

    open_fair(admin)
    ann.score(kites, 40)
    expect is_told(ann, "That's all of them. You can change a score until judging closes.")

    admin.send(Server.panel.set_away(ann.id, true))
    expect is_told(ann, "You're marked as away. Tell the coordinator when you're back.")

    close_fair(admin)
    expect is_told(ann, "Thank you for judging.")
    tab.visit("/results")
    expect tab.is_visible("No project has enough scores to be ranked.")
  })
}

fn is_told(judge: TestJudge, guidance: Str) -> Bool {
  judge.client.open_tab("/").is_visible(guidance)
}

test "a judge is told if a visit is taken back while they're marking it" with test_tabs {
  play(() => {
    admin = signed_in("admin")
    (volcano, ann) = (listed(admin, "Volcano"), seated(admin, "ann"))
    deal_and_open(admin)
    tab = ann.client.open_tab("/visits/{volcano}")
    tab.click("Save score")
    expect tab.is_visible("Give each part a mark.")
    mark(tab, [5, 6])
    admin.send(Server.panel.set_away(ann.id, true))
    expect becomes_true(10s, () => tab.has_text(css("body"), "That project isn't on your list."))
  })
}

// ## A locked card

const unsaved = "Your changes weren't saved, so they don't count."
const no_score = "You have no score for this project."

fn marks_shown(tab: BrowserTab) -> List<Text> { tab.texts(css(".scale :checked + span")) }

test "a card that's locked shows what was saved, and not what was marked since" with test_tabs {
  play(() => {
    admin = signed_in("admin")
    (volcano, ann, bo) = (listed(admin, "Volcano"), seated(admin, "ann"), seated(admin, "bo"))
    deal_and_open(admin)
    ann.score(volcano, 25)
    (hers, his) =
      (ann.client.open_tab("/visits/{volcano}"), bo.client.open_tab("/visits/{volcano}"))
    mark(hers, [9, 9, 9, 9, 9])
    mark(his, [7, 8, 9])
    close_fair(admin)
    wait(5s)

    expect hers.texts(css("output")) == ["25 / 50"]
      and marks_shown(hers) == ["5", "5", "5", "5", "5"]
    expect hers.is_visible(unsaved) and not hers.is_visible(no_score)
    expect marks_shown(his).is_empty() and his.is_visible(no_score) and his.is_visible(unsaved)
  })
}

type Unsaved = nothing | a_mark | a_mark_put_back | a_note

test "whatever was saved or entered, a locked card shows just what's saved and says if more was entered"
    with test_tabs {
  set_time_limit(2m)
  (was_scored, entered, reloads) = (each(false, true), each(Unsaved.all), each(false, true))
  note = "Note for the coordinator (optional)"
  play(() => {
    admin = signed_in("admin")
    (volcano, ann) = (listed(admin, "Volcano"), seated(admin, "ann"))
    deal_and_open(admin)
    if was_scored { ann.score(volcano, 27) }
    tab = ann.client.open_tab("/visits/{volcano}")
    match entered {
      :nothing => {}
      :a_mark => mark(tab, [9])
      :a_mark_put_back => for given in [9, 5] { mark(tab, [given]) }
      :a_note => tab.type(note, "Great logbook")
    }

    close_fair(admin)
    wait(5s)
    if reloads { tab.reload() }

    expect marks_shown(tab).join(" ") == if was_scored { "5 5 5 6 6" } else { "" }
    expect tab.texts(css(".total-bar")) == [if was_scored { "27 / 50" } else { no_score }]
    expect tab.value(note) == "" and tab.is_disabled(note) and tab.is_disabled("Question: 1")
    for quoted in ["Question: 9", "Great logbook"] { expect not tab.has_text(css("body"), quoted) }
    is_same = entered is :nothing or (was_scored and entered is :a_mark_put_back)
    expect tab.is_visible(unsaved) == not is_same
  })
}

test "marks that weren't saved at the closing can be saved once judging is reopened"
    with test_tabs {
  play(() => {
    NarrowWin { admin, volcano, judges, .. } = NarrowWin.judged()
    tab = judges[1].client.open_tab("/visits/{volcano}")
    mark(tab, [10])
    close_fair(admin)
    wait(5s)
    open_fair(admin)
    wait(5s)
    expect not tab.is_visible(unsaved) and marks_shown(tab) == ["10", "6", "6", "6", "6"]
    tab.click("Save score")
    expect tab.texts(css(".scored .total")) == ["34 / 50", "33 / 50"]
  })
}

test "a score that's saved just before the closing isn't called unsaved if its reply is lost"
    with test_tabs {
  play(() => {
    NarrowWin { admin, volcano, judges, .. } = NarrowWin.judged()
    tab = judges[1].client.open_tab("/visits/{volcano}")
    mark(tab, [10])
    tab.set_network(:lost_reply(100), only: "/_calls/judging/score")
    tab.click("Save score")
    close_fair(admin)
    for _ in 0..20 {
      wait(3s)
      expect not tab.is_visible(unsaved)
    }

    expect tab.texts(css(".total-bar")) == ["34 / 50"]
  })
}
