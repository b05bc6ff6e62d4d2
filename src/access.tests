import calls { Edit, Seen }
import server/access_test { Customer }
import server/scenarios { TestClient, anonymous }
import server/two_worlds
import ../share/rubric { Scorecard }
import ../share/settings { Settings }
import ./account { joined, signed_in }
import ./judging
import ./main { play }
import ./people { id_of, invited }
import ./scenes {
  Crossover, NarrowWin, card_of, close_fair, deal_and_open, editing_entry, listed, make_timetable,
  open_fair, plan_seen, putting, saving_settings, scoring, seated, status_seen,
}
import ./panel
import ./projects { ProjectRow }
import ./stand_ins
import ./visits { Assignment }
import ./fair
import ./timetable

// This fails if a user can see or change what's another's, or use what's only for coordinators. It
// finds each export by itself.
test "each route keeps users apart" with scenarios {
  set_time_limit(5m)
  access_test.run(play, set_up_users, [
    :shared("/_calls/account/join"),
    :shared("/_calls/reset/*"),
    :shared("/_calls/fair/status"),
  ])
}

// The test above lets a `:shared` route send anything. This one plays a scene twice, changing only
// a secret, and fails if any route then sends an outsider something different.
test "only a coordinator can tell what a member's email address is" with scenarios {
  set_time_limit(5m)
  two_worlds.run(play, worlds => {
    (admin, (bo, _)) = (signed_in("admin"), invited("bo"))
    _ = worlds.secretly_either(
      owner: admin,
      outsiders: [bo, anonymous()],
      () => admin.post_call(Server.people.invite("Ann", "ann@example.com", :judge)),
      () => admin.post_call(Server.people.invite("Ann", "amy@example.com", :judge)),
    )
  })
}

test "nobody can tell what a judge has scored, but for a coordinator once it's closed"
    with scenarios {
  set_time_limit(5m)
  closes = each(false, true)

  // Each outsider tries every write, and a coordinator who closes judging is meant to see the
  // scores.
  telling: [Str] = if closes { [] } else { ["POST /_calls/fair/close_judging"] }
  two_worlds.run(play, worlds => {
    admin = signed_in("admin")
    (volcano, ann, bo) = (listed(admin, "Volcano"), seated(admin, "ann"), seated(admin, "bo"))
    deal_and_open(admin)
    var outsiders: List<TestClient> = [copy bo.client, anonymous()]
    if not closes { outsiders.push(admin) }
    _ = worlds.secretly_either(
      owner: ann.client,
      outsiders: outsiders,
      () => ann.client.post_call(scoring(volcano, 20)),
      () => ann.client.post_call(scoring(volcano, 45)),
    )

    bo.score(volcano, 30)

    // Saved scores can be compared without being read, so Bo's matches Ann's in just one world.
    _ = bo.client.send(Server.judging.score(volcano, Edit.of(some(card_of(30)), some(card_of(20)))))
    try_to_undo_a_score(admin, volcano, ann.id)

    kites = listed(admin, "Kites")
    make_timetable(admin)
    admin.send(Server.visits.send(kites, bo.id))
    _ = admin.send(Server.timetable.time_rest(plan_seen(admin), 0))
    admin.send(putting(admin, kites, bo.id, 1))
    bo.client.send(Server.judging.step_aside(kites))
    admin.send(Server.visits.send(listed(admin, "Slime"), ann.id))
    expect admin.send(Server.stand_ins.hand_over(ann.id, bo.id)) == 1
    if closes { close_fair(admin) }
  }, except: telling)
}

// The test can't make up these calls by itself, since their arguments have to agree with the store.
fn try_to_undo_a_score(admin: TestClient, project_id: Str, judge_id: Str) {
  project = admin.send(Server.projects.get(project_id))
  _ = admin.send(Server.panel.set_schools(judge_id, Edit.of([], ["Elm"])))
  unscored = Assignment { project_id, judge_id, is_scored: false }
  replies = [
    admin.post_call(editing_entry(admin, project_id, entry => { entry.school = "Elm" })),
    admin.post_call(Server.panel.set_schools(judge_id, Edit.of(["Elm"], [project.entry.school]))),
    admin.post_call(Server.panel.remove(judge_id)),
    admin.post_call(Server.fair.start_over(status_seen(admin))),
    admin.post_call(Server.visits.take_back(Seen.of(unscored))),
    admin.post_call(Server.projects.remove(Seen.of(ProjectRow { ..project, scored: 0 }))),
  ]
  for reply in replies { expect reply.status() == 400 }
}

test "only a coordinator can tell what was changed after a reopening" with scenarios {
  set_time_limit(5m)
  two_worlds.run(play, worlds => {
    NarrowWin { admin, judges, .. } = NarrowWin.judged()
    close_fair(admin)
    open_fair(admin)
    _ = worlds.secretly_either(
      owner: admin,
      outsiders: [copy judges[0].client, anonymous()],
      () => admin.post_call(saving_settings(admin, Settings { minimum: 1 })),
      () => admin.post_call(saving_settings(admin, Settings { minimum: 3 })),
    )

    close_fair(admin)
  })
}

test "a judge can't tell when another is due" with scenarios {
  set_time_limit(5m)
  two_worlds.run(play, worlds => {
    Crossover { admin, ids, ann, bo, .. } = Crossover.arranged()
    _ = worlds.secretly_either(
      owner: admin,
      outsiders: [copy bo.client, anonymous()],
      () => admin.post_call(putting(admin, ids[0], ann.id, 3)),
      () => admin.post_call(putting(admin, ids[0], ann.id, 4)),
    )

    bo.score(ids[0], 30)
  })
}

// This is called for each of two users, on one server.
fn set_up_users(name: Str) -> Customer {
  (user, signed_out, admin) = (joined(name), joined("old-{name}"), signed_in("admin"))
  expect signed_out.post("/_calls/sign_out", "").status() == 204
  (leaver, leaver_id) = invited("left-{name}", :coordinator)
  give_visits(admin, user, name)
  Customer {
    people: [user],
    staff: [copy admin],
    staff_only: [
      "/_calls/fair/* except /_calls/fair/status",
      "/_calls/lookalikes/*",
      "/_calls/overview/*",
      "/_calls/panel/*",
      "/_calls/people/*",
      "/_calls/project_team/*",
      "/_calls/projects/*",
      "/_calls/results/*",
      "/_calls/stand_ins/*",
      "/_calls/timetable/*",
      "/_calls/visits/*",
    ],
    refused: [(signed_out, "/_calls/account/me")],
    leavers: [(leaver, admin.new_call(Server.people.set_disabled(leaver_id, true)))],
  }
}

// Makes them a judge with two projects of their own, of which they've scored one.
fn give_visits(admin: TestClient, user: TestClient, name: Str) {
  ids = [listed(admin, "{name}'s volcano"), listed(admin, "{name}'s kites")]
  admin.send(Server.panel.seat(id_of(admin, name), []))
  for id in ids { admin.send(Server.visits.send(id, id_of(admin, name))) }
  open_fair(admin)
  card = Scorecard { ..card_of(40), note: "{name}'s note" }
  _ = user.send(Server.judging.score(ids[0], Edit.of(none, some(card))))
}
