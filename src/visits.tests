import calls { Edit }
import tasks
import test_tabs { css }
import server/scenarios
import ../share/settings { Settings }
import ./account { signed_in }
import ./main { play }
import ./panel
import ./people { invited }
import ./results
import ./scenes { SmallFair, close_fair, deal_and_open, listed, seated, set_settings, visitors_of }
import ./visits
import ./judging
import ./overview

with scenarios

test "a deal leaves out a judge's own school and anyone who's away, even if that leaves it short" {
  play(() => {
    admin = signed_in("admin")
    (volcano, kites) = (listed(admin, "Volcano", "St. Mary's"), listed(admin, "Kites", "Elm"))
    _ = [seated(admin, "ann", ["Pine", "st marys"]), seated(admin, "bo"), seated(admin, "cy")]
    di = seated(admin, "di")
    admin.send(Server.panel.set_away(di.id, true))
    expect admin.send(Server.visits.deal()) == 5
    expect visitors_of(admin, volcano) == ["bo", "cy"]
    expect visitors_of(admin, kites) == ["ann", "bo", "cy"]

    admin.send(Server.panel.set_away(di.id, false))
    expect admin.send(Server.visits.deal()) == 1
    expect visitors_of(admin, volcano) == ["bo", "cy", "di"]
  })
}

test "a judge can't be sent by hand to a project twice, or to one from their own school" {
  play(() => {
    admin = signed_in("admin")
    (volcano, ann, bo) =
      (listed(admin, "Volcano"), seated(admin, "ann", ["OAK"]), seated(admin, "bo"))
    expect bo.client.send(Server.visits.send(volcano, bo.id)) fails e and e.kind is :forbidden
    admin.send(Server.visits.send(volcano, bo.id))
    expect admin.send(Server.visits.send(volcano, bo.id)) fails e
      and e.message == "That judge already has this project."
    expect admin.send(Server.visits.send(volcano, ann.id)) fails e
      and e.message == "This project is from that judge's own school."
  })
}

test "a judge from school 1 is dealt a project from school 11" with test_tabs {
  play(() => {
    admin = signed_in("admin")
    set_settings(admin, Settings { visits_each: 2 })
    (kites, _, _) = (listed(admin, "Kites", "11"), seated(admin, "Ann", ["1"]), seated(admin, "Bo"))
    expect admin.send(Server.visits.deal()) == 2 and visitors_of(admin, kites) == ["Ann", "Bo"]
    tab = admin.open_tab("/")
    expect tab.is_visible("Ann") and tab.count(css(".warning, .danger, .lookalike")) == 0
  })
}

test "a judge from schools 1 and 3 can be sent to 11, but not to 1 or 13" {
  (school, status) = each(("11", 200), ("1", 400), ("13", 400))
  play(() => {
    admin = signed_in("admin")
    (kites, ann) = (listed(admin, "Kites", school), seated(admin, "Ann", ["1", "3"]))
    expect admin.post_call(Server.visits.send(kites, ann.id)).status() == status
  })
}

test "two coordinators who deal at once make one deal between them" {
  play(() => {
    admin = signed_in("admin")
    for title in ["Volcano", "Kites"] { _ = listed(admin, title) }
    for name in ["ann", "bo", "cy", "di"] {
      admin.send(Server.panel.invite(name, "{name}@example.com", []))
    }

    both = [copy admin, invited("cora", :coordinator).0]
    simulate(only: [], () => {
      expect tasks.map_index(2, i => both[i].send(Server.visits.deal())).sorted() == [0, 6]
    })
  })
}

test "a late judge is given a share, but not of the visits that were picked by hand" {
  play(() => {
    admin = signed_in("admin")
    ids = ["A", "B", "C", "D"].map(title => listed(admin, title))
    for name in ["ann", "bo", "cy"] {
      admin.send(Server.visits.send(ids[3], seated(admin, name).id))
    }

    _ = (admin.send(Server.visits.deal()), seated(admin, "di"))
    expect admin.send(Server.visits.even_out()) == 3
    expect admin.send(Server.panel.list()).map(judge => judge.assigned) == [3, 3, 3, 3]
    expect visitors_of(admin, ids[3]) == ["ann", "bo", "cy"]
  })
}

test "a judge loses a visit when they go away, leave, or turn out to be from its school" {
  play(() => {
    admin = signed_in("admin")
    (volcano, kites) = (listed(admin, "Volcano", "Oak"), listed(admin, "Kites", "Elm"))
    (ann, bo, cy) = (seated(admin, "ann"), seated(admin, "bo"), seated(admin, "cy"))
    _ = admin.send(Server.visits.deal())
    _ = admin.send(Server.panel.set_schools(ann.id, Edit.of([], ["oak"])))
    admin.send(Server.panel.set_away(bo.id, true))
    admin.send(Server.panel.remove(cy.id))
    expect visitors_of(admin, volcano).is_empty() and visitors_of(admin, kites) == ["ann"]
  })
}

test "a project's page offers just the judges who may go, least busy first" with test_tabs {
  play(() => {
    admin = signed_in("admin")
    (_, kites) = (listed(admin, "Volcano"), listed(admin, "Kites"))
    (_, bo, _) = (seated(admin, "ann", ["Oak"]), seated(admin, "bo"), seated(admin, "cy"))
    admin.send(Server.visits.send(kites, bo.id))
    tab = admin.open_tab("/projects")
    expect tab.texts(css(".tally")) == ["No visits", "0 of 1"]
    tab.click("Volcano")
    expect tab.texts(css("option"))[1..] == ["cy (0 still to visit)", "bo (1 still to visit)"]

    tab.type("Another judge", bo.id)
    tab.click("Send them")
    expect tab.texts(css(".visitors strong")) == ["bo"] and tab.is_visible("Not yet")
    tab.click("Take back bo's visit")
    expect tab.is_visible("No judge has this project.")
  })
}

test "a project's page shows who has scored, and asks before a score is struck out" with test_tabs {
  play(() => {
    SmallFair { admin, ids, .. } = SmallFair.judged()
    tab = admin.open_tab("/projects/{ids[4]}")
    expect tab.texts(css(".visitors strong, .visitors .status"))
      == ["ann", "Scored", "bo", "Not yet"]
    tab.click("Strike out ann's visit")
    tab.click("Cancel")
    expect tab.is_visible("Scored")

    tab.click("Strike out ann's visit")
    tab.click("Strike it out")
    expect tab.texts(css(".visitors .status")) == ["Not yet", "Score struck out"]
    expect tab.texts(css("option"))[1..] == ["cy (0 still to visit)"]
  })
}

test "with half the panel from the host school, the first deal still links all the judges" {
  play(() => {
    admin = signed_in("admin")
    for i in 0..24 {
      _ = listed(admin, "Project {i}", if i < 16 { "Oak" } else { "Elm" })
    }

    hosts = ["ann", "bo", "cy"].map(name => seated(admin, name, ["Oak"]))
    guests = ["di", "ed", "flo"].map(name => seated(admin, name))
    deal_and_open(admin)

    // Project 1 is the best by four points, and the guests mark six points harder.
    for i, judge in hosts + guests {
      usual = if i < 3 { 36 } else { 30 }
      for visit in judge.client.send(Server.judging.my_round()).visits {
        judge.score(visit.project_id, if visit.number == 1 { usual + 4 } else { usual })
      }
    }

    close_fair(admin)
    ranked = admin.send(Server.results.get(""))?.ranked else panic("judging is closed")
    expect ranked.first_where(it => it.project.number == 1)?.adjusted.place == 1
    expect admin.send(Server.overview.get()).unlinked.is_empty()
  })
}
