import test_tabs { css }
import server/scenarios { wait }
import ./account { signed_in }
import ./fair
import ./main { play }
import ./panel
import ./scenes {
  NarrowWin, close_fair, deal_and_open, editing_entry, listed, open_fair, saving_settings, seated,
  start_new_fair, status_seen,
}
import ./visits { Assignment }
import ./projects

with scenarios

test "a coordinator opens judging once there are visits, closes it and reopens it" with test_tabs {
  play(() => {
    admin = signed_in("admin")
    expect open_fair(admin) fails e and e.message == "Deal the visits before you open judging."
    expect close_fair(admin) fails e and e.message == "Judging isn't open."

    _ = (listed(admin, "Volcano"), seated(admin, "ann"), admin.send(Server.visits.deal()))
    tab = admin.open_tab("/")
    for step in ["Open judging", "Close judging", "Close it", "Overview"] { tab.click(step) }
    expect tab.is_visible("Judging is closed")
    tab.click("Reopen judging")
    expect tab.is_visible("Judging is open")
  })
}

test "only a coordinator closes judging, and a late Close doesn't undo a Reopen" {
  play(() => {
    admin = signed_in("admin")
    (_, ann) = (listed(admin, "Volcano"), seated(admin, "ann"))
    deal_and_open(admin)
    closing = Server.fair.close_judging(status_seen(admin))
    expect ann.client.send(closing) fails e and e.kind is :forbidden
    admin.send(closing)
    open_fair(admin)
    expect admin.send(closing) fails e and e.code == "changed_elsewhere"
  })
}

test "a closed fair refuses every change to its projects, visits and settings" {
  play(() => {
    admin = signed_in("admin")
    (id, ann) = (listed(admin, "Volcano"), seated(admin, "ann"))
    deal_and_open(admin)
    close_fair(admin)
    project = admin.send(Server.projects.get(id))
    visit = Assignment { project_id: id, judge_id: ann.id, is_scored: false }
    replies = [
      admin.post_call(Server.projects.add(project.entry)),
      admin.post_call(Server.projects.add_all([project.entry])),
      admin.post_call(editing_entry(admin, id, _ => {})),
      admin.post_call(Server.projects.remove(Seen.of(project))),
      admin.post_call(Server.visits.deal()),
      admin.post_call(Server.visits.even_out()),
      admin.post_call(Server.visits.send(id, ann.id)),
      admin.post_call(Server.visits.take_back(Seen.of(visit))),
      admin.post_call(saving_settings(admin, Settings { minimum: 1 })),
    ]
    for reply in replies { expect reply.contains("Judging is closed.") }
  })
}

test "the minimum can't be over the visits, and a deal follows the settings" with test_tabs {
  play(() => {
    admin = signed_in("admin")
    tab = admin.open_tab("/settings")
    tab.type("Visits to each project", "2")
    tab.type("Minimum to be ranked", "3")
    tab.click("Save")
    expect tab.has_text(css("form"), "The minimum can't be more than the visits to each project.")
    tab.type("Minimum to be ranked", "1")
    tab.type("Margin for a close place", "1.5")
    tab.click("Save")
    expect admin.send(Server.fair.get_settings())
      == Settings { visits_each: 2, minimum: 1, margin: 1.5 }

    _ = (listed(admin, "Volcano"), ["ann", "bo", "cy"].map(name => seated(admin, name)))
    expect admin.send(Server.visits.deal()) == 2
  })
}

test "a new fair keeps the panel, and can't be started during judging" with test_tabs {
  play(() => {
    admin = signed_in("admin")
    _ = (listed(admin, "Volcano"), seated(admin, "ann"))
    deal_and_open(admin)
    expect start_new_fair(admin) fails e and e.message.contains("Close judging")
    close_fair(admin)
    tab = admin.open_tab("/settings")
    tab.click("Start a new fair")
    tab.click("Erase them")
    expect tab.is_visible("Setting up") and admin.send(Server.projects.list()).is_empty()
    expect admin.send(Server.panel.list()).map(judge => judge.assigned) == [0]
    expect admin.send(Server.projects.get(listed(admin, "Kites"))).number == 1
  })
}

test "locked settings show what's saved, and not what was being typed" with test_tabs {
  play(() => {
    admin = NarrowWin.judged().admin
    tab = admin.open_tab("/settings")
    tab.type("Minimum to be ranked", "3")
    close_fair(admin)
    wait(5s)
    expect tab.is_disabled("Minimum to be ranked") and tab.value("Minimum to be ranked") == "2"
  })
}
