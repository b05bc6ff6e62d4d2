import test_tabs { css }
import server/scenarios { wait }
import ./account { signed_in }
import ./main { play }
import ./panel
import ./scenes { SmallFair, listed, seated }
import ./visits

with scenarios

test "a new coordinator is led from an empty fair to a deal, and then evens it out" with test_tabs {
  play(() => {
    admin = signed_in("admin")
    tab = admin.open_tab("/")
    expect tab.texts(css(".steps strong")) == ["List the projects", "Choose the judges"]
    expect tab.is_disabled("Open judging")

    for title in ["A", "B", "C", "D"] { _ = listed(admin, title) }
    for name in ["ann", "bo", "cy"] { _ = seated(admin, name) }
    wait(3s)
    expect tab.texts(css(".steps strong, .steps p"))
      == ["4 projects have fewer than 3 judges", "#1, #2, #3, #4"]
    tab.click("Deal visits")
    expect tab.is_visible("Dealt 12 visits.") and tab.count(css(".steps li")) == 0

    _ = seated(admin, "di")
    wait(3s)
    expect tab.is_visible("ann has 4 visits, and di has 0.")
    tab.click("Even them out")
    expect tab.is_visible("Moved 3 visits.") and tab.count(css(".steps li")) == 0
  })
}

test "the overview counts what's scored, and warns of what closing would leave out" with test_tabs {
  play(() => {
    SmallFair { admin, ids, judges } = SmallFair.judged()
    admin.send(Server.visits.send(ids[0], judges[2].id))
    judges[2].score(ids[0], 35)
    admin.send(Server.panel.set_away(judges[2].id, true))
    _ = listed(admin, "Latecomer")

    tab = admin.open_tab("/")
    expect tab.texts(css("dd")) == ["6", "2", "10 of 11", "4 of 6"]
    expect tab.texts(css(".panel .tally")) == ["3 of 3", "3 of 4", "4 of 4"]
    expect tab.texts(css(".tile small")) == ["3/3", "2/2", "2/2", "2/2", "1/2", "0/0"]
    expect tab.texts(css(".complete b")) == ["1"] and tab.texts(css(".enough b")) == ["2", "3", "4"]
    expect tab.texts(css(".begun b")) == ["5"] and tab.texts(css(".unseen b")) == ["6"]
    tab.click("Close judging")
    expect tab.is_visible(
      "1 visit is still unscored. 2 projects are under the minimum, and won't be ranked."
    )
  })
}

test "a coordinator is told when schools keep judges apart, or leave projects short"
    with test_tabs {
  play(() => {
    admin = signed_in("admin")
    _ = [listed(admin, "Volcano", "Oak"), listed(admin, "Kites", "Elm")]
    _ = [seated(admin, "ann", ["Oak"]), seated(admin, "bo", ["Elm"]), seated(admin, "cy", ["Elm"])]
    expect admin.send(Server.visits.deal()) == 3
    tab = admin.open_tab("/")
    expect tab.has_text(css(".steps"), "No shared project links ann to the other judges.")
    tab.click("Deal visits")
    expect tab.has_text(css(".toasts"), "No judge who's here can take those projects.")
  })
}

test "a coordinator is told whether schools or hand-picking keep the loads uneven" with test_tabs {
  play(() => {
    admin = signed_in("admin")
    (ann, _) = (seated(admin, "ann"), seated(admin, "bo", ["Oak"]))
    for title in ["A", "B"] {
      admin.send(Server.visits.send(listed(admin, title, "Oak"), ann.id))
    }

    tab = admin.open_tab("/")
    tab.click("Even them out")
    expect tab.is_visible(
      "No judge who's here may take a visit from one who has at least two more."
    )

    _ = seated(admin, "cy")
    tab.click("Even them out")
    expect tab.is_visible(
      "The only visits that would even the loads are scored, or were picked by hand."
    )
  })
}

test "a coordinator sees who is waiting to judge, and where each judge has yet to go"
    with test_tabs {
  play(() => {
    (admin, _) = (SmallFair.judged().admin, account.joined("di"))
    tab = admin.open_tab("/")
    expect tab.is_visible("1 volunteer is waiting")
    tab.click("See who")
    expect tab.texts(css(".list small")) == ["di@example.com"]
    expect tab.texts(css(".to-visit")) == ["", "#5", ""]
    expect tab.texts(css(".tally")) == ["3 of 3", "3 of 4", "3 of 3"]
  })
}
