import calls { Edit, Seen }
import test_tabs { css }
import server/scenarios { TestClient, kill, start }
import ../share/entries { Entry }
import ../share/settings { Minimum, Settings }
import ./fair
import ./main { play }
import ./people { invited }
import ./projects
import ./scenes {
  NarrowWin, close_fair, listed, open_fair, reopen_fair, start_new_fair, strike_out,
}

with scenarios

const notice = "Judging was reopened after the standings were known."
const notice_of_changes = "{notice} Changes since the first closing, oldest first:"

fn set_minimum(admin: TestClient, minimum: Minimum) {
  saved = admin.send(Server.fair.get_settings())
  _ = admin.send(Server.fair.save_settings(Edit.of(saved, Settings { ..saved, minimum })))
}

fn edit_entry(admin: TestClient, id: Str, make_edit: fn(edit Entry)) {
  saved = admin.send(Server.projects.get(id)).entry
  var entry = copy saved
  make_edit(edit entry)
  _ = admin.send(Server.projects.update(id, Edit.of(saved, entry)))
}

fn remove_project(admin: TestClient, id: Str) {
  admin.send(Server.projects.remove(Seen.of(admin.send(Server.projects.get(id)))))
}

test "the results say who struck out the score that changed the winner" with test_tabs {
  play(() => {
    NarrowWin { admin, volcano, judges, .. } = NarrowWin.judged()
    close_fair(admin)
    tab = admin.open_tab("/results")
    expect tab.texts(css(".podium b, .podium a")) == ["35.00", "Volcano", "32.00", "Kites"]
    expect tab.count(css(".alert")) == 0

    reopen_fair(admin)
    strike_out(invited("Cora", :coordinator).0, volcano, judges[0].id)
    close_fair(admin)
    tab.reload()
    tab.set_printing(each(false, true))
    expect tab.texts(css(".podium b, .podium a")) == ["32.40", "Kites", "29.40", "Volcano"]
    expect tab.is_visible(notice_of_changes)
    expect tab.texts(css(".reopened li"))
      == ["Cora struck out Ann's score for project 1 (Volcano)."]
  })
}

test "every category lists every change in order, until a new fair starts" with test_tabs {
  play(() => {
    NarrowWin { admin, volcano, kites, judges } = NarrowWin.judged()
    close_fair(admin)
    reopen_fair(admin)
    set_minimum(admin, 3)
    set_minimum(admin, 2)
    edit_entry(admin, kites, entry => { entry.category = "Physics" })
    edit_entry(admin, kites, entry => { entry.students = "Mia and Leo" })
    remove_project(admin, volcano)
    close_fair(admin)
    kill()
    start([])

    tab = admin.open_tab("/results")
    for category in ["The whole fair", "Physics"] {
      tab.type("Category", category)
      expect tab.texts(css(".reopened li")) == [
        "Coordinator changed the minimum from 2 to 3.",
        "Coordinator changed the minimum from 3 to 2.",
        "Coordinator moved project 2 (Kites) from no category to Physics.",
        "Coordinator removed project 1 (Volcano).",
      ]
    }

    start_new_fair(admin)
    slime = listed(admin, "Slime")
    open_fair(admin)
    judges[0].score(slime, 30)
    strike_out(admin, slime, judges[0].id)
    close_fair(admin)
    tab.visit("/results")
    expect tab.is_visible("Slime") and tab.count(css(".reopened")) == 0
  })
}

test "the results say that judging was reopened, even if nothing was changed" with test_tabs {
  play(() => {
    admin = NarrowWin.judged().admin
    close_fair(admin)
    reopen_fair(admin)
    close_fair(admin)
    tab = admin.open_tab("/results")
    expect tab.texts(css(".reopened")) == [notice]
    expect tab.texts(css(".podium b, .podium a")) == ["35.00", "Volcano", "32.00", "Kites"]
  })
}
