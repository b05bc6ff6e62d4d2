import calls { Edit, Seen }
import tasks
import test_tabs { css }
import server/scenarios { TestClient, kill, start }
import ../share/entries { Entry }
import ../share/settings { Settings }
import ./account { signed_in }
import ./fair
import ./main { play }
import ./panel
import ./people { invited }
import ./projects
import ./results
import ./scenes {
  NarrowWin, close_fair, deal_and_open, edit_entry, listed, open_fair, remove_project, seated,
  set_minimum, set_settings, start_new_fair, strike_out,
}
import ./visits { Assignment }

with scenarios

const notice = "Judging was reopened after the standings were known."
const notice_of_changes = "{notice} Changes since the first closing, oldest first:"

test "the results say who struck out the score that changed the winner" with test_tabs {
  play(() => {
    NarrowWin { admin, volcano, judges, .. } = NarrowWin.judged()
    close_fair(admin)
    tab = admin.open_tab("/results")
    expect tab.texts(css(".podium b, .podium a")) == ["35.00", "Volcano", "32.00", "Kites"]
    expect tab.count(css(".alert")) == 0

    open_fair(admin)
    strike_out(invited("Cora", :coordinator).0, volcano, judges[0].id)
    close_fair(admin)
    tab.reload()
    tab.set_printing(each(false, true))
    expect tab.texts(css(".podium b, .podium a")) == ["32.40", "Kites", "29.40", "Volcano"]
    expect tab.is_visible(notice_of_changes)
    expect tab.texts(css(".reopened li"))
      == ["Cora struck out Ann's score for project 1 (Volcano)."]
  })
}

test "every category lists every change in order, until a new fair starts" with test_tabs {
  play(() => {
    NarrowWin { admin, volcano, kites, judges } = NarrowWin.judged()
    close_fair(admin)
    open_fair(admin)
    set_minimum(admin, 3)
    set_minimum(admin, 2)
    edit_entry(admin, kites, entry => { entry.category = "Physics" })
    edit_entry(admin, kites, entry => { entry.students = "Mia and Leo" })
    remove_project(admin, volcano)
    close_fair(admin)
    kill()
    start([])

    tab = admin.open_tab("/results")
    for category in ["The whole fair", "Physics"] {
      tab.type("Category", category)
      expect tab.texts(css(".reopened li")) == [
        "Coordinator changed the minimum from 2 to 3.",
        "Coordinator changed the minimum from 3 to 2.",
        "Coordinator moved project 2 (Kites) from no category to Physics.",
        "Coordinator changed project 2 from Kites by Mia (Elm) to Kites by Mia and Leo (Elm).",
        "Coordinator removed project 1 (Volcano).",
      ]
    }

    start_new_fair(admin)
    slime = listed(admin, "Slime")
    deal_and_open(admin)
    judges[0].score(slime, 30)
    strike_out(admin, slime, judges[0].id)
    close_fair(admin)
    tab.visit("/results")
    expect tab.is_visible("Slime") and tab.count(css(".reopened")) == 0
  })
}

test "the results say that judging was reopened, even if nothing was changed" with test_tabs {
  play(() => {
    admin = NarrowWin.judged().admin
    close_fair(admin)
    open_fair(admin)
    close_fair(admin)
    tab = admin.open_tab("/results")
    expect tab.texts(css(".reopened")) == [notice]
    expect tab.texts(css(".podium b, .podium a")) == ["35.00", "Volcano", "32.00", "Kites"]
  })
}

// Swaps Mia's kites with Leo's bees, by way of a spare title, and then makes two edits that change
// nobody's project.
fn swap_by_editing(admin: TestClient, first: Str, second: Str) {
  edit_entry(admin, first, entry => { (entry.title, entry.students) = ("Spare", "Leo") })
  edit_entry(admin, second, entry => { (entry.title, entry.students) = ("Kites", "Mia") })
  edit_entry(admin, first, entry => { entry.title = "Bees" })
  edit_entry(admin, second, entry => { entry.title = "KITES" })
  expect edit_entry(admin, first, entry => {
    (entry.title, entry.students) = ("Kites", "Mia")
  }) fails e and e.message == "That's already listed, as project 2."
}

test "the results and the download list the edits that swapped two projects after a reopening"
    with test_tabs {
  is_after_reopening = each(true, false)
  play(() => {
    admin = signed_in("admin")
    kites = listed(admin, "Kites")
    bees = admin.send(Server.projects.add(Entry { title: "Bees", students: "Leo", school: "Oak" }))
    _ = seated(admin, "Ann")
    deal_and_open(admin)
    if not is_after_reopening { swap_by_editing(admin, kites, bees) }
    close_fair(admin)
    open_fair(admin)
    if is_after_reopening { swap_by_editing(admin, kites, bees) }
    close_fair(admin)
    kill()
    start([])

    lines: List<Text> = if not is_after_reopening {
      []
    } else {
      [
        "Coordinator changed project 1 from Kites by Mia (Oak) to Spare by Leo (Oak).",
        "Coordinator changed project 2 from Bees by Leo (Oak) to Kites by Mia (Oak).",
        "Coordinator changed project 1 from Spare by Leo (Oak) to Bees by Leo (Oak).",
      ]
    }

    tab = admin.open_tab("/results")
    expect tab.texts(css(".reopened li")) == lines
    tab.click("Download")
    expect tab.downloads()[0].text().lines()[5..].map(line => Text(line)) == lines
  })
}

test "an edit that also moves a project adds its own line, and then the move's" with test_tabs {
  play(() => {
    NarrowWin { admin, kites, .. } = NarrowWin.judged()
    close_fair(admin)
    open_fair(admin)
    edit_entry(invited("Cora", :coordinator).0, kites, entry => {
      (entry.title, entry.school, entry.category) = ("Box kites", "Ash", "Physics")
    })

    close_fair(admin)
    expect admin.open_tab("/results").texts(css(".reopened li")) == [
      "Cora changed project 2 from Kites by Mia (Elm) to Box kites by Mia (Ash).",
      "Cora moved project 2 (Box kites) from no category to Physics.",
    ]
  })
}

// ## Nothing else adds a line

fn changes_at_closing(admin: TestClient) -> List<Amendment> {
  close_fair(admin)
  admin.send(Server.results.get(""))?.amendments else panic("judging is closed")
}

test "a change that's refused, or isn't one of the five, adds no line" {
  play(() => {
    NarrowWin { admin, volcano, judges, .. } = NarrowWin.judged()
    _ = admin.send(Server.panel.set_schools(judges[0].id, Edit.of([], ["Oak"])))
    open_fair(admin)  // It's open already.
    edit_entry(admin, volcano, entry => { entry.category = "Earth" })
    close_fair(admin)
    expect set_minimum(admin, 3) fails e and e.message.starts_with("Judging is closed.")
    open_fair(admin)

    expect edit_entry(admin, volcano, entry => {
      (entry.category, entry.school) = ("Physics", "Oak")
    }) fails e and e.message.starts_with("Ann has scored")

    stale = Edit.of(Settings { minimum: 1 }, Settings { minimum: 3 })
    expect admin.send(Server.fair.save_settings(stale)) fails e and e.code == "changed_elsewhere"

    set_settings(admin, Settings { margin: 1.0 })
    edit_entry(admin, volcano, entry => {
      (entry.category, entry.title, entry.school) = (" earth", "VOLCANO ", "Élm.")
    })

    slime = listed(admin, "Slime", "Elm", "Physics")
    admin.send(Server.visits.send(slime, judges[0].id))
    unscored = Assignment { project_id: slime, judge_id: judges[0].id, is_scored: false }
    admin.send(Server.visits.take_back(Seen.of(unscored)))
    expect changes_at_closing(admin).is_empty()
  })
}

test "when two coordinators strike out scores at once, each score gets one line" {
  play(() => {
    NarrowWin { admin, volcano, judges, .. } = NarrowWin.judged()
    both = [copy admin, invited("Cora", :coordinator).0]
    close_fair(admin)
    open_fair(admin)
    simulate(only: [], () => {
      _ = tasks.map_index(2, i => {
        for judge in [2, i] { strike_out(both[i], volcano, judges[judge].id) }
      })

      lines = changes_at_closing(admin)
      expect lines.size == 3 and lines[0].change == :struck_out(1, "Volcano", "Cy")
      for (coordinator, judge) in [("Coordinator", "Ann"), ("Cora", "Bo")] {
        expect lines.has(Amendment { coordinator, change: :struck_out(1, "Volcano", judge) })
      }
    })
  })
}

// ## Any edits

type OneOfTwo = Int where 0 <= it < 2

// A project's title, students and school, whatever their spelling.
type Owner = [OneOfTwo; 3]

data Rewrite { project: OneOfTwo, owner: Owner, category: OneOfTwo, is_respelled: Bool }

fn Rewrite.entry(self) -> Entry {
  word = if @is_respelled { "NAME \u{a0}" } else { "Name " }
  Entry {
    title: "{word}{@owner[0]}",
    students: "{word}{@owner[1]}",
    school: "{word}{@owner[2]}",
    category: "{word}{@category}",
  }
}

test "after any edits, the lines say each time that a project became someone else's, and no more" (
  edits: [Rewrite; 8],
) {
  set_time_limit(2m)
  play(() => {
    admin = signed_in("admin")
    var saved = List.filled_by(2, project => Rewrite {
      project,
      owner: [project, 0, 0],
      category: 0,
      is_respelled: false,
    })

    ids = saved.map(it => admin.send(Server.projects.add(it.entry())))
    _ = seated(admin, "Ann")
    deal_and_open(admin)
    close_fair(admin)
    open_fair(admin)

    var expected = List<Change>()
    for now in edits {
      (was, number) = (copy saved[now.project], now.project + 1)
      (from, to) = (was.entry(), now.entry())
      reply = admin.post_call(Server.projects.update(ids[now.project], Edit.of(from, to)))
      is_copy = now.owner == saved[1 - now.project].owner
      expect reply.status() == if is_copy { 400 } else { 200 }
      if is_copy { continue }
      if now.owner != was.owner { expected.push(:edited(number, from, to)) }
      if now.category != was.category {
        expected.push(:moved(number, to.title, from.category, to.category))
      }

      saved[now.project] = now
    }

    expect changes_at_closing(admin).map(line => line.change) == expected
  })
}
