import calls { Edit }
import csv
import test_tabs { BrowserTab, css }
import server/scenarios { TestClient, becomes_true, kill, start }
import ../share/rubric { Scorecard }
import ./account { signed_in }
import ./judging
import ./main { play }
import ./panel
import ./people
import ./results
import ./scenes {
  NarrowWin, SmallFair, card_of, close_fair, deal_and_open, edit_entry, listed, open_fair, seated,
  set_minimum, set_settings, start_new_fair, strike_out,
}
import ./visits

with scenarios

fn places(admin: TestClient, category: Str = "") -> List<Text> {
  shown = admin.send(Server.results.get(category)) else panic("judging isn't closed")
  shown.ranked.map(it => "{it.adjusted.place} {it.project.entry.title} {it.project.adjusted}")
}

test "there are no results until the closing, and then only for a coordinator" {
  play(() => {
    SmallFair { admin, ids, judges } = SmallFair.judged()
    expect admin.send(Server.results.get("")) is none
    expect admin.send(Server.results.breakdown(ids[0])) is none
    close_fair(admin)
    expect judges[0].client.send(Server.results.get("")) fails e and e.kind is :forbidden
    expect judges[0].client.send(Server.results.breakdown(ids[0])) fails e and e.kind is :forbidden
  })
}

test "the project that drew the harsh judges wins, before and after a restart" {
  play(() => {
    admin = SmallFair.judged().admin
    close_fair(admin)
    for _ in 0..2 {
      expect places(admin) == ["1 Kites 41.38", "2 Volcano 38.38", "3 Slime 30.38", "3 Worms 30.38"]
      expect places(admin, "Physics") == ["1 Kites 41.38", "2 Slime 30.38"]
      kill()
      start([])
    }
  })
}

test "after reopening, a late score ranks a project and a struck one unranks another" {
  play(() => {
    SmallFair { admin, ids, judges } = SmallFair.judged()
    close_fair(admin)
    open_fair(admin)
    judges[1].score(ids[4], 44)
    strike_out(admin, ids[0], judges[0].id)
    close_fair(admin)
    expect places(admin) == ["1 Magnets 44.38", "2 Kites 41.38", "3 Slime 30.38", "3 Worms 30.38"]
  })
}

test "tidying the panel after the closing changes nothing in the results" {
  play(() => {
    SmallFair { admin, judges, .. } = SmallFair.judged()
    close_fair(admin)
    at_closing = admin.send(Server.results.get(""))
    admin.send(Server.panel.set_away(judges[1].id, true))  // Bo hands back the magnets.
    admin.send(Server.people.set_disabled(judges[2].id, true))
    _ = seated(admin, "di")
    expect admin.send(Server.results.get("")) == at_closing
  })
}

test "a new fair has none of the last one's scores" {
  play(() => {
    admin = SmallFair.judged().admin
    close_fair(admin)
    start_new_fair(admin)
    _ = listed(admin, "Volcano")
    deal_and_open(admin)
    close_fair(admin)
    shown = admin.send(Server.results.get("")) else panic("judging is closed")
    expect shown.ranked.is_empty() and shown.judges.is_empty() and shown.unranked.size == 1
  })
}

// ## Through the page

fn column(tab: BrowserTab, position: Int) -> List<Text> {
  tab.texts(css("tbody tr > :nth-child({position})"))
}

test "the results show both rankings, the close places and what isn't ranked" with test_tabs {
  play(() => {
    tab = SmallFair.judged().admin.open_tab("/results")
    expect tab.is_visible("Scores stay sealed, even from you, until judging is closed.")
    for step in ["Overview", "Close judging", "Close it"] { tab.click(step) }

    expect tab.texts(css(".podium a")) == ["Kites", "Volcano", "Slime", "Worms"]
    expect tab.texts(css(".podium .ribbon")) == ["1st", "2nd", "3rd", "3rd"]
    expect tab.texts(css(".podium b")) == ["41.38", "38.38", "30.38", "30.38"]
    expect tab.texts(css(".podium .badge"))
      == ["Close: Tied with project 4", "Close: Tied with project 3"]
    expect tab.texts(css("tbody strong")) == ["Kites", "Volcano", "Slime", "Worms"]
    expect column(tab, 2) == ["1st", "2nd", "3rd", "3rd"]
    expect tab.texts(css("tbody .badge")) == tab.texts(css(".podium .badge"))
    expect column(tab, 3) == ["41.38", "38.38", "30.38", "30.38"]
    expect column(tab, 4) == ["2nd", "1st", "3rd", "4th"]
    expect column(tab, 5) == ["39.50", "41.00", "31.50", "28.50"]
    expect column(tab, 6) == ["Up 1", "Down 1", "Same", "Up 1"]
    expect tab.texts(css(".unranked strong, .unranked .badge")) == ["Magnets", "1 score"]

    tab.type("Category", "Earth")
    expect tab.texts(css("tbody strong")) == ["Volcano", "Worms"]
    expect column(tab, 2) == ["1st", "2nd"] and not tab.is_visible("Not ranked")
  })
}

// Bees is the best, and its category is spelled as given.
fn life_sciences(spelling: Str) -> (TestClient, Text) {
  admin = signed_in("admin")
  ids = [("Beans", "Life sciences"), ("Bees", spelling), ("Mould", "Life sciences")].map(
    ((title, category)) => listed(admin, title, category: category)
  )
  judges = ["ann", "bo"].map(name => seated(admin, name))
  deal_and_open(admin)
  for judge in judges {
    for i, total in [35, 45, 25] { judge.score(ids[i], total) }
  }

  close_fair(admin)
  (admin, ids[1])
}

test "a space that can't be seen doesn't give a category two winners" with test_tabs {
  spelling = each("Life  sciences", "Life\u{a0}sciences", "Life\nsciences", "Life \u{200b}sciences")
  play(() => {
    (admin, bees) = life_sciences(spelling)
    tab = admin.open_tab("/results")
    expect tab.texts(css(".category option")) == ["The whole fair", "Life sciences"]
    tab.type("Category", "Life sciences")
    expect tab.texts(css(".podium .ribbon, .podium a"))
      == ["1st", "Bees", "2nd", "Beans", "3rd", "Mould"]

    open_fair(admin)
    edit_entry(admin, bees, entry => { entry.category = "Life sciences" })
    close_fair(admin)
    expect admin.send(Server.results.get(""))?.amendments.is_empty() == true
  })
}

test "a category with no space at all is another category" {
  play(() => {
    admin = life_sciences("Lifesciences").0
    expect places(admin, "Life sciences") == ["1 Beans 35.00", "2 Mould 25.00"]
    expect places(admin, "Lifesciences") == ["1 Bees 45.00"]
  })
}

test "a wider margin flags more places, in each ranking" with test_tabs {
  play(() => {
    admin = SmallFair.judged().admin
    set_settings(admin, Settings { margin: 3.0 })
    close_fair(admin)
    tab = admin.open_tab("/results")
    expect tab.texts(css("tbody .badge.warning"))[..2]
      == ["Close: 3.00 ahead of project 1", "Close: 3.00 behind project 2"]
    expect column(tab, 4) == ["Close 2nd", "Close 1st", "Close 3rd", "Close 4th"]

    open_fair(admin)
    expect becomes_true(5s, () => not tab.is_visible("Kites"))
  })
}

test "a raw place is level with its Close badge, on a desk and on a phone" with test_tabs {
  play(() => {
    admin = SmallFair.judged().admin
    set_settings(admin, Settings { margin: 3.0 })
    close_fair(admin)
    tab = admin.open_tab("/results")
    for width in [1280, 390] {
      tab.resize(width, 2000)
      badge = tab.bounding_boxes(css("tbody .badge:not(.warning)"))[0]
      place = tab.bounding_boxes(css("tbody .place"))[0]
      expect (badge.y + badge.height / 2.0 - place.y - place.height / 2.0).abs() <= 0.5
    }
  })
}

test "a project's breakdown has each judge's marks, correction and note" with test_tabs {
  play(() => {
    SmallFair { admin, ids, judges } = SmallFair.judged()
    card = Scorecard {
      question: 10,
      method: 9,
      analysis: 8,
      creativity: 7,
      presentation: 4,
      note: "Shy at first",
    }

    _ = judges[2].client.send(Server.judging.score(ids[1], Edit.of(some(card_of(38)), some(card))))
    close_fair(admin)
    tab = admin.open_tab("/results/{ids[1]}")
    expect tab.texts(css("dd")) == ["39.50", "+1.88", "41.38"]
    expect [2, 3, 4, 5, 6].map(position => column(tab, position)[1]) == ["10", "9", "8", "7", "4"]
    expect column(tab, 7) == ["41", "38"] and column(tab, 8) == ["+0.38", "+3.38"]
    expect column(tab, 9) == ["41.38", "41.38"]
    expect tab.texts(css(".list p, .list small")) == ["Shy at first", "cy"]
  })
}

test "the charts draw each judge's lean, and each project's move" with test_tabs {
  play(() => {
    admin = SmallFair.judged().admin
    close_fair(admin)
    tab = admin.open_tab("/results")
    expect tab.texts(css(".leans .name, .leans b"))
      == ["ann", "+5.63", "bo", "−0.38", "cy", "−3.38"]
    expect tab.texts(css(".leans small"))
      == ["Unsure: 2 shared projects", "3 shared projects", "3 shared projects"]
    expect tab.attribute(css("li:first-child .generous"), "style") == "width: 50%;"
    expect tab.attribute(css("li:last-child .harsh"), "style") == "width: 30%;"

    expect tab.texts(css(".before .rung")) == ["1st", "2nd", "3rd", "4th"]
    expect tab.texts(css(".after .rung")) == ["1st Kites", "2nd Volcano", "3rd Slime", "3rd Worms"]
    expect tab.attribute(css("path.fell"), "d") == "M0 5 C50 5 50 15 100 15"
    expect tab.count(css(".alert")) == 0
  })
}

test "the results warn of judges who scored nothing in common" with test_tabs {
  play(() => {
    admin = SmallFair.judged().admin
    rockets = listed(admin, "Rockets")
    for judge in [seated(admin, "di"), seated(admin, "ed")] {
      admin.send(Server.visits.send(rockets, judge.id))
      judge.score(rockets, 20)
    }

    close_fair(admin)
    expect admin.open_tab("/results").has_text(css(".alert"), "The judges form 2 groups")
  })
}

test "the download has every project, and no place for one that's under the minimum"
    with test_tabs {
  play(() => {
    admin = SmallFair.judged().admin
    close_fair(admin)
    tab = admin.open_tab("/results")
    tab.click("Download")
    rows = csv.rows(tab.downloads()[0].text(), ',')
    expect rows[1..].map(cells => cells.join(",")) == [
      "2,Kites,Mia,Oak,Physics,2,1,41.38,,2,39.50,",
      "1,Volcano,Mia,Oak,Earth,2,2,38.38,,1,41.00,",
      "3,Slime,Mia,Oak,physics ,2,3,30.38,Tied with project 4,3,31.50,",
      "4,Worms,Mia,Oak,Earth,2,3,30.38,Tied with project 3,4,28.50,",
      "5,Magnets,Mia,Oak,Physics,1,Not ranked,,,Not ranked,,",
    ]
  })
}

test "the results warn when a single project is all that joins two groups of judges"
    with test_tabs {
  play(() => {
    SmallFair { admin, ids, .. } = SmallFair.judged()
    others = ["Rockets", "Bridges", "Bees"].map(title => listed(admin, title))
    (di, ed) = (seated(admin, "di"), seated(admin, "ed"))
    for (judge, id) in others.flat_map(id => [(di, id), (ed, id)]) + [(di, ids[1])] {
      admin.send(Server.visits.send(id, judge.id))
      judge.score(id, 20)
    }

    // Di's one low score for the kites lifts three projects from last place to first.
    close_fair(admin)
    expect places(admin).count(place => place.starts_with("1 ")) == 4
    tab = admin.open_tab("/results")
    expect tab.count(css(".alert")) == 1 and tab.has_text(css(".alert"), "only one project (#2)")
  })
}

type OneOfFour = Int where 0 <= it < 4
type Pair = [OneOfFour; 2]

// Those of `projects` that a chain of judges joins to the first.
fn comparable(first: Int, projects: [Int], pairs: [Pair]) -> List<Int> {
  var found: List<Int> = [first]
  for _ in projects {
    found =
      projects.filter(it => found.any(other => pairs[it].any(judge => pairs[other].has(judge))))
  }

  found
}

// Each pair of judges scores a project of their own. Returns the coordinator.
fn closed_fair_of(pairs: [Pair]) -> TestClient {
  admin = signed_in("admin")
  judges = ["ann", "bo", "cy", "di"].map(name => seated(admin, name))
  for project, pair in pairs {
    id = listed(admin, "Project {project}")
    for judge in Set.of(pair) {
      admin.send(Server.visits.send(id, judges[judge].id))
      open_fair(admin)
      judges[judge].score(id, 30)
    }
  }

  close_fair(admin)
  admin
}

test "the results name each project without which two others couldn't be compared" (
  pairs: [Pair; 4],
) {
  all = [0, 1, 2, 3]
  needed = all.filter(project => {
    rest = all.filter(it => it != project)
    rest.any(it => comparable(it, rest, pairs).size < comparable(it, all, pairs).size - 1)
  })

  play(() => {
    admin = closed_fair_of(pairs)
    expect admin.send(Server.results.get(""))?.sole_links == needed.map(project => project + 1)
  })
}

// ## A minimum of one score

// Ann gives the kites 10 more than Bo, who alone sees the bees. Nobody sees the mould.
data SparseFair { admin: TestClient, kites: Text, mould: Text }

fn SparseFair.closed() -> SparseFair {
  admin = signed_in("admin")
  set_minimum(admin, 1)
  kites = listed(admin, "Kites", category: "Physics")
  (bees, mould) =
    (listed(admin, "Bees", category: "Life"), listed(admin, "Mould", category: "Life"))
  (ann, bo) = (seated(admin, "Ann"), seated(admin, "Bo"))
  for (id, judge_id) in [(kites, ann.id), (kites, bo.id), (bees, bo.id)] {
    admin.send(Server.visits.send(id, judge_id))
  }

  open_fair(admin)
  ann.score(kites, 40)
  bo.score(kites, 30)
  bo.score(bees, 50)
  close_fair(admin)
  SparseFair { admin, kites, mould }
}

test "an adjusted score can pass 50, and a project that nobody scored isn't ranked" with test_tabs {
  play(() => {
    SparseFair { admin, mould, .. } = SparseFair.closed()
    tab = admin.open_tab("/results")
    expect tab.texts(css(".leans .name, .leans b")) == ["Ann", "+5.00", "Bo", "−5.00"]
    expect tab.texts(css(".podium :is(.ribbon, b, a)"))
      == ["1st", "55.00", "Bees", "2nd", "35.00", "Kites"]
    expect tab.texts(css(".unranked strong")) == ["Mould"]
    tab.visit("/results/{mould}")
    expect tab.is_visible("No judge scored this project.")
  })
}

test "a download is named for its category, and has just that category's projects" with test_tabs {
  play(() => {
    tab = SparseFair.closed().admin.open_tab("/results")
    tab.click("Download")
    tab.type("Category", "Life")
    tab.click("Download")
    expect tab.downloads().map(file => file.name) == ["All results.csv", "Life results.csv"]
    expect tab.downloads().map(file => csv.rows(file.text(), ',')[1..].map(cells => cells[1]))
      == [["Bees", "Kites", "Mould"], ["Bees", "Mould"]]
  })
}

test "clearing a category after a reopening adds a line, and the results no longer offer it"
    with test_tabs {
  play(() => {
    SparseFair { admin, kites, .. } = SparseFair.closed()
    open_fair(admin)
    edit_entry(admin, kites, entry => { entry.category = "" })
    close_fair(admin)
    tab = admin.open_tab("/results")
    expect tab.texts(css(".reopened li"))
      == ["Coordinator moved project 1 (Kites) from Physics to no category."]
    expect tab.texts(css(".category option")) == ["The whole fair", "Life"]
  })
}

// ## What the download adds after the projects

// Each line's cells, of which an empty line has none.
fn download(tab: BrowserTab) -> List<List<Text>> {
  tab.click("Download")
  newest = tab.downloads().last()?.text() else panic("nothing was downloaded")
  newest.lines().map(line => csv.rows(line, ',').flat_map(cells => cells))
}

test "the download warns of judges who scored nothing in common" with test_tabs {
  play(() => {
    rows = download(closed_fair_of([[0, 1], [2, 3]]).open_tab("/results"))
    expect rows.map(cells => Int(cells.size)) == [12, 12, 12, 0, 1]
    expect rows[4][0].starts_with("The judges form 2 groups")
  })
}

test "the download says nothing more at first, and then what changed after a reopening"
    with test_tabs {
  play(() => {
    NarrowWin { admin, volcano, judges, .. } = NarrowWin.judged()
    close_fair(admin)
    expect download(admin.open_tab("/results")).size == 3

    open_fair(admin)
    strike_out(admin, volcano, judges[0].id)
    close_fair(admin)
    expect download(admin.open_tab("/results"))[3..].map(cells => cells.join("|")) == [
      "",
      "Judging was reopened after the standings were known. Changes since the first closing, oldest first:",
      "Coordinator struck out Ann's score for project 1 (Volcano).",
    ]
  })
}

test "whichever alerts the results show, the download ends with just those" with test_tabs {
  set_time_limit(2m)
  pairs: [Pair; 4] = each(
    [[0, 1], [1, 2], [2, 3], [3, 0]],  // well linked
    [[0, 1], [0, 1], [2, 3], [2, 3]],  // in two groups
    [[0, 1], [0, 1], [1, 2], [2, 3]],  // linked by one project
    [[0, 0], [0, 1], [1, 1], [2, 3]],  // both
  )

  changes: Int? = each(none, 0, 2)
  play(() => {
    admin = closed_fair_of(pairs)
    if changes is some(count) {
      open_fair(admin)
      for minimum in 1..=count { set_minimum(admin, minimum) }
      close_fair(admin)
    }

    tab = admin.open_tab("/results")
    alerts = tab.texts(css("p.alert, .alert p, .alert li"))
    expect download(tab)[5..].map(cells => cells.join("|"))
      == if alerts.is_empty() { alerts } else { [Text("")] + alerts }
  })
}
