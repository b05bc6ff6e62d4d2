import tasks
import test_tabs { css }
import server/scenarios { becomes_true }
import ./account { joined, signed_in }
import ./main { play }
import ./scenes { edit_entry, listed, seated, visitors_of }
import ./visits
import ./panel
import ./people

with scenarios

test "a coordinator lists projects, which are numbered in turn" with test_tabs {
  play(() => {
    tab = signed_in("admin").open_tab("/projects")
    expect tab.is_visible("No projects are listed yet.")
    for title in ["Volcano", "Bean sprouts"] {
      tab.click("Add a project")
      tab.type("Title", title)
      tab.type("Students", "Mia")
      tab.type("Their school", "Oak")
      tab.click("Add")
    }

    expect tab.texts(css("tbody strong")) == ["Volcano", "Bean sprouts"]
    expect tab.texts(css(".table-number")) == ["1", "2"]
  })
}

test "someone who has only joined can't see the projects or add one" {
  play(() => {
    mal = joined("mal")
    entry = Entry { title: "Volcano", students: "Mia", school: "Oak" }
    expect mal.send(Server.projects.list()) fails e and e.kind is :forbidden
    expect mal.send(Server.projects.add(entry)) fails e and e.kind is :forbidden
  })
}

test "a form suggests the schools that are known, and explains a blank one" with test_tabs {
  play(() => {
    admin = signed_in("admin")
    _ = (
      listed(admin, "Volcano", "Oak Hill"),
      listed(admin, "Kites", "oak hill"),
      seated(admin, "ann", ["Elm", "Oakley"]),
    )
    tab = admin.open_tab("/projects")
    tab.click("Add a project")
    tab.type("Title", "Slime")
    tab.type("Students", "Leo")
    tab.click("Add")
    expect tab.is_visible("Enter a school of up to 100 characters.")
    tab.type("Their school", "oa")
    expect tab.texts(css("[role=option]")) == ["Oak Hill", "Oakley"]
    tab.click(css("[role=option]", text: "Oakley"))
    tab.click("Add")
    expect admin.send(Server.projects.list())[2].entry.school == "Oakley"
  })
}

test "correcting a project's school takes it from a judge of that school" with test_tabs {
  play(() => {
    admin = signed_in("admin")
    (volcano, _, _) =
      (listed(admin, "Volcano", "Oak"), seated(admin, "ann", ["Elm"]), seated(admin, "bo"))
    expect admin.send(Server.visits.deal()) == 2
    tab = admin.open_tab("/projects/{volcano}")
    tab.click("Edit")
    tab.type("Their school", "elm")
    tab.click("Save")
    expect tab.is_visible("Mia · elm") and visitors_of(admin, volcano) == ["bo"]
  })
}

test "a removed project takes its visits with it, and its number isn't used again" with test_tabs {
  play(() => {
    admin = signed_in("admin")
    (volcano, _) = (listed(admin, "Volcano"), seated(admin, "ann"))
    before_deal = admin.send(Server.projects.get(volcano))
    _ = admin.send(Server.visits.deal())
    expect admin.send(Server.projects.remove(Seen.of(before_deal))) fails e
      and e.code == "changed_elsewhere"

    tab = admin.open_tab("/projects/{volcano}")
    tab.click("Remove")
    expect tab.is_visible("That erases its 1 visit and 0 scores.")
    tab.click("Remove it")
    expect tab.address() == "/projects" and admin.send(Server.panel.list())[0].assigned == 0
    expect admin.send(Server.projects.get(listed(admin, "Kites"))).number == 2
  })
}

test "a pasted list is checked first, and adds only the projects that are new" with test_tabs {
  play(() => {
    admin = signed_in("admin")
    _ = listed(admin, "Volcano", "Oak")
    tab = admin.open_tab("/projects")
    tab.click("Paste a list")
    tab.type("Rows", "Kites,Leo,Elm\nSlime,Zoe")
    expect tab.is_visible("Line 2 needs a title, students and a school.")
    expect tab.is_disabled("Add 0 projects")

    tab.type("Rows", "Kites,Leo,Elm\nvolcano,Mia,oak\nVolcano,Zoe,Oak")
    expect tab.texts(css("dialog .badge")) == ["Elm", "oak"]
    tab.set_network(:lost_reply(1))
    tab.click("Add 3 projects")
    expect becomes_true(30s, () => tab.is_visible("Added 2 projects. Left out 1 already listed."))
    expect tab.texts(css("tbody small")) == ["Mia", "Leo", "Zoe"]
  })
}

// A row whose cells have these lengths.
fn row_of(lengths: [Int]) -> Text { lengths.map(length => "é".repeat(length)).join("\t") }

test "a pasted row is added at each cell's limit, and says which is over it" with test_tabs {
  play(() => {
    admin = signed_in("admin")
    tab = admin.open_tab("/projects")
    tab.click("Paste a list")
    for (row, problem) in [
      (row_of([201, 200, 100, 60]), "Line 1 needs a title of up to 200 characters."),
      (row_of([200, 201, 100, 60]), "Line 1 needs students, in up to 200 characters."),
      (row_of([200, 200, 101, 60]), "Line 1 needs a school of up to 100 characters."),
      (row_of([200, 200, 100, 61]), "Line 1 has a category of over 60 characters."),
      (row_of([200, 200, 100, 60, 1]), "Line 1 has more than four columns."),
    ] {
      tab.type("Rows", row)
      expect tab.texts(css("dialog [role=alert]")) == [problem]
      expect tab.is_disabled("Add 0 projects")
    }

    tab.type("Rows", row_of([200, 200, 100, 60]))
    tab.click("Add 1 project")
    Entry { title, students, school, category } = admin.send(Server.projects.list())[0].entry
    expect "{title}\t{students}\t{school}\t{category}" == row_of([200, 200, 100, 60])
  })
}

test "a header that doesn't put just the school third is refused" with test_tabs {
  play(() => {
    tab = signed_in("admin").open_tab("/projects")
    tab.click("Paste a list")
    header = each(
      "Title of project\tSchool\tName of student",
      "Title\tStudents\tGrade\tHome school",
      "Schools\tProjects\tStudents",
      "Title\tStudents\tGrade",
    )
    tab.type("Rows", "{header}\nKites\tMia\tOak")
    expect tab.texts(css("dialog [role=alert]")) is [problem] and problem.starts_with("Line 1 ")
    expect tab.is_disabled("Add 0 projects")
  })
}

test "the form says that it skips a header, and shows how it reads the first project"
    with test_tabs {
  play(() => {
    admin = signed_in("admin")
    tab = admin.open_tab("/projects")
    tab.click("Paste a list")
    header = each(
      "Projects | Students | Schools",
      "Title | Names | Schools",
      "Title | Students | Home school",
      "Kites | Mia | School",
    )
    tab.type("Rows", "{header}\nKites | Mia | Oak".replace(" | ", "\t"))
    expect tab.texts(css(".skipped")) == ["Line 1 is skipped as a header: {header}"]
    expect tab.texts(css("dialog th")) == ["Title", "Students", "School", "Category"]
    expect tab.texts(css("dialog td")) == ["Kites", "Mia", "Oak", ""]
    tab.click("Add 1 project")
    expect admin.send(Server.projects.list()).map(row => (row.number, row.entry))
      == [(1, Entry { title: "Kites", students: "Mia", school: "Oak" })]
  })
}

test "the form names every line that it skips, and only those" with test_tabs {
  play(() => {
    tab = signed_in("admin").open_tab("/projects")
    tab.click("Paste a list")
    tab.type("Rows", "Kites\tMia\tSchool")
    expect tab.texts(css(".skipped")) == ["Line 1 is skipped as a header: Kites | Mia | School"]
    expect tab.is_disabled("Add 0 projects") and tab.count(css("dialog table")) == 0

    tab.type("Rows", "School lunches\tMia\tOak School\tFood")
    expect tab.count(css(".skipped")) == 0
    expect tab.texts(css("dialog td")) == ["School lunches", "Mia", "Oak School", "Food"]

    tab.type("Rows", "\nTitle,Names,School\nKites,Mia,School\n\nTitles,Names,Schools\nBees,Leo,Oak")
    expect tab.texts(css(".skipped")) == [
      "Line 2 is skipped as a header: Title | Names | School",
      "Line 5 is skipped as a header: Titles | Names | Schools",
    ]
    expect tab.texts(css("dialog td")) == ["Kites", "Mia", "School", ""]
    expect tab.is_visible("Add 2 projects")
  })
}

test "a late entry that two coordinators both add is listed and dealt once" {
  play(() => {
    both = [signed_in("admin"), people.invited("cora", :coordinator).0]
    _ = seated(both[0], "ann")
    adding = Server.projects.add(Entry { title: "Volcano", students: "Mia", school: "Oak" })
    expect tasks.map_index(2, i => both[i].post_call(adding).status()).sorted() == [200, 400]
    expect both[0].send(Server.visits.deal()) == 1
  })
}

test "a project can't be edited into a copy of another" {
  play(() => {
    admin = signed_in("admin")
    (_, id) = (listed(admin, "Volcano"), listed(admin, "Vulcano"))
    expect edit_entry(admin, id, entry => { entry.title = "volcano" }) fails e
      and e.message == "That's already listed, as project 1."
  })
}

// ## Spacing

test "a project whose students are only spaced differently isn't listed again" with test_tabs {
  play(() => {
    admin = signed_in("admin")
    spellings: List<Text> = ["Mia Okafor", "Mia  Okafor", "Mia\u{a0}Okafor", "Mia\nOkafor"]
    tab = admin.open_tab("/projects")
    tab.click("Paste a list")
    tab.type("Rows", spellings.map(students => "Kites\t\"{students}\"\tOak").join("\n"))
    tab.click("Add 4 projects")
    expect tab.is_visible("Added 1 project. Left out 3 already listed.")

    bees = listed(admin, "Bees")
    for students in spellings {
      twin = Entry { title: "Kites", students, school: "Oak" }
      expect admin.send(Server.projects.add(twin)) fails e
        and e.message == "That's already listed, as project 1."
      expect edit_entry(admin, bees, entry => { entry = twin }) fails e
        and e.message == "That's already listed, as project 1."
    }
  })
}

test "the form that edits a project shows each line break as a space" with test_tabs {
  gap = each("\n", "\r\n", "\r", "\u{2028}")
  play(() => {
    admin = signed_in("admin")
    id = admin.send(Server.projects.add(Entry {
      title: "Box{gap}kites",
      students: "Mia Okafor{gap}Leo Tanaka",
      school: "Oak{gap}Hill",
      category: "Life{gap}sciences",
    }))

    tab = admin.open_tab("/projects/{id}")
    tab.click("Edit")
    expect ["Title", "Students", "Their school", "Category (optional)"].map(it => tab.value(it))
      == ["Box kites", "Mia Okafor Leo Tanaka", "Oak Hill", "Life sciences"]
    tab.type("Students", "{tab.value("Students")} Jr")
    tab.click("Save")
    expect admin.send(Server.projects.get(id)).entry.students == "Mia Okafor Leo Tanaka Jr"
  })
}

test "showing a line break as a space doesn't undo another coordinator's edit" with test_tabs {
  play(() => {
    admin = signed_in("admin")
    pasted = Entry { title: "Kites", students: "Mia\nLeo", school: "Oak" }
    id = admin.send(Server.projects.add(pasted))
    tab = admin.open_tab("/projects/{id}")
    tab.click("Edit")
    tab.type("Title", "Box kites")
    edit_entry(admin, id, entry => { entry.students = "Zoe" })
    test_tabs.wait(5s)
    for _ in 0..2 { tab.click("Save") }  // The first press shows the other's change.
    expect admin.send(Server.projects.get(id)).entry
      == Entry { title: "Box kites", students: "Zoe", school: "Oak" }
  })
}

test "the list of projects is filtered by one category, however that's spaced" with test_tabs {
  play(() => {
    admin = signed_in("admin")
    for i, category in ["Life\nsciences", "Life  sciences", "Life \u{200b}sciences", "Physics"] {
      _ = listed(admin, "Project {i}", category: category)
    }

    tab = admin.open_tab("/projects")
    tab.click(css("main button:not(th button)", text: "Category"))
    expect tab.texts(css("label", showing: "sciences")) == ["Life sciences 3"]
    tab.click(css("label", showing: "sciences"))
    expect tab.texts(css("tbody strong")) == ["Project 0", "Project 1", "Project 2"]
  })
}
