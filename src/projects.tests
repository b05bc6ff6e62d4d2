import test_tabs { css }
import server/scenarios
import ./account { joined, signed_in }
import ./main { play }

with scenarios

test "a coordinator lists projects, which are numbered in turn" with test_tabs {
  play(() => {
    tab = signed_in("admin").open_tab("/projects")
    expect tab.is_visible("No projects are listed yet.")
    for title in ["Volcano", "Bean sprouts"] {
      tab.click("Add a project")
      tab.type("Title", title)
      tab.type("Students", "Mia")
      tab.type("Their school", "Oak")
      tab.click("Add")
    }

    expect tab.texts(css("tbody strong")) == ["Volcano", "Bean sprouts"]
    expect tab.texts(css(".table-number")) == ["1", "2"]
  })
}

test "someone who has only joined can't see the projects or add one" {
  play(() => {
    mal = joined("mal")
    entry = Entry { title: "Volcano", students: "Mia", school: "Oak" }
    expect mal.send(Server.projects.list()) fails e and e.kind is :forbidden
    expect mal.send(Server.projects.add(entry)) fails e and e.kind is :forbidden
  })
}
