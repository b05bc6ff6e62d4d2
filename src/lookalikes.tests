import calls { Edit }
import test_tabs { css }
import server/scenarios
import ./account { signed_in }
import ./main { play }
import ./panel
import ./scenes { close_fair, deal_and_open, listed, seated, visitors_of }
import ./visits

with scenarios

test "a coordinator is warned of a school that's like a judge's own, until it's added to theirs"
    with test_tabs {
  play(() => {
    admin = signed_in("admin")
    ids = ["Oak", "OAK School", "Oakley", "Elm"].map(school => listed(admin, "Volcano", school))
    (ann, _) = (seated(admin, "Ann", ["Oak"]), seated(admin, "Bo"))
    tab = admin.open_tab("/judges")
    expect tab.texts(css("tr:first-child .lookalike")) == ["Not kept from OAK School"]
    expect tab.count(css(".lookalike")) == 1
    tab.visit("/")
    expect tab.count(css(".lookalike")) == 0

    admin.send(Server.visits.send(ids[1], ann.id))
    tab.reload()
    expect tab.texts(css(".lookalike")) == ["Ann is from Oak, and has a project from OAK School."]

    _ = admin.send(Server.panel.set_schools(ann.id, Edit.of(["Oak"], ["Oak", "Oak School"])))
    expect visitors_of(admin, ids[1]).is_empty()
    for address in ["/judges", "/"] {
      tab.visit(address)
      expect tab.is_visible("Ann") and tab.count(css(".lookalike")) == 0
    }
  })
}

test "the overview goes on warning once the visit is scored, and judging is closed" with test_tabs {
  play(() => {
    admin = signed_in("admin")
    (volcano, ann) = (listed(admin, "Volcano", "Oak"), seated(admin, "Ann", ["Elm", "Oak School"]))
    deal_and_open(admin)
    ann.score(volcano, 40)
    close_fair(admin)
    expect admin.open_tab("/").is_visible("Ann is from Oak School, and has a project from Oak.")
  })
}

test "a judge from Walla is dealt Walla Walla, and the overview warns of it" with test_tabs {
  play(() => {
    admin = signed_in("admin")
    _ = (listed(admin, "Kites", "Walla Walla"), seated(admin, "Ann", ["Walla"]))
    expect admin.send(Server.visits.deal()) == 1
    expect admin.open_tab("/").texts(css(".lookalike"))
      == ["Ann is from Walla, and has a project from Walla Walla."]
  })
}

type Word = oak | hill | ecole

// A name is drawn as its words, and then spelled in one of several ways.
data DrawnName { first: Word, second: Word?, is_loud: Bool }

fn DrawnName.words(self) -> List<Word> { [some(@first), @second].filter_map(word => word) }

fn DrawnName.text(self) -> Text {
  plain = @words().map(word => word.name)
  if not @is_loud { return plain.join(" ") }
  "{plain.join(" - ").upper_ascii().replace("EC", "É'C")}."
}

fn DrawnName.is_like(self, other: DrawnName) -> Bool {
  @words().all(word => other.words().has(word)) or other.words().all(word => @words().has(word))
}

fn DrawnName.keeps_from(self, school: DrawnName) -> Bool { school.words() == @words() }

test "whatever the names, both pages warn of just the alike schools that a judge can be dealt" (
  own: DrawnName,
  entered: [DrawnName; 5],
) with test_tabs {
  set_time_limit(2m)
  var alike = List<DrawnName>()
  for name in entered {
    is_new = alike.all(other => other.words() != name.words())
    if is_new and name.is_like(own) and not own.keeps_from(name) { alike.push(name) }
  }

  play(() => {
    admin = signed_in("admin")
    for i, name in entered { _ = listed(admin, "Project {i}", name.text()) }
    admin.send(Server.panel.invite("Ann", "ann@example.com", [own.text()]))
    expect admin.send(Server.visits.deal()) == entered.count(it => not own.keeps_from(it))

    tab = admin.open_tab("/judges")
    expect tab.texts(css(".lookalike")) == alike.map(it => "Not kept from {it.text()}")
    tab.click("Overview")
    expect tab.texts(css(".lookalike"))
      == alike.map(it => "Ann is from {own.text()}, and has a project from {it.text()}.")
  })
}
